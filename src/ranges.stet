// Runs of neighboring frames, which is how people write sets of frames. The rest of the program
// keeps such sets as bitmaps.
import bitset { BitSet }
import ./memory { Frame }

// Both ends are included.
pub data FrameRange { first: Frame, last: Frame } where first <= last

pub spec fn FrameRange.has(self, frame: Int) -> Bool { @first <= frame <= @last }

pub FrameRange is Shown {
  fn text(self) -> Text {
    if @first == @last { "{@first}" } else { "{@first}-{@last}" }
  }
}

// Reads a range such as "7", "16-31" or "0x10-0x1f".
pub fn parse_range(text: Str) -> FrameRange? {
  claim never panics

  (start, end) = text.cut('-')
  first = try parse_frame(start)
  last = try parse_frame(end else start)
  if first <= last { FrameRange { first, last } } else { none }
}

// A range in decimal means the frames that it names.
pub proof fn decimal_range_reads_back(range: FrameRange) {
  claim parse_range("{range.first}-{range.last}") == range
  claim parse_range("{range.first}") == FrameRange { first: range.first, last: range.first }
}

// So does one in hex.
pub proof fn hex_range_reads_back(range: FrameRange) {
  claim parse_range("0x{range.first.hex(1)}-0x{range.last.hex(1)}") == range
  claim parse_range("0x{range.first.hex(1)}")
    == FrameRange { first: range.first, last: range.first }
}

fn parse_frame(text: Str) -> Frame? {
  number = if text.strip_prefix("0x") is some(hex) {
    hex.parse_digits(16)
  } else {
    text.parse_digits(10)
  }

  Frame.of(try number)
}

// Ranges with commas between them. They may come in any order, and overlap.
pub data RangeList { ranges: List<FrameRange> } where ranges.size > 0

pub RangeList is Shown {
  fn text(self) -> Text { @ranges.map(range => "{range}").join(",") }
}

pub RangeList is FromText {
  misfit = "must be ranges of frames, as in 16-31,0x80-0xff"

  fn read(text: Str) -> RangeList? {
    // No range is dropped, or a part of the loader would be taken for spare memory.
    claim if result is some(list) {
      list.ranges.size == text.parts(',').size
        and every at, part in text.parts(',') { parse_range(part) == list.ranges[at] }
    }

    claim never panics

    var ranges = List<FrameRange>()
    for part in text.split(',') {
      // In "0-2,047", the comma was meant as a thousands separator.
      if part.split('-').any(has_leading_zero) { return none }
      ranges.push(try parse_range(part))
    }

    RangeList { ranges }
  }
}

fn has_leading_zero(number: Str) -> Bool { number.bytes is ['0', '0'..='9', ..] }

pub fn bitmap_of(ranges: [FrameRange]) -> BitSet {
  claim every frame: Int {
    result.has(frame) == any range in ranges { range.has(frame) }
  }

  var bitmap = BitSet()
  for at, range in ranges {
    invariant every frame: Int {
      bitmap.has(frame) == any done in ranges[..at] { done.has(frame) }
    }

    _ = bitmap.add_range(range.first, range.last + 1)
  }

  bitmap
}

// Joins frames that follow each other into ranges, and keeps their order.
pub fn ranges_of(frames: [Frame]) -> List<FrameRange> {
  var ranges = List<FrameRange>(), start = 0
  for at, frame in frames {
    if frames.get(at + 1) is some(next) and next == frame + 1 { continue }
    ranges.push(FrameRange { first: frames[start], last: frame })
    start = at + 1
  }

  ranges
}

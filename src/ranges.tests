expect parse_range("7") == FrameRange { first: 7, last: 7 }
expect parse_range("0x10-31") == FrameRange { first: 16, last: 31 }
expect parse_range("0-0x7ffffffff") == FrameRange { first: 0, last: (1 << 35) - 1 }

test "what isn't a range is refused" {
  text = each(
    "",
    "-",
    "-1",
    "1-",
    "2-1",
    "1-2-3",
    "0x",
    "ff",
    " 1",
    "+1",
    "0x800000000",
    "99999999999999999999",
  )
  expect parse_range(text) is none
}

test "a range reads back as it prints" (range: FrameRange) {
  expect parse_range("{range}") == range
  expect parse_range("0x{range.first.hex(1)}-0x{range.last.hex(1)}") == range
}

expect ranges_of([1, 2, 3, 5, 7, 8]).map(range => "{range}") == ["1-3", "5", "7-8"]

test "ranges cover just the frames that they were made from" (frames: List<u8>) {
  ranges = ranges_of(frames.map(frame => Frame(frame)))
  expect bitmap_of(ranges).list() == BitSet.of(frames.map(frame => Size(frame))).list()
}

data Spelling { is_hex: Bool, zeros: Int where 0 <= it <= 2 }

fn Spelling.of(self, frame: Frame) -> Text {
  zeros = "0".repeat(@zeros)
  if @is_hex { "0x{zeros}{frame.hex(1)}" } else { "{zeros}{frame}" }
}

test "a list is refused just if a decimal number in it has a leading zero" (
  before: List<FrameRange>,
  range: FrameRange,
  after: List<FrameRange>,
  ends: [Spelling; 2],
) {
  spelled = "{ends[0].of(range.first)}-{ends[1].of(range.last)}"
  text = (before.map(other => "{other}") + [spelled] + after.map(other => "{other}")).join(",")
  is_allowed = ends.all(end => end.is_hex or end.zeros == 0)
  expect RangeList.read(text)?.ranges == if is_allowed { before + [range] + after } else { none }

  // A map has no commas, so its numbers may have leading zeros.
  expect parse_range(spelled) == range
}

test "a number with a thousands comma is only accepted if 100 or more follows the comma" {
  number = each(1000..2000)
  expect (RangeList.read("0-{number.with_commas()}") is none) == (number < 1100)
}

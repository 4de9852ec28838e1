// The memory map, which says what the running laptop keeps in each frame.
//
// Each line has a range and a kind, as in "256-1023 used". The ranges have to follow each other
// from frame 0, so that a forgotten line can't silently drop pages from the image.
import bitset { BitSet }
import ./layout { Layout }
import ./memory { FrameCount, PageCount }
import ./off_limits { OffLimits }
import ./ranges { FrameRange, bitmap_of, parse_range }

pub type Kind =
  | used
  | reloadable  // A clean copy of something on disk, which can be read again.
  | free
  | reserved  // The firmware's.
  | hole      // No memory at all.

pub data Region { frames: FrameRange, kind: Kind }

pub type MemoryMap { pub readonly frame_count: FrameCount, pub readonly regions: List<Region> }
  claim covers_once(@regions, @frame_count)

// True if each frame below `end` is in just one region, and no other frame is in any.
spec fn covers_once(regions: [Region], end: Int) -> Bool {
  (every region in regions { region.frames.last < end })
    and (every frame in 0..end {
      any region in regions { region.frames.has(frame) }
    })
    and every later in 0..regions.size {
      every earlier in 0..later { regions[earlier].frames.last < regions[later].frames.first }
    }
}

pub spec fn MemoryMap.lists(self, frame: Int, kind: Kind) -> Bool {
  any region in @regions { region.kind == kind and region.frames.has(frame) }
}

pub type BadMap =
  | empty
  | only_holes
  | lone_cr(line: Int)
  | malformed(line: Int)
  | unknown_kind(line: Int)
  | out_of_order(line: Int, expected: Int)

pub BadMap is Shown {
  fn text(self) -> LogLine {
    match self {
      :empty => "the map lists no frames"
      :only_holes => "the map lists nothing but holes"
      :lone_cr(line) => "map line {line}: a CR must be followed by an LF"
      :malformed(line) =>
        "map line {line}: expected a range of frames below 2^35 and a kind, as in 0-255 used"
      :unknown_kind(line) =>
        "map line {line}: the kind must be used, reloadable, free, reserved or hole"
      :out_of_order(line, expected) => "map line {line}: the range must start at frame {expected}"
    }
  }
}

// True if the line has this region's range and kind.
spec fn describes(line: Str, region: Region) -> Bool {
  words_of(line) is [range, name]
    and parse_range(range) == region.frames
    and name == region.kind.name
}

fn words_of(line: Str) -> List<Str> { line.cut('#').0.words().list() }

pub fn parse(text: Str) -> MemoryMap {
  // No line is ignored, and no region is made up.
  claim if succeeds {
    every line in text.lines() {
      words_of(line).is_empty() or any region in result.regions { describes(line, region) }
    }
  }

  claim if succeeds {
    every region in result.regions {
      any line in text.lines() { describes(line, region) }
    }
  }

  // Nor can a line hide inside another, behind a CR.
  claim if succeeds {
    every line in text.lines() { not line.has('\r') }
  }

  claim if succeeds {
    any region in result.regions { region.kind != :hole }
  }

  claim never panics

  var regions = List<Region>(), next_frame = 0
  for index, line in text.lines() {
    invariant covers_once(regions, next_frame)

    if line.has('\r') { fail BadMap.lone_cr(index + 1) }  // `lines` drops the CR of a CR LF.
    words = words_of(line)
    if words.is_empty() { continue }
    [range, name] = words else fail BadMap.malformed(index + 1)
    frames = parse_range(range) else fail BadMap.malformed(index + 1)
    kind = Kind.from_name(name) else fail BadMap.unknown_kind(index + 1)
    if frames.first != next_frame { fail BadMap.out_of_order(index + 1, next_frame) }
    regions.push(Region { frames, kind })
    next_frame = frames.last + 1
  }

  if regions.is_empty() { fail BadMap.empty }
  if regions.all(region => region.kind is :hole) { fail BadMap.only_holes }
  MemoryMap { frame_count: next_frame, regions }
}

pub fn MemoryMap.count(self, kind: Kind) -> PageCount {
  claim result == @count_below(kind, @frame_count)
  claim never panics

  var total = 0
  spec var end = 0
  for at, region in @regions {
    invariant end == if at == 0 { 0 } else { @regions[at - 1].frames.last + 1 }
    invariant total == @count_below(kind, end)

    prove any next in @regions { next.frames.has(end) }
    prove region.frames.first == end
    prove every frame in end..region.frames.last + 1 {
      @lists(frame, kind) == (region.kind == kind)
    }

    if region.kind == kind { total += region.frames.last + 1 - region.frames.first }
    spec end = region.frames.last + 1
  }

  prove any last in @regions { last.frames.has(@frame_count - 1) }
  total
}

spec fn MemoryMap.count_below(self, kind: Kind, end: Int) -> Int {
  range_list(0, end).count(frame => @lists(frame, kind))
}

pub fn MemoryMap.layout(self) -> Layout {
  claim result.frame_count == @frame_count and result.is_sound()
  claim every frame: Int {
    result.saved.has(frame) == @lists(frame, :used)
      and result.is_reserved(frame) == @lists(frame, :reserved)
      and result.is_hole(frame) == @lists(frame, :hole)
  }

  // A frame is left out exactly when the laptop can do without it, or it's off limits.
  claim every frame in 0..@frame_count {
    result.saved.has(frame)
      != (@lists(frame, :free)
        or @lists(frame, :reloadable)
        or @lists(frame, :reserved)
        or @lists(frame, :hole))
  }

  // A map that has neither kind gives an image with one bitmap.
  claim (result.off_limits is none)
    == every region in @regions { region.kind != :reserved and region.kind != :hole }

  var layout = Layout { frame_count: @frame_count, saved: @frames_of(:used) }
  if @regions.any(region => region.kind is :reserved | :hole) {
    layout.off_limits = OffLimits { reserved: @frames_of(:reserved), holes: @frames_of(:hole) }
  }

  layout
}

fn MemoryMap.frames_of(self, kind: Kind) -> BitSet {
  claim every frame: Int { result.has(frame) == @lists(frame, kind) }

  bitmap_of(@regions.filter(region => region.kind == kind).map(region => region.frames))
}

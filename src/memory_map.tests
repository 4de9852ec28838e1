test "only used frames are saved" {
  map = parse("# a laptop\n0-1 used\n\n2 free  # a gap\r\n3-0x5\treloadable\n6 used")
  expect map.frame_count == 7 and map.layout().saved.list() == [0, 1, 6]
  expect map.count(:used) == 3 and map.count(:reloadable) == 3 and map.count(:free) == 1
}

test "matches a list of each frame's kind" (first: Kind, runs: List<(Kind, u8)>) {
  var kinds: List<Kind> = [first], text = "0 {first.name}\n"
  for (kind, extra) in runs {
    text.add("{kinds.size}-{kinds.size + extra} {kind.name}\n")
    kinds.grow_by(Int(extra) + 1, kind)
  }

  if kinds.all(kind => kind is :hole) {
    expect parse(text) fails :only_holes
    return
  }

  map = parse(text)
  saved = map.layout().saved
  expect map.frame_count == kinds.size and saved.count() == kinds.count(kind => kind is :used)
  for frame, kind in kinds { expect saved.has(frame) == (kind is :used) }

  off_limits = map.layout().off_limits
  expect (off_limits is not none) == (kinds.has(:reserved) or kinds.has(:hole))
  listed = off_limits else return
  for frame, kind in kinds {
    expect listed.reserved.has(frame) == (kind is :reserved)
    expect listed.holes.has(frame) == (kind is :hole)
  }
}

test "a mistake is reported with its line" {
  expect parse("# nothing") fails :empty
  expect parse("\n0-3") fails :malformed(2)
  expect parse("3-0 used") fails :malformed(1)
  expect parse("0-3 dirty") fails :unknown_kind(1)
  expect parse("1-3 used") fails :out_of_order(1, 0)
  expect parse("0-3 used\n3-5 free") fails :out_of_order(2, 4)
  expect parse("0-3 used\n5 free") fails :out_of_order(2, 4)
  expect parse("0-3 used\n\r") fails :lone_cr(2)
  expect parse("0-3 dirty\n4 free\r") fails :unknown_kind(1)
  expect parse("0-3\rused\n4 dirty") fails :lone_cr(1)
}

table Ending | text: Str | is_allowed: Bool {
  lf         | "\n"      | true
  cr_lf      | "\r\n"    | true
  cr         | "\r"      | false
  cr_cr_lf   | "\r\r\n"  | false
}

table Filler | text: Str {
  nothing    | ""
  space      | " "
  comment    | " # a note"
}

test "however its lines end, a map loses none, or is refused at its first bad one" (
  first: (Filler, Ending),
  rest: List<(Filler, Ending)>,
) {
  lines = [first] + rest
  var text = ""
  for frame, (filler, ending) in lines { text.add("{frame} used{filler.text}{ending.text}") }

  outcome = "{parse(text).count(:used)} used" catch problem { "{problem}" }
  expect outcome == match lines.find_where(((_, ending)) => not ending.is_allowed) {
    some(at) => "map line {at + 1}: a CR must be followed by an LF"
    none => "{lines.size} used"
  }
}

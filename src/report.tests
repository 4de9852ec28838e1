import ./final_copy { Move }
import ./plan { Plan }
import ./samples { Role, Run, laptop_of, roles_of }

test size_text {
  0                => "0 KiB"
  (1 << 20) - 4096 => "1020 KiB"
  1 << 20          => "1.0 MiB"
  1023 << 20       => "1023.0 MiB"
  1 << 30          => "1.0 GiB"
  1 << 47          => "131072.0 GiB"
}

// Returns the first word after a label.
fn value_of(report: Str, label: Str) -> Text {
  rest = report.cut_text(label).1 else panic("the report should have this label")
  rest.words().first() else panic("a label should have a value")
}

fn frames_in(text: Str) -> List<Frame> {
  list = RangeList.read(text) else panic("these should be ranges")
  list.ranges.flat_map(
    range => List.filled_by(range.last + 1 - range.first, at => Frame(range.first + at))
  )
}

test "the numbers match a count of each frame's role" (first: Role, runs: List<Run>) {
  roles = roles_of(first, runs)
  report = of_cost(laptop_of(roles))
  blocked = roles.count(role => role is :blocked)
  for (label, pages) in [
    ("Memory", roles.count(role => role is not :hole)),
    ("Loader", roles.count(role => role.is_loader)),
    ("Saved", roles.count(role => role.is_saved)),
    ("straight home", roles.count(role => role is :home)),
    ("extra copies", blocked),
    ("needed", if blocked == 0 { 0 } else { 4 + (blocked + 254) / 255 + blocked }),
    ("available", roles.count(role => role is :safe)),
  ] {
    expect value_of(report, label).replace(",", "") == "{pages}"
  }

  for (label, counted) in [("reserved", Role.reserved), ("Holes", Role.hole)] {
    pages = roles.count(role => role == counted)
    expect report.contains(label) == (pages > 0)
    if pages > 0 { expect value_of(report, label).replace(",", "") == "{pages}" }
  }
}

test "the frames that are listed read back as the plan" (runs: List<Run>, scattered: List<Role>) {
  roles = scattered + roles_of(:blocked, runs)
  plan = Plan(laptop_of(roles + List.filled(2 * roles.size + 4, Role.safe)))
  planned = plan.final_copy else panic("a page is blocked")
  report = of_frames(planned)

  var moves = List<Move>()
  for line in report.lines() {
    [from, "->", to] = line.words().list() else continue
    (waiting, homes) = (frames_in(from), frames_in(to))
    expect waiting.size == homes.size
    for at, home in homes { moves.push(Move { waiting: waiting[at], home }) }
  }

  expect moves == planned.moves
  expect frames_in(value_of(report, "Copy code:")) == [planned.code]
  expect frames_in(value_of(report, "Page tables:")) == planned.tables
  expect frames_in(value_of(report, "Copy list:")) == planned.list
}

test "a count of zero would get a Cleared row too, though no run gives one" {
  expect of_success(0)
    == "Cleared                             0 pages       0 KiB\n" + of_success(none)
}

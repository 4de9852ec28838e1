import ./samples { Role, Run, laptop_of, roles_of }

test "a plan, worked by hand" {
  plan =
    Plan(laptop_of([:home, :safe, :blocked, :safe, :loader, :safe, :safe, :safe, :safe, :safe]))
  expect plan.final_copy
    == FinalCopy { code: 1, tables: [3, 5, 6], list: [7], moves: [Move { waiting: 8, home: 2 }] }
  expect plan.landing(0) == 0 and plan.landing(2) == 8
}

test "a reserved frame or a hole is passed over, and isn't spare" {
  roles = [Role.blocked, :safe, each(Role.reserved, Role.hole)] + List.filled(5, Role.safe)
  expect Plan(laptop_of(roles)).final_copy
    == FinalCopy { code: 1, tables: [3, 4, 5], list: [6], moves: [Move { waiting: 7, home: 0 }] }
  expect Plan(laptop_of(roles[..7])) fails NoRoom { needed: 6, available: 5 }
}

test "a full laptop needs no spare frame if no page is blocked" {
  expect Plan(laptop_of([:home, :loader, :home])).final_copy is none
}

test "an exact fit is accepted, and one frame fewer is refused" {
  (blocked, needed) = each((1, 6), (255, 260), (256, 262))
  roles = List.filled(blocked, Role.blocked) + List.filled(needed, Role.safe)
  expect Plan(laptop_of(roles)).landing(blocked - 1) == roles.size - 1
  expect Plan(laptop_of(roles[..roles.size - 1])) fails NoRoom { .. }
}

// This looks at one frame at a time, and knows that a laptop under 1 GiB has three tables.
test "matches a plain planner" (first: Role, runs: List<Run>) {
  roles = roles_of(first, runs)
  frames = List.filled_by(roles.size, frame => Frame(frame))
  blocked = frames.filter(frame => roles[frame] is :blocked)
  safe = frames.filter(frame => roles[frame] is :safe)
  needed = if blocked.is_empty() { 0 } else { 1 + 3 + (blocked.size + 254) / 255 + blocked.size }

  plan = Plan(laptop_of(roles)) catch refusal {
    expect safe.size < needed and refusal == NoRoom { needed, available: safe.size }
    return
  }

  expect (plan.final_copy is none) == blocked.is_empty()
  final_copy = plan.final_copy else return
  waiting = final_copy.moves.map(move => move.waiting)
  expect [final_copy.code] + final_copy.tables + final_copy.list + waiting == safe[..needed]
  expect final_copy.moves.map(move => move.home) == blocked
  expect blocked.map(home => plan.landing(home)) == waiting
}

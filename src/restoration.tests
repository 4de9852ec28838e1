import ./memory { page_of_words, words_per_page }
import ./samples { Role, Run, laptop_of, roles_of }

type Unreadable {}

// No word of it is in any other page.
fn original(frame: Frame) -> Page {
  page_of_words(List.filled_by(words_per_page, slot => u64(1 + frame * words_per_page + slot)))
}

// Restores a laptop and then clears it. Returns false if it was refused.
fn check_restoration(roles: [Role]) -> Bool {
  plan = Plan(laptop_of(roles)) catch _ { return false }
  var memory = wake(plan.laptop)
  carry_out(edit memory, plan, original)
  for frame, role in roles {
    if role.is_saved { expect memory.page(frame) == original(frame) }
    if role is :loader { expect memory.page(frame) == loader_page }
    if role is :reserved { expect memory.page(frame) == [0xee; page_size] }
    if role is :hole { expect memory.page(frame) == [0xff; page_size] }
  }

  expect clear(edit memory, plan.laptop) == roles.count(role => role is :safe | :loader)
  for frame, role in roles {
    expect memory.page(frame) == match role {
      :home | :blocked => original(frame)
      :safe | :loader => [0; page_size]
      :reserved => [0xee; page_size]
      :hole => [0xff; page_size]
    }
  }

  true
}

test "every page returns, with the fewest safe frames that will do" (
  first: Role,
  runs: [Run; 6],
  scattered: List<Role>,
) {
  var roles = roles_of(first, runs) + scattered
  while not check_restoration(roles) { roles.push(:safe) }
}

test "every arrangement of four frames around six safe ones" {
  roles =
    [each(Role.all), each(Role.all)] + List.filled(6, Role.safe) + [each(Role.all), each(Role.all)]
  blocked = roles.count(role => role is :blocked)
  expect check_restoration(roles) == (roles.count(role => role is :safe) >= 5 + blocked)
}

test "the loader is intact if a page can't be read" {
  plan = Plan(laptop_of([Role.blocked, :home, :loader, :blocked] + List.filled(7, Role.safe)))
  bad_frame = each(0, 1, 3)
  var memory = wake(plan.laptop)
  expect carry_out(edit memory, plan, frame => {
    if frame == bad_frame { fail Unreadable {} }
    original(frame)
  }) fails Unreadable {}

  expect [0, 2, 3].all(frame => memory.page(frame) == loader_page)
}

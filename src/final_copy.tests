import sim
import tasks
import ./memory { Page, zero_page }

expect list_page_count(1) == 1 and list_page_count(255) == 1 and list_page_count(256) == 2

fn numbered_page(number: Int) -> Page { page_of_words(List.filled(words_per_page, u64(number))) }

// Pages wait from frame 1000 on, and their homes start at frame 100.
fn sample(move_count: Size) -> FinalCopy {
  FinalCopy {
    code: 0,
    tables: [1, 2, 3],
    list: List.filled_by(list_page_count(move_count), index => Frame(9 - index)),
    moves: List.filled_by(move_count, at => Move { waiting: 1000 + at, home: 100 + at }),
  }
}

fn installed(final_copy: FinalCopy) -> Memory {
  var memory = Memory(2000)
  for move in final_copy.moves { memory.write(move.waiting, numbered_page(move.home)) }
  final_copy.install(edit memory)
  memory
}

test "the list's format, worked by hand" {
  expect installed(sample(1)).page(9)
    == page_of_words([0, 1, 0xffff_8000_003e_8000, 0xffff_8000_0006_4000])
  expect word_at(installed(sample(256)).page(9), next_slot) == 0xffff_8000_0000_8000
}

test "pages go home and nothing else changes, wherever the list's pages end" {
  move_count = each(1, 254, 255, 256, 510, 511)
  final_copy = sample(move_count)
  before = installed(final_copy)
  var memory = copy before
  run(edit memory, final_copy.registers(), proof_only(final_copy))
  for frame in 0..2000 {
    is_home = 100 <= frame < 100 + move_count
    expect memory.page(frame) == if is_home { numbered_page(frame) } else { before.page(frame) }
  }
}

// The other tests would show little if the simulation survived a bad plan.
test "a copy over its own code, tables or list crashes" {
  var final_copy = sample(2)
  final_copy.moves[0].home = each(0, 1, 2, 3, 9)
  planned: ProofOnly<FinalCopy> = proof_only(final_copy)
  sim.allow_panics(1)
  expect tasks.isolated(() => {
    var memory = installed(final_copy)
    run(edit memory, final_copy.registers(), planned)
  }) fails tasks.StopReport { reason: :panic, .. }
}

// The final copy, which moves the waiting pages over the loader.
//
// The loader is gone once that starts, so the copy gets three registers, and has to find all else
// in the simulated memory. Its list is a chain of pages of 64-bit words:
//
//   word 0    the virtual address of the next page of the list, or 0
//   word 1    the number of moves in this page, which is at most 255
//   the rest  two virtual addresses for each move: where the page waits, and its home
import ./memory {
  Frame, FrameCount, Memory, Page, are_distinct, page_of_words, word_at, words_per_page,
}
import ./paging { address_of }

part proofs/final_copy

const next_slot = 0
const count_slot = 1
const first_move_slot = 2
const moves_per_page = (words_per_page - first_move_slot) / 2

// This stands for the copy routine. It's x86-64's `mov ecx, 512; rep movsq`.
const machine_code: u64 = 0xa548_f300_0002_00b9

pub data Move { waiting: Frame, home: Frame }

// Says which frames hold each part of a final copy.
pub data FinalCopy { code: Frame, tables: List<Frame>, list: List<Frame>, moves: List<Move> }

// True if the frame holds the copy's code, one of its tables or a part of its list.
pub spec fn FinalCopy.runs_from(self, frame: Frame) -> Bool {
  frame == @code or @tables.has(frame) or @list.has(frame)
}

// True if every part has the frames that it needs, inside memory, and shares none of them.
pub spec fn FinalCopy.is_sound(self, frame_count: FrameCount) -> Bool {
  @tables.size == paging.table_count(frame_count)
    and @list.size == list_page_count(@moves.size)
    and are_distinct(@tables)
    and are_distinct(@list)
    and @code < frame_count
    and (every frame in @tables { frame < frame_count and frame != @code })
    and (every frame in @list {
      frame < frame_count and frame != @code and not @tables.has(frame)
    })
    and (every move in @moves { move.waiting < frame_count and not @runs_from(move.waiting) })
    and (every move in @moves { move.home < frame_count and not @runs_from(move.home) })
    and are_independent(@moves)
}

// True if no two moves share a frame, and they're in order.
pub spec fn are_independent(moves: [Move]) -> Bool {
  every at, move in moves {
    every other_at, other in moves {
      move.home != other.waiting
        and if at < other_at { move.home < other.home and move.waiting < other.waiting }
    }
  }
}

pub data Registers { root_table: Frame, code_address: u64, list_address: u64 }

pub fn list_page_count(move_count: Size) -> Int { move_count.ceil_div(moves_per_page) }

// True if memory has the copy's code, tables and list.
pub spec fn FinalCopy.is_installed(self, memory: Memory) -> Bool {
  opaque
  paging.has_tables(memory, @tables)
    and word_at(memory.at(@code), 0) == machine_code
    and every index, frame in @list { @is_list_page(memory.at(frame), index) }
}

spec fn FinalCopy.is_list_page(self, page: Page, index: Size) -> Bool {
  opaque
  first = index * moves_per_page
  count = min(@moves.size - first, moves_per_page)
  word_at(page, next_slot) == @list_address(index + 1)
    and word_at(page, count_slot) == count
    and every position in 0..count {
      word_at(page, waiting_slot(position)) == address_of(@moves[first + position].waiting)
        and word_at(page, home_slot(position)) == address_of(@moves[first + position].home)
    }
}

fn waiting_slot(position: Int) -> Int { first_move_slot + 2 * position }
fn home_slot(position: Int) -> Int { waiting_slot(position) + 1 }

// Puts the code, the tables and the list in their frames.
pub fn FinalCopy.install(self, edit memory: Memory) {
  proved require @is_sound(memory.frame_count())
  claim @is_installed(memory) and memory.frame_count() == (old memory).frame_count()
  claim every frame: Frame {
    @runs_from(frame) or memory.at(frame) == (old memory).at(frame)
  }

  claim never panics

  memory.write(@code, page_of_words([machine_code]))
  for index, frame in @list {
    invariant word_at(memory.at(@code), 0) == machine_code

    memory.write(frame, @list_page(index))
  }

  paging.write_tables(edit memory, @tables)
}

fn FinalCopy.list_page(self, index: Size) -> Page {
  require index < list_page_count(@moves.size)
  claim @is_list_page(result, index)

  moves = @moves[index * moves_per_page..].first_items(moves_per_page)
  var words = [u64(0); words_per_page]
  words[next_slot] = @list_address(index + 1)
  words[count_slot] = u64(moves.size)
  for position, move in moves {
    invariant words[next_slot] == @list_address(index + 1) and words[count_slot] == moves.size
    invariant every done in 0..position {
      words[waiting_slot(done)] == address_of(moves[done].waiting)
        and words[home_slot(done)] == address_of(moves[done].home)
    }

    words[waiting_slot(position)] = address_of(move.waiting)
    words[home_slot(position)] = address_of(move.home)
  }

  page_of_words(words)
}

fn FinalCopy.list_address(self, index: Size) -> u64 {
  if index < @list.size { address_of(@list[index]) } else { 0 }
}

// Returns what the loader puts in the registers as it hands over.
pub fn FinalCopy.registers(self) -> Registers {
  Registers {
    root_table: @tables[0],
    code_address: address_of(@code),
    list_address: @list_address(0),
  }
}

// True if the first `count` moves have been made since `before`, and only their homes have changed.
pub spec fn FinalCopy.has_moved(self, count: Int, before: Memory, memory: Memory) -> Bool {
  opaque
  memory.frame_count() == before.frame_count()
    and (every at, move in @moves {
      if at < count { memory.at(move.home) == before.at(move.waiting) }
    })
    and every frame: Frame { @is_home(frame) or memory.at(frame) == before.at(frame) }
}

pub spec fn FinalCopy.is_home(self, frame: Frame) -> Bool {
  any move in @moves { move.home == frame }
}

// Runs an installed copy. It panics where a real laptop would crash. `planned` is only there for
// the claims, and the code can't read it.
pub fn run(edit memory: Memory, registers: Registers, planned: ProofOnly<FinalCopy>) {
  proved require planned.is_sound(memory.frame_count()) and planned.is_installed(memory)
  proved require registers == planned.registers()
  claim planned.has_moved(planned.moves.size, old memory, memory)

  // It never overwrites its code, its tables, its list or a waiting page, even for a moment.
  claim before Memory.copy_page(_, _, target) {
    not planned.runs_from(target) and every move in planned.moves { target != move.waiting }
  }

  claim before Memory.copy_page(_, _, target) { planned.is_home(target) }
  claim if succeeds { Memory.copy_page.calls.size == planned.moves.size }
  claim Memory.write never called
  claim never panics
  claim terminates

  root = registers.root_table
  var list = registers.list_address
  spec var index = 0
  while list != 0 {
    invariant 0 <= index <= planned.list.size and list == planned.list_address(index)
    invariant planned.has_moved(index * moves_per_page, old memory, memory)
    invariant Memory.copy_page.calls.size == min(index * moves_per_page, planned.moves.size)
    decreases planned.list.size - index

    spec first = index * moves_per_page
    proof list_page_is_readable(planned, memory, index)
    count = Int(load(memory, root, list, count_slot))
    for position in 0..count {
      invariant planned.has_moved(first + position, old memory, memory)

      // Each move can be read because the earlier ones left the code, tables and list alone.
      invariant planned.is_installed(memory)

      spec move = planned.moves[first + position]
      spec before = memory
      proof list_page_is_readable(planned, memory, index)
      proof move_is_readable(planned, memory, index, position, move)
      make_move(edit memory, registers, list, position)
      prove memory.is_after_write(before, move.home, before.at(move.waiting))
      proof move_is_harmless(planned, first + position, old memory, before, memory)
    }

    proof list_page_is_readable(planned, memory, index)
    list = load(memory, root, list, next_slot)
    spec index += 1
  }
}

inline fn make_move(edit memory: Memory, registers: Registers, list: u64, position: Int) {
  root = registers.root_table
  if load(memory, root, registers.code_address, 0) != machine_code {
    panic("the final copy's code was overwritten")
  }

  waiting = load(memory, root, list, waiting_slot(position))
  home = load(memory, root, list, home_slot(position))
  memory.copy_page(frame_at(memory, root, waiting), frame_at(memory, root, home))
}

inline fn load(memory: Memory, root: Frame, page_address: u64, slot: Int) -> u64 {
  word_at(memory.page(frame_at(memory, root, page_address)), slot)
}

inline fn frame_at(memory: Memory, root: Frame, address: u64) -> Frame {
  paging.translate(memory, root, address) else panic("page fault in the final copy")
}

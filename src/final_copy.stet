// The final copy, which moves the waiting pages over the loader.
//
// The loader is gone once that starts, so the copy gets three registers, and has to find all else
// in the simulated memory. Its list is a chain of pages of 64-bit words:
//
//   word 0    the virtual address of the next page of the list, or 0
//   word 1    the number of moves in this page, which is at most 255
//   the rest  two virtual addresses for each move: where the page waits, and its home
import ./memory { Frame, Memory, FrameCount, are_distinct, page_of_words, word_at, words_per_page }
import ./paging { address_of }

const next_slot = 0
const count_slot = 1
const first_move_slot = 2
const moves_per_page = (words_per_page - first_move_slot) / 2

// This stands for the copy routine. It's x86-64's `mov ecx, 512; rep movsq`.
const machine_code: u64 = 0xa548_f300_0002_00b9

pub data Move { waiting: Frame, home: Frame }

// Says which frames hold each part of a final copy.
pub data FinalCopy { code: Frame, tables: List<Frame>, list: List<Frame>, moves: List<Move> }

// True if the frame holds the copy's code, one of its tables or a part of its list.
pub spec fn FinalCopy.runs_from(self, frame: Frame) -> Bool {
  frame == @code or @tables.has(frame) or @list.has(frame)
}

// True if every part has the frames that it needs, inside memory, and shares none of them.
pub spec fn FinalCopy.is_sound(self, frame_count: FrameCount) -> Bool {
  @tables.size == paging.table_count(frame_count)
    and @list.size == list_page_count(@moves.size)
    and are_distinct(@tables)
    and are_distinct(@list)
    and @code < frame_count
    and (every frame in @tables { frame < frame_count and frame != @code })
    and (every frame in @list {
      frame < frame_count and frame != @code and not @tables.has(frame)
    })
    and (every move in @moves { move.waiting < frame_count and not @runs_from(move.waiting) })
    and (every move in @moves { move.home < frame_count and not @runs_from(move.home) })
    and are_independent(@moves)
}

// True if no two moves share a frame, and they're in order.
pub spec fn are_independent(moves: [Move]) -> Bool {
  every at, move in moves {
    every other_at, other in moves {
      move.home != other.waiting
        and if at < other_at { move.home < other.home and move.waiting < other.waiting }
    }
  }
}

pub data Registers { root_table: Frame, code_address: u64, list_address: u64 }

pub fn list_page_count(move_count: Size) -> Int { move_count.ceil_div(moves_per_page) }

// Puts the code, the tables and the list in their frames.
pub fn FinalCopy.install(self, edit memory: Memory) {
  memory.write(@code, page_of_words([machine_code]))
  paging.write_tables(edit memory, @tables)
  for index, frame in @list { memory.write(frame, page_of_words(@list_words(index))) }
}

fn FinalCopy.list_words(self, index: Size) -> List<u64> {
  moves = @moves[index * moves_per_page..].first_items(moves_per_page)
  var words: List<u64> = [@list_address(index + 1), u64(moves.size)]
  for move in moves {
    words.extend([address_of(move.waiting), address_of(move.home)])
  }

  words
}

fn FinalCopy.list_address(self, index: Size) -> u64 {
  if index < @list.size { address_of(@list[index]) } else { 0 }
}

// Returns what the loader puts in the registers as it hands over.
pub fn FinalCopy.registers(self) -> Registers {
  Registers {
    root_table: @tables[0],
    code_address: address_of(@code),
    list_address: @list_address(0),
  }
}

// Runs an installed copy. It panics where a real laptop would crash.
pub fn run(edit memory: Memory, registers: Registers) {
  root = registers.root_table
  var list = registers.list_address
  while list != 0 {
    for position in 0..Int(load(memory, root, list, count_slot)) {
      if load(memory, root, registers.code_address, 0) != machine_code {
        panic("the final copy's code was overwritten")
      }

      waiting = load(memory, root, list, first_move_slot + 2 * position)
      home = load(memory, root, list, first_move_slot + 2 * position + 1)
      memory.copy_page(frame_at(memory, root, waiting), frame_at(memory, root, home))
    }

    list = load(memory, root, list, next_slot)
  }
}

fn load(memory: Memory, root: Frame, page_address: u64, slot: Int) -> u64 {
  word_at(memory.page(frame_at(memory, root, page_address)), slot)
}

fn frame_at(memory: Memory, root: Frame, address: u64) -> Frame {
  paging.translate(memory, root, address) else panic("page fault in the final copy")
}

// Decides where everything goes, before any of it is written.
//
// A saved page is blocked if the loader occupies its home. A frame is safe if it's neither the
// loader's nor a home, so that nothing else needs it before or during the final copy.
import bitset { BitSet }
import ./final_copy { FinalCopy, Move, list_page_count }
import ./memory { Frame, FrameCount }
import ./paging { table_count }

// What the loader knows on waking. Each bitmap has a bit for each frame.
pub data Laptop { frame_count: FrameCount, saved: BitSet, loader: BitSet }
  where saved.first_from(frame_count) is none and loader.first_from(frame_count) is none

pub fn Laptop.blocked(self) -> BitSet {
  var blocked = copy @saved
  blocked.retain_all(@loader)
  blocked
}

pub fn Laptop.safe(self) -> BitSet {
  var taken = copy @saved
  taken.add_all(@loader)
  taken.complement(@frame_count)
}

// The number of safe frames that a restoration needs for each purpose.
pub data Spare { code: Size = 0, tables: Size = 0, list: Size = 0, waiting: Size = 0 }

pub fn Spare.total(self) -> Int { @code + @tables + @list + @waiting }

pub fn Laptop.spare_needed(self) -> Spare {
  waiting = @blocked().count()
  if waiting == 0 { return Spare {} }
  Spare { code: 1, tables: table_count(@frame_count), list: list_page_count(waiting), waiting }
}

pub data NoRoom { needed: Int, available: Int }

// There's no final copy if no page is blocked.
pub type Plan { pub readonly laptop: Laptop, pub readonly final_copy: FinalCopy? }

// Hands out the lowest safe frames: to the code, the tables, the list and the waiting pages.
pub fn Plan.new(laptop: Laptop) -> Plan {
  spare = laptop.spare_needed()
  if spare.waiting == 0 { return Plan { laptop, final_copy: none } }
  frames = lowest(laptop.safe(), spare.total())
  if frames.size < spare.total() {
    fail NoRoom { needed: spare.total(), available: frames.size }
  }

  list_start = spare.code + spare.tables
  waiting_start = list_start + spare.list
  homes = lowest(laptop.blocked(), spare.waiting)
  final_copy = FinalCopy {
    code: frames[0],
    tables: frames[spare.code..list_start],
    list: frames[list_start..waiting_start],
    moves: List.filled_by(homes.size, at => Move {
      waiting: frames[waiting_start + at],
      home: homes[at],
    }),
  }

  Plan { laptop, final_copy }
}

// Returns a bitmap's lowest frames in order, or all of them if it has fewer than `wanted`.
fn lowest(bitmap: BitSet, wanted: Int) -> List<Frame> {
  var frames = List<Frame>(), next = 0
  while frames.size < wanted {
    frame = bitmap.first_from(next) else break
    frames.push(frame)
    next = frame + 1
  }

  frames
}

// Returns the frame that a saved page is read into.
pub fn Plan.landing(self, home: Frame) -> Frame {
  require @laptop.saved.has(home)

  if not @laptop.loader.has(home) { return home }
  final_copy = @final_copy else panic("a blocked page has a move")
  final_copy.moves[final_copy.moves.partition_point(move => move.home < home)].waiting
}

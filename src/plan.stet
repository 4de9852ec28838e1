// Decides where everything goes, before any of it is written.
//
// A saved page is blocked if the loader occupies its home. A frame is safe if it isn't the
// loader's, a home, reserved or a hole, so that it has memory that nothing else needs.
import bitset { BitSet }
import ./bitmaps { count_below, count_grows, is_below }
import ./final_copy { FinalCopy, Move, list_page_count }
import ./memory { Frame, FrameCount, PageCount }
import ./off_limits { OffLimits }
import ./paging { table_count, tables_needed }

// What the loader knows on waking. Each bitmap has a bit for each frame.
pub data Laptop { frame_count: FrameCount, saved: BitSet, loader: BitSet, off_limits: OffLimits }
  where saved.first_from(frame_count) is none and loader.first_from(frame_count) is none,
    off_limits.is_below(frame_count),
    not off_limits.has_any(saved) and not off_limits.has_any(loader)

pub spec fn Laptop.is_blocked(self, frame: Int) -> Bool { @saved.has(frame) and @loader.has(frame) }

pub spec fn Laptop.is_safe(self, frame: Int) -> Bool {
  0 <= frame < @frame_count
    and not @saved.has(frame)
    and not @loader.has(frame)
    and not @off_limits.has(frame)
}

pub fn Laptop.blocked(self) -> BitSet {
  claim every frame: Int { result.has(frame) == @is_blocked(frame) }

  var blocked = copy @saved
  blocked.retain_all(@loader)
  blocked
}

pub fn Laptop.safe(self) -> BitSet {
  claim every frame: Int { result.has(frame) == @is_safe(frame) }

  var taken = copy @saved
  taken.add_all(@loader)
  taken.add_all(@off_limits.reserved)
  taken.add_all(@off_limits.holes)
  taken.complement(@frame_count)
}

pub spec fn Laptop.blocked_count(self) -> Int {
  range_list(0, @frame_count).count(frame => @is_blocked(frame))
}

pub spec fn Laptop.safe_count(self) -> Int {
  range_list(0, @frame_count).count(frame => @is_safe(frame))
}

// An image fits if no page is blocked, or if there's a safe frame for each blocked page, for each
// 255 moves in the list, for each table and for the code.
pub spec fn Laptop.has_room(self) -> Bool {
  blocked = @blocked_count()
  blocked == 0 or @safe_count() >= blocked + (blocked + 254) / 255 + tables_needed(@frame_count) + 1
}

// The number of safe frames that a restoration needs for each purpose.
pub data Spare {
  code: PageCount = 0,
  tables: PageCount = 0,
  list: PageCount = 0,
  waiting: PageCount = 0,
}

pub fn Spare.total(self) -> Int { @code + @tables + @list + @waiting }

// True if a final copy, or the lack of one, takes just this many frames for each purpose.
pub spec fn Spare.is_taken_by(self, final_copy: FinalCopy?) -> Bool {
  planned = final_copy else return self == Spare {}
  @code == 1
    and @tables == planned.tables.size
    and @list == planned.list.size
    and @waiting == planned.moves.size
}

pub fn Laptop.spare_needed(self) -> Spare {
  claim result.waiting == @blocked_count()
  claim @has_room() == (result.total() <= @safe_count())

  waiting = bitmaps.count(@blocked(), @frame_count)
  if waiting == 0 { return Spare {} }
  Spare { code: 1, tables: table_count(@frame_count), list: list_page_count(waiting), waiting }
}

pub fn Laptop.spare_available(self) -> PageCount {
  claim result == @safe_count()

  bitmaps.count(@safe(), @frame_count)
}

pub data NoRoom { needed: Int, available: Int }

// There's no final copy if no page is blocked.
pub type Plan { pub readonly laptop: Laptop, pub readonly final_copy: FinalCopy? }
  claim if @final_copy is none {
    every frame: Frame { not @laptop.is_blocked(frame) }
  }
  claim if @final_copy is some(planned) { planned.is_sound(@laptop.frame_count) }
  claim if @final_copy is some(planned) { is_in_safe_frames(planned, @laptop) }
  claim if @final_copy is some(planned) { moves_the_blocked_pages(planned, @laptop) }
  claim @laptop.spare_needed().is_taken_by(@final_copy)

pub spec fn is_in_safe_frames(planned: FinalCopy, laptop: Laptop) -> Bool {
  (every frame: Frame {
    if planned.runs_from(frame) { laptop.is_safe(frame) }
  }) and every move in planned.moves { laptop.is_safe(move.waiting) }
}

pub spec fn moves_the_blocked_pages(planned: FinalCopy, laptop: Laptop) -> Bool {
  (every move in planned.moves { laptop.is_blocked(move.home) }) and every frame: Frame {
    if laptop.is_blocked(frame) {
      any move in planned.moves { move.home == frame }
    }
  }
}

// Hands out the lowest safe frames: to the code, the tables, the list and the waiting pages.
pub fn Plan.new(laptop: Laptop) -> Plan {
  claim succeeds == laptop.has_room()
  claim if succeeds { identical(result.laptop, laptop) }
  claim if fails refusal {
    refusal.needed == laptop.spare_needed().total()
      and refusal.available == laptop.spare_available()
  }

  claim never panics

  homes = lowest(laptop.blocked(), laptop.frame_count, laptop.frame_count)
  if homes.is_empty() { return Plan { laptop, final_copy: none } }
  spare = laptop.spare_needed()
  frames = lowest(laptop.safe(), laptop.frame_count, spare.total())
  if frames.size < spare.total() {
    fail NoRoom { needed: spare.total(), available: frames.size }
  }

  Plan { laptop, final_copy: lay_out(proof_only(laptop), spare, frames, homes) }
}

fn lay_out(laptop: ProofOnly<Laptop>, spare: Spare, frames: [Frame], homes: [Frame]) -> FinalCopy {
  proved require frames.size == spare.total() and homes.size == spare.waiting
  proved require spare.code == 1 and spare.tables == table_count(laptop.frame_count)
  proved require spare.list == list_page_count(homes.size)
  proved require is_ascending(frames) and every frame in frames { laptop.is_safe(frame) }
  proved require is_ascending(homes) and every home in homes { laptop.is_blocked(home) }
  claim result.is_sound(laptop.frame_count)
  claim is_in_safe_frames(result, laptop)
  claim spare.is_taken_by(result)
  claim every at, home in homes { result.moves[at].home == home }

  list_start = spare.code + spare.tables
  waiting_start = list_start + spare.list
  FinalCopy {
    code: frames[0],
    tables: frames[spare.code..list_start],
    list: frames[list_start..waiting_start],
    moves: List.filled_by(homes.size, at => Move {
      waiting: frames[waiting_start + at],
      home: homes[at],
    }),
  }
}

// Returns a bitmap's lowest frames in order, or all of them if it has fewer than `wanted`.
fn lowest(bitmap: BitSet, frame_count: FrameCount, wanted: Size) -> List<Frame> {
  proved require is_below(bitmap, frame_count)
  claim result.size == min(wanted, count_below(bitmap, frame_count))
  claim every frame in result { bitmap.has(frame) }
  claim is_ascending(result)
  claim if result.size == count_below(bitmap, frame_count) {
    every frame: Frame {
      if bitmap.has(frame) { result.has(frame) }
    }
  }

  var frames = List<Frame>(), next = 0
  while bitmap.first_from(next) is some(frame) {
    invariant frames.size == count_below(bitmap, next) and is_ascending(frames)
    invariant every found in frames { found < next and bitmap.has(found) }
    invariant every other: Frame {
      if other < next and bitmap.has(other) { frames.has(other) }
    }

    proof count_grows(bitmap, next, frame)
    proof count_grows(bitmap, frame + 1, frame_count)
    prove count_below(bitmap, frame + 1) == frames.size + 1
    if frames.size == wanted { return frames }
    frames.push(frame)
    next = frame + 1
  }

  frames
}

spec fn is_ascending(frames: [Frame]) -> Bool {
  every later in 0..frames.size {
    every earlier in 0..later { frames[earlier] < frames[later] }
  }
}

// Returns the frame that a saved page is read into.
pub fn Plan.landing(self, home: Frame) -> Frame {
  require @laptop.saved.has(home)
  claim if @laptop.is_blocked(home) { @laptop.is_safe(result) } else { result == home }
  claim if @final_copy is some(planned) {
    not planned.runs_from(result)
      and every move in planned.moves { (move.home == home) == (move.waiting == result) }
  }

  claim never panics

  if not @laptop.loader.has(home) { return home }
  final_copy = @final_copy else panic("a blocked page has a move")
  final_copy.moves[final_copy.moves.partition_point(move => move.home < home)].waiting
}

// The simulated laptop's physical memory. A frame is a place in it, and a page is what one holds.
import ./off_limits { OffLimits }

pub const page_size = 4096
pub const words_per_page = page_size / 8

// This is all that the upper half of a 48-bit address space can map, which is 128 TiB.
pub const max_frames = 1 << 35

pub type Frame = Int where 0 <= it < max_frames
pub type FrameCount = Int where 1 <= it <= max_frames
pub type PageCount = Int where 0 <= it <= max_frames
pub type Page = [u8; page_size]

pub const zero_page: Page = [0; page_size]
const reserved_page: Page = [0xee; page_size]
const hole_page: Page = [0xff; page_size]

pub spec fn are_distinct(frames: [Frame]) -> Bool {
  every later in 0..frames.size {
    every earlier in 0..later { frames[earlier] != frames[later] }
  }
}

// A frame that was never written takes only a pointer's room, so the laptop can have more memory,
// and larger holes, than the machine that simulates it.
pub type Memory { frames: List<Box<Page>?>, off_limits: OffLimits }
  where 1 <= frames.size <= max_frames

pub fn Memory.new(frame_count: FrameCount, off_limits: OffLimits = OffLimits {}) -> Memory {
  claim result.frame_count() == frame_count and result.shows(off_limits)

  Memory { frames: List.filled(frame_count, none), off_limits }
}

pub fn Memory.frame_count(self) -> FrameCount { @frames.size }

// What a frame holds.
pub spec fn Memory.at(self, frame: Int) -> Page {
  opaque
  if 0 <= frame < @frames.size and @frames[frame] is some(page) {
    page.value
  } else {
    @unwritten_page(frame)
  }
}

// True if every byte of a reserved frame is 0xee, and every byte of a hole is 0xff.
pub spec fn Memory.shows(self, off_limits: OffLimits) -> Bool {
  every frame: Frame {
    (if off_limits.reserved.has(frame) { is_filled(@at(frame), 0xee) })
      and if off_limits.holes.has(frame) { is_filled(@at(frame), 0xff) }
  }
}

pub spec fn is_filled(page: Page, byte: u8) -> Bool {
  opaque
  page == [byte; page_size]
}

// True if this is `before` with a page put in one frame.
pub spec fn Memory.is_after_write(self, before: Memory, frame: Int, page: Page) -> Bool {
  @frame_count() == before.frame_count() and @at(frame) == page and every other: Int {
    if other != frame { @at(other) == before.at(other) }
  }
}

pub fn Memory.page(self, frame: Frame) -> read Page {
  require frame < @frame_count()
  claim result == @at(frame)

  if @frames[frame] is some(page) { page.value } else { @unwritten_page(frame) }
}

fn Memory.unwritten_page(self, frame: Int) -> read Page {
  if @off_limits.reserved.has(frame) { return reserved_page }
  if @off_limits.holes.has(frame) { hole_page } else { zero_page }
}

pub fn Memory.write(edit self, frame: Frame, page: Page) {
  require frame < @frame_count()
  claim @is_after_write(old self, frame, page)

  @frames[frame] = Box.of(page)
}

pub fn Memory.copy_page(edit self, source: Frame, target: Frame) {
  require source < @frame_count(), target < @frame_count()
  claim @is_after_write(old self, target, (old self).at(source))

  @frames[target] = Box.of(@page(source))
}

// Writes zeros to a frame, and gives back the real memory that its page took.
pub fn Memory.clear(edit self, frame: Frame) {
  require frame < @frame_count()
  claim @is_after_write(old self, frame, zero_page)

  // A reserved frame or a hole needs a page to hold zeros, so that a stray write shows.
  @frames[frame] = if @off_limits.has(frame) { Box.of(zero_page) } else { none }
}

// Returns one of the little-endian 64-bit words that a page consists of.
pub fn word_at(page: Page, slot: Int) -> u64 {
  require 0 <= slot < words_per_page

  page.load_le64(8 * slot)
}

// Returns a page that starts with these words, and has zeros after them.
pub fn page_of_words(words: [u64]) -> Page {
  require words.size <= words_per_page
  claim every slot in 0..words.size { word_at(result, slot) == words[slot] }

  var page = zero_page
  for slot, word in words { page.store_le64(8 * slot, word) }

  page
}

// This gives the claims a name for the calls of `read_page`.
pub fn fetch<E>(frame: Frame, read_page: fn(Frame) -> Page fails E) -> Page { read_page(frame) }

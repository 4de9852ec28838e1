// The simulated laptop's physical memory. A frame is a place in it, and a page is what one holds.

pub const page_size = 4096
pub const words_per_page = page_size / 8

// This is all that the upper half of a 48-bit address space can map, which is 128 TiB.
pub const max_frames = 1 << 35

pub type Frame = Int where 0 <= it < max_frames
pub type FrameCount = Int where 1 <= it <= max_frames
pub type Page = [u8; page_size]

pub const zero_page: Page = [0; page_size]

// A frame that was never written reads as zeros and takes only a pointer's room, so the laptop can
// have more memory than the machine that simulates it.
pub type Memory { frames: List<Box<Page>?> }

pub fn Memory.new(frame_count: FrameCount) -> Memory {
  Memory { frames: List.filled(frame_count, none) }
}

pub fn Memory.frame_count(self) -> Size { @frames.size }

pub fn Memory.page(self, frame: Frame) -> read Page {
  if @frames[frame] is some(page) { page.value } else { zero_page }
}

pub fn Memory.write(edit self, frame: Frame, page: Page) { @frames[frame] = Box.of(page) }

pub fn Memory.copy_page(edit self, source: Frame, target: Frame) {
  @frames[target] = @frames[source]
}

// Returns one of the little-endian 64-bit words that a page consists of.
pub fn word_at(page: Page, slot: Int) -> u64 { page.load_le64(8 * slot) }

// Returns a page that starts with these words, and has zeros after them.
pub fn page_of_words(words: [u64]) -> Page {
  require words.size <= words_per_page

  var page = zero_page
  for slot, word in words { page.store_le64(8 * slot, word) }
  page
}

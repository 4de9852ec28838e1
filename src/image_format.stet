// The hibernation image's format, as the claims about writing and reading it see it. It shares no
// constant or helper with that code.
//
// An image is a series of sections, and its numbers are little-endian:
//
//   header   the 8 bytes "HIBSHUF1", and the laptop's number of frames in 8 more
//   bitmap   a bit for each frame, lowest first, that's set if it was saved, in whole 64-bit words
//   pages    a section of 4,096 bytes for each saved frame, lowest first
//
// Each section is followed by the 4-byte CRC-32C of all the sections so far. So damage is found
// before the section is used, and so is a page that's out of place or left from an older image.
import bitset { BitSet }
import crc
import ./bitmaps { count_below, is_below }
import ./layout { Layout }
import ./memory { Frame, FrameCount }

part proofs/image_format

// The checksum that ends at this offset, or 0 at the start of the file.
pub spec fn checksum_before(file: [u8], at: Int) -> u32 {
  if 4 <= at <= file.size { file.load_le32(at - 4) } else { 0 }
}

// True if the file has a section of this size at this offset, and its checksum is right.
pub spec fn has_section(file: [u8], at: Int, size: Int) -> Bool {
  0 <= at
    and 0 <= size
    and at + size + 4 <= file.size
    and checksum_before(file, at + size + 4)
      == crc.crc32c_of(checksum_before(file, at), file[at..at + size])
}

pub spec fn has_header(file: [u8], frame_count: FrameCount) -> Bool {
  opaque
  has_section(file, 0, 16) and file[..8] == "HIBSHUF1" and file.load_le64(8) == frame_count
}

pub spec fn has_bitmap(file: [u8], frame_count: FrameCount, saved: BitSet) -> Bool {
  opaque
  size = bitmap_bytes(frame_count)
  has_section(file, 20, size) and is_bitmap_of(file[20..20 + size], saved)
}

pub spec fn bitmap_bytes(frame_count: FrameCount) -> Int { (frame_count + 63) / 64 * 8 }

pub spec fn is_bitmap_of(bytes: [u8], saved: BitSet) -> Bool {
  opaque
  every frame: Int {
    saved.has(frame)
      == (0 <= frame
        and frame / 64 < bytes.size / 8
        and has_bit(bytes.load_le64(frame / 64 * 8), frame % 64))
  }
}

// The offset that follows the header, the bitmap and this many pages.
pub spec fn offset_after(layout: Layout, page_count: Int) -> Int {
  20 + bitmap_bytes(layout.frame_count) + 4 + 4100 * page_count
}

// True if the file starts with a header, a bitmap and this many pages, all with right checksums.
pub spec fn starts_image(file: [u8], layout: Layout, page_count: Int) -> Bool {
  has_header(file, layout.frame_count)
    and has_bitmap(file, layout.frame_count, layout.saved)
    and every index in 0..page_count { has_section(file, offset_after(layout, index), 4096) }
}

// True if the file is an undamaged image with this layout, a page for each saved frame and no more.
pub spec fn is_image(file: [u8], layout: Layout) -> Bool {
  page_count = count_below(layout.saved, layout.frame_count)
  is_below(layout.saved, layout.frame_count)
    and starts_image(file, layout, page_count)
    and file.size == offset_after(layout, page_count)
}

pub spec fn is_undamaged(file: [u8]) -> Bool {
  opaque
  any layout: Layout { is_image(file, layout) }
}

// True if this is the page that the file has for a saved frame, after those of the lower ones.
pub spec fn has_page(file: [u8], layout: Layout, frame: Frame, page: [u8]) -> Bool {
  at = offset_after(layout, count_below(layout.saved, frame))
  at + 4096 <= file.size and file[at..at + 4096] == page
}

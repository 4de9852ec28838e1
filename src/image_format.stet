// The hibernation image's format, as the claims about writing and reading it see it. It shares no
// constant or helper with that code.
//
// An image is a series of sections, and its numbers are little-endian:
//
//   header   the 8 bytes "HIBSHUF3", and the laptop's number of frames in 8 more
//   bitmap   a bit for each frame, lowest first, that's set if it was saved, in whole 64-bit words
//   pages    a section of 4,096 bytes for each saved frame, lowest first
//
// If the laptop has reserved frames or holes, the header starts with "HIBSHUF4", and two more
// bitmaps follow the first: the reserved frames, and then the holes. No frame is in two bitmaps.
//
// Each section is followed by the 4-byte CRC-32C of all the sections so far, so a changed byte is
// always found before the section is used. But that can't tell apart two pages that differ only in
// records that end with their own CRC-32C.
//
// So the image ends with an 8-byte digest, which finds a page that's out of place or from another
// image. It starts as 0, and each section in turn replaces it with the SipHash-1-3, under a key of
// zeros, of the digest's 8 bytes and then the section's.
//
// Earlier releases wrote "HIBSHUF1" for one bitmap and "HIBSHUF2" for three, and no digest.
import bitset { BitSet }
import crc
import siphash
import ./bitmaps { count_below }
import ./layout { Layout }
import ./memory { Frame, FrameCount }

part proofs/image_format

// The checksum that ends at this offset, or 0 at the start of the file.
pub spec fn checksum_before(file: [u8], at: Int) -> u32 {
  if 4 <= at <= file.size { file.load_le32(at - 4) } else { 0 }
}

// True if the file has a section of this size at this offset, and its checksum is right.
pub spec fn has_section(file: [u8], at: Int, size: Int) -> Bool {
  0 <= at
    and 0 <= size
    and at + size + 4 <= file.size
    and checksum_before(file, at + size + 4)
      == crc.crc32c_of(checksum_before(file, at), file[at..at + size])
}

// True if the header says that the image ends with a digest.
pub spec fn needs_digest(file: [u8]) -> Bool { file.size >= 8 and file[7] is '3' | '4' }

pub spec fn has_magic(file: [u8], digit: u8) -> Bool {
  file.size >= 8 and file[..7] == "HIBSHUF" and file[7] == digit
}

pub spec fn has_header(file: [u8], frame_count: FrameCount, bitmap_count: Int) -> Bool {
  opaque
  has_section(file, 0, 16) and file.load_le64(8) == frame_count and match bitmap_count {
    1 => has_magic(file, '1') or has_magic(file, '3')
    3 => has_magic(file, '2') or has_magic(file, '4')
    else => false
  }
}

spec fn bitmap_count_of(layout: Layout) -> Int {
  if layout.off_limits is none { 1 } else { 3 }
}

pub spec fn has_bitmap(file: [u8], at: Int, frame_count: FrameCount, frames: BitSet) -> Bool {
  opaque
  size = bitmap_bytes(frame_count)
  has_section(file, at, size) and is_bitmap_of(file[at..at + size], frames)
}

spec fn has_bitmaps(file: [u8], layout: Layout) -> Bool {
  frame_count = layout.frame_count
  has_bitmap(file, bitmap_offset(frame_count, 0), frame_count, layout.saved)
    and if layout.off_limits is some(off_limits) {
      has_bitmap(file, bitmap_offset(frame_count, 1), frame_count, off_limits.reserved)
        and has_bitmap(file, bitmap_offset(frame_count, 2), frame_count, off_limits.holes)
    }
}

// The offset that follows the header and this many bitmaps.
pub spec fn bitmap_offset(frame_count: FrameCount, count: Int) -> Int {
  20 + count * (bitmap_bytes(frame_count) + 4)
}

pub spec fn bitmap_bytes(frame_count: FrameCount) -> Int { (frame_count + 63) / 64 * 8 }

pub spec fn is_bitmap_of(bytes: [u8], frames: BitSet) -> Bool {
  opaque
  every frame: Int {
    frames.has(frame)
      == (0 <= frame
        and frame / 64 < bytes.size / 8
        and has_bit(bytes.load_le64(frame / 64 * 8), frame % 64))
  }
}

// The offset that follows the header, the bitmaps and this many pages.
pub spec fn offset_after(layout: Layout, page_count: Int) -> Int {
  start = if layout.off_limits is none {
    bitmap_offset(layout.frame_count, 1)
  } else {
    bitmap_offset(layout.frame_count, 3)
  }

  start + 4100 * page_count
}

// True if the file starts with a header, bitmaps and this many pages, all with right checksums.
pub spec fn starts_image(file: [u8], layout: Layout, page_count: Int) -> Bool {
  has_header(file, layout.frame_count, bitmap_count_of(layout))
    and has_bitmaps(file, layout)
    and every index in 0..page_count { has_section(file, offset_after(layout, index), 4096) }
}

pub spec fn digest_with(digest: u64, section: [u8]) -> u64 {
  opaque
  siphash.siphash_with_prefix_spec([u8(0); 16], digest, section, 1, 3)
}

// The bytes at this offset, or none of them if the file is too short.
pub spec fn section_at(file: [u8], at: Int, size: Int) -> [u8] {
  if 0 <= at <= at + size <= file.size { file[at..at + size] } else { [] }
}

// The digest of the header and this many bitmaps.
pub spec fn digest_of_start(file: [u8], frame_count: FrameCount, bitmap_count: Int) -> u64 {
  if bitmap_count <= 0 { return digest_with(0, section_at(file, 0, 16)) }
  digest_with(
    digest_of_start(file, frame_count, bitmap_count - 1),
    section_at(file, bitmap_offset(frame_count, bitmap_count - 1), bitmap_bytes(frame_count)),
  )
}

// The digest of the header, the bitmaps and this many pages.
pub spec fn digest_after(file: [u8], layout: Layout, page_count: Int) -> u64 {
  if page_count <= 0 {
    return digest_of_start(file, layout.frame_count, bitmap_count_of(layout))
  }

  digest_with(
    digest_after(file, layout, page_count - 1),
    section_at(file, offset_after(layout, page_count - 1), 4096),
  )
}

// True if the file has room for just the saved frames' pages, and any digest that it needs.
pub spec fn has_right_size(file: [u8], layout: Layout) -> Bool {
  end = offset_after(layout, count_below(layout.saved, layout.frame_count))
  file.size == if needs_digest(file) { end + 8 } else { end }
}

// True if the file is an undamaged image with this layout, a page for each saved frame and no more.
pub spec fn is_image(file: [u8], layout: Layout) -> Bool {
  page_count = count_below(layout.saved, layout.frame_count)
  layout.is_sound()
    and starts_image(file, layout, page_count)
    and has_right_size(file, layout)
    and if needs_digest(file) {
      file.load_le64(file.size - 8) == digest_after(file, layout, page_count)
    }
}

pub spec fn is_undamaged(file: [u8]) -> Bool {
  opaque
  any layout: Layout { is_image(file, layout) }
}

// True if this is the page that the file has for a saved frame, after those of the lower ones.
pub spec fn has_page(file: [u8], layout: Layout, frame: Frame, page: [u8]) -> Bool {
  at = offset_after(layout, count_below(layout.saved, frame))
  at + 4096 <= file.size and file[at..at + 4096] == page
}

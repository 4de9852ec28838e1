// Writes a hibernation image, whose format is in image_format.stet.
import bitset { BitSet }
import crc
import ./bitmaps { count_below, count_grows, is_below }
import ./image { Version, bitmap_size, magic_prefix, next_digest }
import ./image_format {
  bitmap_offset, checksum_before, digest_after, digest_of_start, digest_with, has_bitmap, has_page,
  has_section, is_bitmap_of, is_image, needs_digest, offset_after, starts_image,
}
import ./layout { Layout }
import ./memory { Frame, FrameCount, Page, fetch }

// A whole image. Only claims can read the bytes.
pub type Written { pub readonly version: Version, pub readonly bytes: ProofOnly<List<u8>> }

// The sections that have been written so far.
pub type SectionWriter {
  bytes: ProofOnly<List<u8>> = proof_only([]),
  checksum: u32 = 0,
  digest: u64 = 0,
}
  claim @checksum == checksum_before(@bytes, @bytes.size)

// Passes an image to `add` in pieces.
pub fn write<E>(
  layout: Layout,
  read_page: fn(Frame) -> Page fails E,
  add: fn([u8]) fails E,
) -> Written {
  proved require layout.is_sound()
  claim if succeeds {
    is_image(result.bytes, layout) and needs_digest(result.bytes)
  }

  // Each saved page is read, and goes in its own place. No other page is even read.
  claim if succeeds {
    every frame: Frame {
      if layout.saved.has(frame) { fetch(frame, _) returned _ }
    }
  }

  claim if succeeds {
    every fetch(frame, _) returned page { has_page(result.bytes, layout, frame, page) }
  }

  claim before fetch(frame, _) { layout.saved.has(frame) }

  version = version_for(layout)
  var sections = write_start(version, layout, add), next = 0
  while layout.saved.first_from(next) is some(frame) {
    spec page_count = count_below(layout.saved, next)

    invariant 0 <= next <= layout.frame_count
    invariant starts_image(sections.bytes, layout, page_count)
    invariant sections.bytes.size == offset_after(layout, page_count)
    invariant needs_digest(sections.bytes)
    invariant sections.digest == digest_after(sections.bytes, layout, page_count)
    invariant every done: Frame {
      if done < next and layout.saved.has(done) { fetch(done, _) returned _ }
    }

    invariant every fetch(done, _) returned page { has_page(sections.bytes, layout, done, page) }

    spec before = sections.bytes
    proof count_grows(layout.saved, next, frame)
    prove count_below(layout.saved, frame + 1) == page_count + 1
    sections.add_section(fetch(frame, read_page), add)
    proof image_format.growing_keeps_image(before, sections.bytes, layout, page_count)
    proof image_format.growing_keeps_digest(before, sections.bytes, layout, page_count)
    next = frame + 1
  }

  proof count_grows(layout.saved, next, layout.frame_count)
  written = sections.finish(version, add)
  spec saved_count = count_below(layout.saved, layout.frame_count)
  proof image_format.growing_keeps_image(sections.bytes, written.bytes, layout, saved_count)
  proof image_format.growing_keeps_digest(sections.bytes, written.bytes, layout, saved_count)
  written
}

// Only earlier releases wrote the versions with no digest.
fn version_for(layout: Layout) -> Version {
  if layout.off_limits is none { :v3 } else { :v4 }
}

fn write_start<E>(version: Version, layout: Layout, add: fn([u8]) fails E) -> SectionWriter {
  proved require layout.is_sound() and version == version_for(layout)
  claim if succeeds {
    starts_image(result.bytes, layout, 0) and result.bytes.size == offset_after(layout, 0)
  }

  claim if succeeds {
    needs_digest(result.bytes) and result.digest == digest_after(result.bytes, layout, 0)
  }

  var sections = SectionWriter {}
  sections.add_section(
    concat([magic_prefix, [version.digit], u64(layout.frame_count).le_bytes()]),
    add,
  )
  spec header = sections.bytes
  sections.add_bitmap(layout.frame_count, layout.saved, proof_only(0), add)
  if layout.off_limits is some(off_limits) {
    sections.add_bitmap(layout.frame_count, off_limits.reserved, proof_only(1), add)
    sections.add_bitmap(layout.frame_count, off_limits.holes, proof_only(2), add)
  }

  proof image_format.growing_keeps_header(
    header, sections.bytes, layout.frame_count, version.bitmap_count,
  )
  sections
}

// `count` is how many bitmaps have been written already.
fn SectionWriter.add_bitmap<E>(
  edit self,
  frame_count: FrameCount,
  frames: BitSet,
  count: ProofOnly<Int>,
  add: fn([u8]) fails E,
) {
  proved require is_below(frames, frame_count)
  proved require 0 <= count < 3 and @bytes.size == bitmap_offset(frame_count, count)
  proved require @digest == digest_of_start(@bytes, frame_count, count)
  claim if succeeds { @digest == digest_of_start(@bytes, frame_count, count + 1) }
  claim if succeeds {
    (old @bytes).is_prefix_of(@bytes)
      and @bytes.size == bitmap_offset(frame_count, count + 1)
      and has_bitmap(@bytes, bitmap_offset(frame_count, count), frame_count, frames)
  }

  spec before = @bytes
  @add_section(encode_bitmap(frame_count, frames), add)
  proof image_format.growing_keeps_digest_of_start(before, @bytes, frame_count, count)
}

fn encode_bitmap(frame_count: FrameCount, frames: BitSet) -> List<u8> {
  proved require is_below(frames, frame_count)
  claim result.size == bitmap_size(frame_count) and is_bitmap_of(result, frames)
  claim never panics

  words = frames.key()
  var bitmap = List.filled(bitmap_size(frame_count), u8(0))
  for index, word in words {
    invariant every done in 0..index { bitmap.load_le64(8 * done) == words[done] }

    bitmap.store_le64(8 * index, word)
  }

  bitmap
}

// Every call of `add` has to be made here or in `finish`, or the claims won't see it.
fn SectionWriter.add_section<E>(edit self, section: [u8], add: fn([u8]) fails E) {
  spec start = (old @bytes).size
  claim if succeeds { @bytes == old @bytes + section + @checksum.le_bytes() }
  claim if succeeds {
    has_section(@bytes, start, section.size) and @bytes[start..start + section.size] == section
  }

  claim if succeeds { @digest == digest_with(old @digest, section) }

  checksum = crc.crc32c(@checksum, section)
  add(section)
  add(checksum.le_bytes())
  self = SectionWriter {
    bytes: proof_only(@bytes + section + checksum.le_bytes()),
    checksum,
    digest: next_digest(@digest, section),
  }
}

fn SectionWriter.finish<E>(self, version: Version, add: fn([u8]) fails E) -> Written {
  claim if succeeds { result.bytes == @bytes + @digest.le_bytes() }

  add(@digest.le_bytes())
  Written { version, bytes: proof_only(@bytes + @digest.le_bytes()) }
}

// This is only here for its claim, that the bytes on record are the ones that `add` really gets.
pub fn records_what_it_adds(
  before: SectionWriter,
  section: [u8],
  version: Version,
) -> ProofOnly<Bool> {
  claim result

  var sections = copy before, added = List<u8>()
  sections.add_section(section, piece => added.extend(piece))
  var ending = List<u8>()
  written = sections.finish(version, piece => ending.extend(piece))
  proof_only(sections.bytes == before.bytes + added and written.bytes == sections.bytes + ending)
}

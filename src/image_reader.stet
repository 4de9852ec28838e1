// Reads a hibernation image, and refuses a damaged one. Its format is in image_format.stet.
import bitset { BitSet }
import crc
import io
import system
import ./bitmaps { count_below, count_grows, is_below }
import ./image {
  Version, bitmap_size, checksum_size, digest_size, header_size, magic_prefix, magic_size,
  next_digest,
}
import ./image_format {
  checksum_before, digest_after, digest_of_start, digest_with, has_bitmap, has_header, has_magic,
  has_page, has_right_size, has_section, is_bitmap_of, is_image, is_undamaged, needs_digest,
  offset_after, section_at, starts_image,
}
import ./layout { Layout }
import ./memory { Frame, FrameCount, Page, zero_page }
import ./off_limits { OffLimits }
import ./regular_file

pub table Damage | message: LogLine {
  not_an_image   | "it isn't a hibernation image"
  bad_header     | "its header is damaged"
  bad_bitmap     | "its bitmap is damaged"
  overlap        | "it has a frame in two bitmaps"
  bad_page       | "one of its pages is damaged"
  bad_digest     | "it's torn, has pages out of place or is damaged at its end"
  too_short      | "it's cut short"
  too_long       | "it has bytes after its last page"
}

// An image whose header, bitmaps and size have been checked. Its pages from `next_frame` on are
// still to be read.
pub unique type Image {
  pub readonly layout: Layout,
  pub readonly next_frame: Size = 0,
  sections: SectionReader,
  checksum_before_pages: u32,
}
  claim @layout.is_sound()
  claim @sections.input.position() == offset_after(@layout, count_below(@layout.saved, @next_frame))

pub spec fn Image.name(self) -> Str { @sections.input.name }

// True if the file has the right size, and is undamaged as far as this has read.
pub spec fn Image.has_checked(self, file: [u8]) -> Bool {
  opaque
  @is_in_step_with(file) and if @has_no_more_pages() { is_image(file, @layout) }
}

// The same, except that the digest so far is only worked out, and not compared with the file's.
spec fn Image.is_in_step_with(self, file: [u8]) -> Bool {
  page_count = count_below(@layout.saved, @next_frame)
  has_right_size(file, @layout)
    and starts_image(file, @layout, page_count)
    and @sections.follows(file)
    and @sections.expects_digest(file, digest_after(file, @layout, page_count))
}

fn Image.has_no_more_pages(self) -> Bool { @layout.saved.first_from(@next_frame) is none }

pub fn open(path: Path) -> Image {
  claim if succeeds { result.name() == path.display() and result.next_frame == 0 }
  claim every file: List<u8> {
    if succeeds and io.holds(path.display(), file) { result.has_checked(file) }
  }

  // A good image isn't called damaged, and has the layout that was read.
  claim every file: List<u8> {
    if io.holds(path.display(), file) and is_undamaged(file) { never fails Damage }
  }

  claim every file: List<u8> {
    if succeeds and io.holds(path.display(), file) and is_undamaged(file) {
      is_image(file, result.layout)
    }
  }

  claim never panics
  claim never uses files except [files.read]

  handle = regular_file.open(path)
  file_size = handle.size()
  var input = handle.into_reader()
  version = peek_version(edit input)
  var sections = SectionReader { input, version }
  layout = sections.read_layout(file_size)
  prove every file: List<u8> {
    if io.holds(path.display(), file) and is_undamaged(file) { is_image(file, layout) }
  } by {
    image_format.layout_is_unambiguous(file, layout)
  }

  page_count = bitmaps.count(layout.saved, layout.frame_count)
  expected_size = image.size(version, layout.frame_count, page_count)
  if file_size < expected_size { fail Damage.too_short }
  if file_size > expected_size { fail Damage.too_long }

  var image = Image { layout, checksum_before_pages: sections.checksum, sections }
  image.check_digest_at_end()
  image
}

// The version is needed before the header is read, since it says whether that goes into a digest.
fn peek_version(edit input: io.Reader) -> Version {
  proved require input.position() == 0 and input.end == system.no_limit
  claim input.name == old input.name and input.position() == 0 and input.end == system.no_limit
  claim every file: List<u8> {
    if succeeds and io.holds(input.name, file) { has_magic(file, result.digit) }
  }

  claim every file: List<u8> {
    if io.holds(input.name, file) and is_undamaged(file) { never fails Damage }
  }

  _ = input.fill(magic_size)
  digit = input.buffered().strip_prefix(magic_prefix)?.first() else fail Damage.not_an_image
  Version.all.first_where(version => version.digit == digit) else fail Damage.not_an_image
}

fn decode_bitmap(bitmap: [u8]) -> BitSet {
  require bitmap.size % 8 == 0
  claim is_bitmap_of(bitmap, result)

  BitSet.of_words(bitmap.load_le64s(word => word))
}

// The file is read in order, so this has to be the lowest saved frame that hasn't been read.
pub fn Image.page(edit self, frame: Frame) -> Page {
  require @layout.saved.first_from(@next_frame) == frame
  claim if succeeds { @next_frame == frame + 1 }
  claim @name() == (old self).name() and identical(@layout, old @layout)
  claim every file: List<u8> {
    if succeeds and io.holds(@name(), file) and (old self).has_checked(file) {
      @has_checked(file) and has_page(file, @layout, frame, result)
    }
  }

  claim every file: List<u8> {
    if io.holds(@name(), file) and (old self).has_checked(file) and is_image(file, @layout) {
      never fails Damage
    }
  }

  claim never panics

  proof count_grows(@layout.saved, @next_frame, frame)
  var page = zero_page
  @sections.read(edit page, :bad_page)
  @next_frame = frame + 1
  @check_digest_at_end()
  page
}

// The digest is checked as a part of reading the last page, so the loader is still there to refuse
// the image. If there are no pages, it's a part of opening it.
fn Image.check_digest_at_end(edit self) {
  claim @name() == (old self).name() and identical(@layout, old @layout)
  claim @next_frame == old @next_frame
  claim every file: List<u8> {
    if io.holds(@name(), file) and (old self).is_in_step_with(file) {
      (if succeeds { @has_checked(file) }) and if is_image(file, @layout) { never fails Damage }
    }
  }

  claim never panics

  if not @has_no_more_pages() { return }
  proof count_grows(
    @layout.saved,
    min(@next_frame, @layout.frame_count),
    max(@next_frame, @layout.frame_count),
  )
  @sections.check_digest()
}

// True if these pages have the same checksum as the image's, once all of those have been read.
pub fn Image.matches(self, page_in: fn(Frame) -> Page) -> Bool {
  var checksum = @checksum_before_pages
  for frame in @layout.saved.iter() { checksum = crc.crc32c(checksum, page_in(frame)) }
  checksum == @sections.checksum
}

// `digest` is only worked out if the version has one.
unique type SectionReader { input: io.Reader, version: Version, checksum: u32 = 0, digest: u64 = 0 }
  claim @input.end == system.no_limit

// True if the checksum so far is the one that the file has just before the next section.
spec fn SectionReader.follows(self, file: [u8]) -> Bool {
  @checksum == checksum_before(file, @input.position())
}

// True if this keeps a digest just when the file has one, and it has come to this value.
spec fn SectionReader.expects_digest(self, file: [u8], digest: u64) -> Bool {
  @version.has_digest == needs_digest(file) and if @version.has_digest { @digest == digest }
}

// True if any digest has taken in just this section since `before`.
spec fn SectionReader.has_hashed(self, before: SectionReader, section: [u8]) -> Bool {
  @version == before.version
    and if @version.has_digest { @digest == digest_with(before.digest, section) }
}

fn SectionReader.read_layout(edit self, file_size: Int) -> Layout {
  proved require @input.position() == 0 and @checksum == 0 and @digest == 0
  claim @input.name == old @input.name
  claim if succeeds {
    result.is_sound() and @input.position() == offset_after(result, 0)
  }

  claim every file: List<u8> {
    if succeeds and io.holds(@input.name, file) and has_magic(file, @version.digit) {
      starts_image(file, result, 0)
        and @follows(file)
        and @expects_digest(file, digest_after(file, result, 0))
    }
  }

  claim every file: List<u8> {
    every layout: Layout {
      if io.holds(@input.name, file)
          and has_magic(file, @version.digit)
          and file.size == file_size
          and is_image(file, layout) {
        never fails Damage
      }
    }
  }

  claim never panics

  frame_count = @read_header()

  // This stops a small file from asking for a huge bitmap.
  if file_size < bitmap_size(frame_count) { fail Damage.too_short }
  saved = @read_bitmap(frame_count)
  if @version.bitmap_count == 1 { return Layout { frame_count, saved } }

  reserved = @read_bitmap(frame_count)
  holes = @read_bitmap(frame_count)
  if saved.has_any(reserved) or saved.has_any(holes) or reserved.has_any(holes) {
    fail Damage.overlap
  }

  Layout { frame_count, saved, off_limits: OffLimits { reserved, holes } }
}

fn SectionReader.read_header(edit self) -> FrameCount {
  proved require @input.position() == 0 and @checksum == 0 and @digest == 0
  claim @input.name == old @input.name
  claim if succeeds { @input.position() == header_size + checksum_size }
  claim every file: List<u8> {
    if succeeds and io.holds(@input.name, file) and has_magic(file, @version.digit) {
      has_header(file, result, @version.bitmap_count)
        and @follows(file)
        and @expects_digest(file, digest_of_start(file, result, 0))
    }
  }

  claim every file: List<u8> {
    every frame_count: FrameCount {
      every bitmap_count: Int {
        if io.holds(@input.name, file) and has_header(file, frame_count, bitmap_count) {
          never fails Damage
        }
      }
    }
  }

  var header = [u8(0); header_size]
  @read(edit header, :bad_header)
  FrameCount.of(header.load_le64(magic_size)) else fail Damage.bad_header
}

fn SectionReader.read_bitmap(edit self, frame_count: FrameCount) -> BitSet {
  spec start = (old @input).position()
  claim @input.name == old @input.name
  claim if succeeds { is_below(result, frame_count) }
  claim if succeeds {
    @input.position() == start + bitmap_size(frame_count) + checksum_size
  }

  claim every file: List<u8> {
    if succeeds and io.holds(@input.name, file) and (old self).follows(file) {
      has_bitmap(file, start, frame_count, result)
        and @follows(file)
        and @has_hashed(old self, section_at(file, start, bitmap_size(frame_count)))
    }
  }

  // A good bitmap isn't called damaged, and gives just its own frames.
  claim every file: List<u8> {
    every stored: BitSet {
      if io.holds(@input.name, file)
          and (old self).follows(file)
          and has_bitmap(file, start, frame_count, stored)
          and is_below(stored, frame_count) {
        not fails Damage
          and if succeeds {
            every frame: Int { result.has(frame) == stored.has(frame) }
          }
      }
    }
  }

  var bitmap = List.filled(bitmap_size(frame_count), u8(0))
  @read(edit bitmap, :bad_bitmap)
  frames = decode_bitmap(bitmap)
  if frames.first_from(frame_count) is not none { fail Damage.bad_bitmap }
  frames
}

fn SectionReader.read(edit self, edit section: [u8], damage: Damage) {
  spec start = (old @input).position()
  spec end = start + (old section).size
  claim @input.name == old @input.name
  claim @input.position() == if succeeds { end + checksum_size } else { start }
  claim if succeeds { @has_hashed(old self, section) }
  claim every file: List<u8> {
    if succeeds and io.holds(@input.name, file) and (old self).follows(file) {
      has_section(file, start, section.size) and section == file[start..end] and @follows(file)
    }
  }

  claim every file: List<u8> {
    if io.holds(@input.name, file)
        and (old self).follows(file)
        and has_section(file, start, section.size) {
      never fails Damage
    }
  }

  if @input.fill(section.size + checksum_size) < section.size + checksum_size {
    fail Damage.too_short
  }

  section.copy_from(@input.buffered()[..section.size])
  @checksum = crc.crc32c(@checksum, section)
  if @input.buffered().load_le32(section.size) != @checksum { fail damage }
  if @version.has_digest { @digest = next_digest(@digest, section) }
  @input.skip(section.size + checksum_size)
}

fn SectionReader.check_digest(edit self) {
  if not @version.has_digest { return }
  if @input.fill(digest_size) < digest_size { fail Damage.too_short }
  if @input.buffered().load_le64(0) != @digest { fail Damage.bad_digest }
}

// The hibernation image. It's a series of sections, and its numbers are little-endian:
//
//   header   the 8 bytes "HIBSHUF1", and the laptop's number of frames in 8 more
//   bitmap   a bit for each frame, lowest first, that's set if it was saved, in whole 64-bit words
//   pages    a section of 4,096 bytes for each saved frame, lowest first
//
// Each section is followed by the 4-byte CRC-32C of all the sections so far. So damage is found
// before the section is used, and so is a page that's out of place or left from an older image.
import bitset { BitSet }
import crc
import io
import ./memory { Frame, FrameCount, Page, page_size, zero_page }

const magic = "HIBSHUF1"
const header_size = 16
const checksum_size = 4

pub table Damage | message: LogLine {
  not_an_image   | "it isn't a hibernation image"
  bad_header     | "its header is damaged"
  bad_bitmap     | "its bitmap is damaged"
  bad_page       | "one of its pages is damaged"
  too_short      | "it's cut short"
  too_long       | "it has bytes after its last page"
}

pub fn bitmap_size(frame_count: FrameCount) -> Int { 8 * frame_count.ceil_div(64) }

pub fn size(frame_count: FrameCount, page_count: Size) -> Int {
  header_size + bitmap_size(frame_count) + page_count * page_size + (2 + page_count) * checksum_size
}

// Passes an image to `add` in pieces, and returns its last checksum.
pub fn write<E>(
  frame_count: FrameCount,
  saved: BitSet,
  read_page: fn(Frame) -> Page fails E,
  add: fn([u8]) fails E,
) -> u32 {
  require saved.first_from(frame_count) is none

  var bitmap = List.filled(bitmap_size(frame_count), u8(0))
  for index, word in saved.key() { bitmap.store_le64(8 * index, word) }

  var checksum = u32(0)
  write_section(concat([magic, u64(frame_count).le_bytes()]), edit checksum, add)
  write_section(bitmap, edit checksum, add)
  for frame in saved.iter() { write_section(read_page(frame), edit checksum, add) }
  checksum
}

fn write_section<E>(section: [u8], edit checksum: u32, add: fn([u8]) fails E) {
  checksum = crc.crc32c(checksum, section)
  add(section)
  add(checksum.le_bytes())
}

// An image whose header, bitmap and size have been checked, and whose pages are still to be read.
pub unique type Image {
  pub readonly frame_count: FrameCount,
  pub readonly saved: BitSet,
  sections: SectionReader,
}

pub fn open(path: Path) -> Image {
  var input = io.reader(path)
  _ = input.fill(magic.size)
  file_size = input.size() else fail io.error(path, :not_file)
  if not input.buffered().starts_with(magic) { fail Damage.not_an_image }

  var sections = SectionReader { input }, header = [u8(0); header_size]
  sections.read(edit header, :bad_header)
  frame_count = FrameCount.of(header.load_le64(magic.size)) else fail Damage.bad_header

  // This stops a small file from asking for a huge bitmap.
  if file_size < size(frame_count, 0) { fail Damage.too_short }
  var bitmap = List.filled(bitmap_size(frame_count), u8(0))
  sections.read(edit bitmap, :bad_bitmap)
  saved = BitSet.of_words(bitmap.load_le64s(word => word))
  if saved.first_from(frame_count) is not none { fail Damage.bad_bitmap }

  expected_size = size(frame_count, saved.count())
  if file_size < expected_size { fail Damage.too_short }
  if file_size > expected_size { fail Damage.too_long }
  Image { frame_count, saved, sections }
}

pub fn Image.next_page(edit self) -> Page {
  var page = zero_page
  @sections.read(edit page, :bad_page)
  page
}

// Returns the checksum of all that has been read.
pub fn Image.checksum(self) -> u32 { @sections.checksum }

unique type SectionReader { input: io.Reader, checksum: u32 = 0 }

fn SectionReader.read(edit self, edit section: [u8], damage: Damage) {
  if @input.fill(section.size + checksum_size) < section.size + checksum_size {
    fail Damage.too_short
  }

  section.copy_from(@input.buffered()[..section.size])
  @checksum = crc.crc32c(@checksum, section)
  if @input.buffered().load_le32(section.size) != @checksum { fail damage }
  @input.skip(section.size + checksum_size)
}

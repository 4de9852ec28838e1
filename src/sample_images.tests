// Images for tests: their bytes, where their sections start, and how earlier releases wrote them.
import crc
import ./image_writer
import ./layout { Layout }
import ./memory { Frame, Page }

pub fn image_bytes(layout: Layout, page_in: fn(Frame) -> Page) -> List<u8> {
  var bytes = List<u8>()
  _ = image_writer.write(layout, frame => page_in(frame), piece => bytes.extend(piece))
  bytes
}

// These offsets are worked by hand from the format, for a laptop of at most 64 frames. The header
// has 16 bytes, a bitmap 8 and a page 4,096, and a 4-byte checksum follows each.
pub const page_stride = 4096 + 4

pub fn bitmap_start(index: Int) -> Int { 16 + 4 + index * (8 + 4) }

// This is for an image with one bitmap. The digest starts where one more page would.
pub fn page_start(index: Int) -> Int { bitmap_start(1) + index * page_stride }

// Earlier releases wrote images with no digest.
pub type Release = earlier | current

// Returns the image that this release would write in place of a current one.
pub fn Release.image(self, current: [u8]) -> List<u8> {
  if self is :current { return current }
  bitmap_size = Int(current.load_le64(8)).ceil_div(64) * 8
  sizes = [16] + List.filled(if current[7] == '4' { 3 } else { 1 }, bitmap_size)
  var bytes = copy current[..current.size - 8], at = 0, section = 0, checksum = u32(0)
  bytes[7] -= 2
  while at < bytes.size {
    size = sizes.get(section) else 4096
    checksum = crc.crc32c(checksum, bytes[at..][..size])
    bytes.store_le32(at + size, checksum)
    at += size + 4
    section += 1
  }

  bytes
}

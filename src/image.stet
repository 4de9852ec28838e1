// What the writer and the reader of a hibernation image share. Its format is in image_format.stet.
import siphash
import ./image_format { digest_with }
import ./memory { FrameCount, PageCount, page_size }

pub const magic_prefix = "HIBSHUF"
pub const magic_size = 8
pub const header_size = 16
pub const checksum_size = 4
pub const digest_size = 8

// The digit after `magic_prefix` says which parts an image has.
pub table Version | digit: u8 | bitmap_count: Int | has_digest: Bool {
  v1              | '1'       | 1                 | false
  v2              | '2'       | 3                 | false
  v3              | '3'       | 1                 | true
  v4              | '4'       | 3                 | true
}

pub fn bitmap_size(frame_count: FrameCount) -> Int { 8 * frame_count.ceil_div(64) }

pub fn size(version: Version, frame_count: FrameCount, page_count: PageCount) -> Int {
  header_size
    + checksum_size
    + version.bitmap_count * (bitmap_size(frame_count) + checksum_size)
    + page_count * (page_size + checksum_size)
    + if version.has_digest { digest_size } else { 0 }
}

pub fn next_digest(digest: u64, section: [u8]) -> u64 {
  claim result == digest_with(digest, section)

  siphash.siphash13([0; 16], digest, section)
}

// Tests the writer and the reader together.
import bitset { BitSet }
import codec
import crc
import io
import sim
import system { FakeDisk }
import tasks
import xxh
import ./image_reader { Damage, Image }
import ./layout { Layout }
import ./memory { Frame, Page, max_frames, zero_page }
import ./off_limits { OffLimits }
import ./sample_images { Release, bitmap_start, image_bytes, page_start, page_stride }

with Fs, Disk, FileInfo, FileControl = FakeDisk.new()

fn sample_page(frame: Frame) -> Page { [u8.wrap(frame + 1); page_size] }

fn encoded(frame_count: FrameCount, saved: [Size]) -> List<u8> {
  image_bytes(Layout { frame_count, saved: BitSet.of(saved) }, sample_page)
}

fn opened(bytes: [u8]) -> Image {
  io.save("image", bytes)
  image_reader.open("image")
}

fn pages_in(bytes: [u8]) -> List<Page> {
  var image = opened(bytes)
  image.layout.saved.list().map(frame => image.page(frame))
}

fn is_accepted(bytes: [u8]) -> Bool {
  _ = pages_in(bytes) catch Damage(_) { return false }
  true
}

// Returns an image with right checksums, whatever its header and one-word bitmaps say.
fn forged(release: Release, frame_count: u64, words: [u64]) -> List<u8> {
  magic = match release {
    :earlier => if words.size == 1 { "HIBSHUF1" } else { "HIBSHUF2" }
    :current => if words.size == 1 { "HIBSHUF3" } else { "HIBSHUF4" }
  }

  header = concat([magic, frame_count.le_bytes()])
  var bytes = List<u8>(), checksum = u32(0), digest = u64(0)
  for section in [header] + words.map(word => concat([word.le_bytes()])) {
    checksum = crc.crc32c(checksum, section)
    digest = siphash.siphash13([0; 16], digest, section)
    bytes.extend(section + checksum.le_bytes())
  }

  if release is :current { bytes.extend(digest.le_bytes()) }
  bytes
}

test "the format, worked by hand" {
  // These came from other implementations of CRC-32C and SipHash.
  release = each(Release.all)
  (magic, checksums, digest) = match release {
    :earlier => ("HIBSHUF1", [0xd99d_fffe, 0x2f0e_181c, 0xcdc2_fe48, 0x64eb_0942], "")
    :current =>
      ("HIBSHUF3", [0x340c_259f, 0x90c7_a0a2, 0x9630_bc61, 0x735a_6748], "27360b47a9802848")
  }

  // The header is at 0, the bitmap at 20 and the pages at 32 and 4,132. A checksum follows each.
  bytes = release.image(encoded(10, [1, 9]))
  expect bytes.starts_with(magic) and bytes[8..16] == [10, 0, 0, 0, 0, 0, 0, 0]
  expect bytes[20..28] == [0b10, 0b10, 0, 0, 0, 0, 0, 0]
  expect bytes[32..4128] == sample_page(1) and bytes[4132..8228] == sample_page(9)
  expect [16, 28, 4128, 8228].map(at => Int(bytes.load_le32(at))) == checksums
  expect codec.hex(bytes[20 + 12 + 2 * 4100..]) == digest
}

test "an image reads back" (frames: List<u8>, unsaved_above: u8) {
  saved = BitSet.of(frames.map(frame => Size(frame))).list()
  frame_count = (saved.last() else 0) + 1 + unsaved_above
  bytes = each(Release.all).image(encoded(frame_count, saved))
  image = opened(bytes)
  expect image.layout.frame_count == frame_count and image.layout.saved.list() == saved
  expect pages_in(bytes) == saved.map(frame => sample_page(frame))
}

test "a flipped bit is found in any byte" {
  good = each(Release.all).image(encoded(10, [4]))
  for at in 0..good.size {
    var bytes = copy good
    bytes[at] ^= u8(1) << (at % 8)
    expected: Damage = if at < "HIBSHUF3".size {
      :not_an_image
    } else if at < bitmap_start(0) {
      :bad_header
    } else if at < page_start(0) {
      :bad_bitmap
    } else if at < page_start(1) {
      :bad_page
    } else {
      :bad_digest
    }

    found: Damage? = {
      _ = pages_in(bytes)
      none
    } catch Damage(damage) {
      damage
    }

    expect found == expected
  }
}

test "pages that changed places are found" {
  good = each(Release.all).image(encoded(10, [1, 9]))
  (first, second, digest) = (page_start(0), page_start(1), page_start(2))
  swapped = concat([good[..first], good[second..digest], good[first..second], good[digest..]])
  expect pages_in(swapped) fails Damage.bad_page
}

test "a page that's left from another save is found" {
  release = each(Release.all)
  first_save =
    release.image(image_bytes(Layout { frame_count: 10, saved: BitSet.of([1, 9]) }, _ => zero_page))
  second_save = release.image(encoded(10, [1, 9]))
  torn = concat([second_save[..page_start(1)], first_save[page_start(1)..]])
  expect pages_in(torn) fails Damage.bad_page
}

test "a copy that stops part way over another release's image is refused" {
  at = each("HIBSHUF3".size, bitmap_start(0), page_start(0), page_start(1), page_start(2))
  current = encoded(10, [1, 9])
  earlier = Release.earlier.image(current)
  expect not is_accepted(concat([current[..at], earlier[at..]]))
  expect not is_accepted(concat([earlier[..at], current[at..]]))
}

test "the digest of an image with no pages is checked as it's opened" {
  var bytes = encoded(10, [])
  bytes[each(page_start(0)..page_start(0) + 8)] ^= 1
  expect opened(bytes) fails Damage.bad_digest
}

test "asking for a page out of turn panics, and never gives another frame's" {
  frame = each(0, 9)
  sim.allow_panics(1)
  expect tasks.isolated(() => {
    var image = opened(encoded(10, [1, 9]))
    _ = image.page(frame)
  }) fails tasks.StopReport { reason: :panic, .. }
}

test "a wrong size is found before any page is read" {
  good = each(Release.all).image(encoded(10, [1, 9]))
  cut = each(
    "HIBSHUF3".size,
    bitmap_start(0) - 1,
    bitmap_start(0),
    page_start(0) - 1,
    page_start(0),
    page_start(1),
    page_start(2) - 1,
    good.size - 8,  // A new image loses just its digest.
    good.size - 1,
  )
  expect opened(good[..cut]) fails Damage.too_short
  expect opened(good + List.filled(each(1, 8), u8(0))) fails Damage.too_long
  expect opened([]) fails Damage.not_an_image
}

test "impossible numbers are refused even with right checksums" {
  release = each(Release.all)
  expect is_accepted(forged(release, 10, [0]))
  expect opened(forged(release, each(0, max_frames + 1, u64.max_value()), [
    0,
  ])) fails Damage.bad_header
  expect opened(forged(release, max_frames, [0])) fails Damage.too_short
  expect opened(forged(release, 10, [1 << 10])) fails Damage.bad_bitmap
}

fn encoded_with_off_limits() -> List<u8> {
  off_limits = OffLimits { reserved: BitSet.of([0, 9]), holes: BitSet.of([2, 3]) }
  image_bytes(Layout { frame_count: 10, saved: BitSet.of([1]), off_limits }, sample_page)
}

test "the format with three bitmaps, worked by hand" {
  // These came from other implementations of CRC-32C and SipHash.
  release = each(Release.all)
  (magic, checksums, digest) = match release {
    :earlier => ("HIBSHUF2", [0xc032_f3d7, 0x1f25_256d, 0xe2b2_8747, 0x57d9_a02d, 0x758d_f0ad], "")
    :current => (
      "HIBSHUF4",
      [0xf36c_eb85, 0xda93_9a5e, 0x0608_3e09, 0x8ea3_2c3e, 0x9974_d9d6],
      "c99ced011a97cc44",
    )
  }

  // The header is at 0, the bitmaps at 20, 32 and 44, and the page at 56. A checksum follows each.
  bytes = release.image(encoded_with_off_limits())
  expect bytes.starts_with(magic) and bytes[8..16] == [10, 0, 0, 0, 0, 0, 0, 0]
  expect [20, 32, 44].map(at => bytes.load_le64(at)) == [0b10, 0b10_0000_0001, 0b1100]
  expect bytes[56..4152] == sample_page(1)
  expect [16, 28, 40, 52, 4152].map(at => Int(bytes.load_le32(at))) == checksums
  expect codec.hex(bytes[20 + 3 * 12 + 4100..]) == digest

  off_limits = opened(bytes).layout.off_limits else panic("the image should have three bitmaps")
  expect off_limits.reserved.list() == [0, 9] and off_limits.holes.list() == [2, 3]
  expect pages_in(bytes) == [sample_page(1)]
}

test "damage to any of three bitmaps is found before a page is read" {
  at = each(bitmap_start(0)..bitmap_start(3))
  var bytes = each(Release.all).image(encoded_with_off_limits())
  expect opened(bytes[..at]) fails Damage.too_short
  expect opened(bytes + [0]) fails Damage.too_long
  bytes[at] ^= u8(1) << (at % 8)
  expect opened(bytes) fails Damage.bad_bitmap
}

test "a frame in two bitmaps, or past the last, is refused even with right checksums" {
  release = each(Release.all)
  expect opened(forged(release, 10, each([4, 4, 0], [4, 0, 4], [0, 4, 4]))) fails Damage.overlap
  expect opened(forged(release, 10, each([0, 1 << 10, 0], [0, 0, 1 << 10]))) fails Damage.bad_bitmap
  expect opened(forged(release, max_frames, [0, 0, 1])) fails Damage.too_short
}

type Check = crc32c | crc32 | crc64 | xxh64 | siphash

fn Check.of(self, record: [u8]) -> List<u8> {
  match self {
    :crc32c => concat([crc.crc32c(0, record).le_bytes()])
    :crc32 => concat([crc.crc32(0, record).le_bytes()])
    :crc64 => concat([crc.crc64(0, record).le_bytes()])
    :xxh64 => concat([xxh.xxh64(record).le_bytes()])
    :siphash => concat([siphash.siphash13([0; 16], 0, record).le_bytes()])
  }
}

// Pages that differ only in a record, which ends with its own check.
data Records { start: u8, size: Int where 1 <= it <= 3800 }

fn Records.image(self, check: Check, fillers: [u8; 3]) -> List<u8> {
  image_bytes(Layout { frame_count: 10, saved: BitSet.of([0, 1, 2]) }, frame => {
    record = List.filled(@size, fillers[frame])
    checked = record + check.of(record)
    var page = zero_page
    page[@start..][..checked.size].copy_from(checked)
    page
  })
}

test "whatever its pages hold, a mix of two images is refused" (
  records: Records,
  fillers: [[u8; 3]; 2],
  tear: u16,
) {
  for check in Check.all {
    first_save = records.image(check, fillers[0])
    second_save = records.image(check, fillers[1])
    for at in Int(tear) % page_stride..first_save.size by page_stride {
      torn = concat([second_save[..at], first_save[at..]])
      expect is_accepted(torn) == (torn == first_save or torn == second_save)
    }
  }
}

test "whatever its pages hold, an image is refused if one is out of place" (
  records: Records,
  fillers: [u8; 3],
  sources: [u8; 3],
  moves_checksums: Bool,
) {
  moved = if moves_checksums { page_stride } else { 4096 }
  for check in Check.all {
    good = records.image(check, fillers)
    var shuffled = copy good
    for place, source in sources {
      shuffled[page_start(place)..][..moved].copy_from(good[page_start(source % 3)..][..moved])
    }

    expect is_accepted(shuffled) == (shuffled == good)
  }
}

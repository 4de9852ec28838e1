// Laptops for tests, described one frame at a time, and images as earlier releases wrote them.
import bitset { BitSet }
import crc
import ./off_limits { OffLimits }
import ./plan { Laptop }

pub table Role | is_saved: Bool | is_loader: Bool {
  safe         | false          | false
  home         | true           | false
  loader       | false          | true
  blocked      | true           | true
  reserved     | false          | false
  hole         | false          | false
}

// Generating whole runs gives laptops that cross a bitmap's words and the list's pages.
pub data Run { role: Role, length: u8 }

pub fn roles_of(first: Role, runs: [Run]) -> List<Role> {
  var roles: List<Role> = [first]
  for run in runs { roles.grow_by(run.length, run.role) }
  roles
}

pub fn laptop_of(roles: [Role]) -> Laptop {
  var saved = BitSet(), loader = BitSet(), reserved = BitSet(), holes = BitSet()
  for frame, role in roles {
    if role.is_saved { saved.add(frame) }
    if role.is_loader { loader.add(frame) }
    if role is :reserved { reserved.add(frame) }
    if role is :hole { holes.add(frame) }
  }

  Laptop { frame_count: roles.size, saved, loader, off_limits: OffLimits { reserved, holes } }
}

// Earlier releases wrote images with no digest.
pub type Release = earlier | current

// Returns the image that this release would write in place of a current one.
pub fn Release.image(self, current: [u8]) -> List<u8> {
  if self is :current { return current }
  bitmap_size = Int(current.load_le64(8)).ceil_div(64) * 8
  sizes = [16] + List.filled(if current[7] == '4' { 3 } else { 1 }, bitmap_size)
  var bytes = copy current[..current.size - 8], at = 0, section = 0, checksum = u32(0)
  bytes[7] -= 2
  while at < bytes.size {
    size = sizes.get(section) else 4096
    checksum = crc.crc32c(checksum, bytes[at..][..size])
    bytes.store_le32(at + size, checksum)
    at += size + 4
    section += 1
  }

  bytes
}

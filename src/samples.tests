// Laptops for tests, described one frame at a time.
import bitset { BitSet }
import ./off_limits { OffLimits }
import ./plan { Laptop }

pub table Role | is_saved: Bool | is_loader: Bool {
  safe         | false          | false
  home         | true           | false
  loader       | false          | true
  blocked      | true           | true
  reserved     | false          | false
  hole         | false          | false
}

// Generating whole runs gives laptops that cross a bitmap's words and the list's pages.
pub data Run { role: Role, length: u8 }

pub fn roles_of(first: Role, runs: [Run]) -> List<Role> {
  var roles: List<Role> = [first]
  for run in runs { roles.grow_by(run.length, run.role) }
  roles
}

pub fn laptop_of(roles: [Role]) -> Laptop {
  var saved = BitSet(), loader = BitSet(), reserved = BitSet(), holes = BitSet()
  for frame, role in roles {
    if role.is_saved { saved.add(frame) }
    if role.is_loader { loader.add(frame) }
    if role is :reserved { reserved.add(frame) }
    if role is :hole { holes.add(frame) }
  }

  Laptop { frame_count: roles.size, saved, loader, off_limits: OffLimits { reserved, holes } }
}

// The frames that restoration must keep clear of: those that the firmware reserves, and holes,
// which have no memory at all.
import bitset { BitSet }

pub data OffLimits { reserved: BitSet = BitSet(), holes: BitSet = BitSet() }
  where not reserved.has_any(holes)

pub fn OffLimits.has(self, frame: Int) -> Bool { @reserved.has(frame) or @holes.has(frame) }

pub fn OffLimits.is_below(self, end: Int) -> Bool {
  @reserved.first_from(end) is none and @holes.first_from(end) is none
}

pub fn OffLimits.has_any(self, frames: BitSet) -> Bool {
  @reserved.has_any(frames) or @holes.has_any(frames)
}

// Returns those of the frames that are off limits.
pub fn OffLimits.among(self, frames: BitSet) -> BitSet {
  claim every frame: Int { result.has(frame) == (@has(frame) and frames.has(frame)) }

  var found = copy @reserved
  found.add_all(@holes)
  found.retain_all(frames)
  found
}

// Reserves more frames. A hole stays a hole.
pub fn OffLimits.with_reserved(self, more: BitSet) -> OffLimits {
  var reserved = copy more
  reserved.remove_all(@holes)
  reserved.add_all(@reserved)
  OffLimits { reserved, holes: @holes }
}

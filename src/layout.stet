// What an image says about a laptop's frames, before it gives their pages.
import bitset { BitSet }
import ./bitmaps { is_below }
import ./memory { FrameCount }
import ./off_limits { OffLimits }

// `off_limits` is none if the image has one bitmap. Otherwise it has the other two, even if empty.
pub data Layout { frame_count: FrameCount, saved: BitSet, off_limits: OffLimits? = none }

pub spec fn Layout.is_reserved(self, frame: Int) -> Bool {
  @off_limits is some(off_limits) and off_limits.reserved.has(frame)
}

pub spec fn Layout.is_hole(self, frame: Int) -> Bool {
  @off_limits is some(off_limits) and off_limits.holes.has(frame)
}

// True if no bitmap goes past the last frame, and no frame is in two of them.
pub spec fn Layout.is_sound(self) -> Bool {
  is_below(@saved, @frame_count) and every frame: Int {
    if @is_reserved(frame) or @is_hole(frame) {
      frame < @frame_count and not @saved.has(frame) and @is_reserved(frame) != @is_hole(frame)
    }
  }
}

// Checks what the loader and the firmware occupy on waking against an image, before it's planned.
import ./layout { Layout }
import ./memory { Frame, Memory, is_filled }
import ./off_limits { OffLimits }
import ./plan { Laptop }
import ./ranges { FrameRange, RangeList, bitmap_of }

// The frames of --loader and of --reserved.
pub data Waking { loader: List<FrameRange>, reserved: List<FrameRange> }

pub fn Waking.new(loader: RangeList, reserved: RangeList?) -> Waking {
  Waking { loader: loader.ranges, reserved: reserved?.ranges else [] }
}

// True if the laptop has the image's saved frames and holes, just these ranges as its loader's,
// and as reserved, the image's frames and all of these that aren't holes.
pub spec fn Waking.gives(self, laptop: Laptop, layout: Layout) -> Bool {
  laptop.frame_count == layout.frame_count
    and identical(laptop.saved, layout.saved)
    and every frame: Int {
      laptop.loader.has(frame) == covers(@loader, frame)
        and laptop.off_limits.reserved.has(frame)
          == (layout.is_reserved(frame) or (covers(@reserved, frame) and not layout.is_hole(frame)))
        and laptop.off_limits.holes.has(frame) == layout.is_hole(frame)
    }
}

// True if memory has 0xff in the image's holes, and 0xee in each other frame that's reserved.
pub spec fn Waking.is_shown_in(self, memory: Memory, layout: Layout) -> Bool {
  every frame: Frame {
    if layout.is_hole(frame) {
      is_filled(memory.at(frame), 0xff)
    } else if layout.is_reserved(frame) or covers(@reserved, frame) {
      is_filled(memory.at(frame), 0xee)
    }
  }
}

// True if memory has zeros in each frame that isn't saved, reserved or a hole.
pub spec fn Waking.is_cleared_in(self, memory: Memory, layout: Layout) -> Bool {
  every frame in 0..layout.frame_count {
    layout.saved.has(frame)
      or layout.is_hole(frame)
      or layout.is_reserved(frame)
      or covers(@reserved, frame)
      or is_filled(memory.at(frame), 0)
  }
}

pub spec fn Waking.is_misplaced(self, layout: Layout) -> Bool {
  goes_outside(@loader, layout)
    or goes_outside(@reserved, layout)
    or any frame: Int { @is_loader_off_limits(layout, frame) }
}

spec fn Waking.is_loader_off_limits(self, layout: Layout, frame: Int) -> Bool {
  covers(@loader, frame)
    and (layout.is_hole(frame) or layout.is_reserved(frame) or covers(@reserved, frame))
}

spec fn Waking.is_lowest_off_limits(self, layout: Layout, frame: Int) -> Bool {
  @is_loader_off_limits(layout, frame)
    and every lower in 0..frame { not @is_loader_off_limits(layout, lower) }
}

pub spec fn Waking.takes_a_home(self, layout: Layout) -> Bool {
  any frame: Int { layout.saved.has(frame) and covers(@reserved, frame) }
}

spec fn covers(ranges: [FrameRange], frame: Int) -> Bool {
  any range in ranges { range.has(frame) }
}

spec fn goes_outside(ranges: [FrameRange], layout: Layout) -> Bool {
  any range in ranges { range.last >= layout.frame_count }
}

pub type Misplaced =
  | loader_outside(last_frame: Int)
  | reserved_outside(last_frame: Int)
  | loader_in_reserved(frame: Int)
  | loader_in_hole(frame: Int)

pub Misplaced is Shown {
  fn text(self) -> LogLine {
    match self {
      :loader_outside(last) => "--loader goes past the laptop's last frame, which is {last}"
      :reserved_outside(last) => "--reserved goes past the laptop's last frame, which is {last}"
      :loader_in_reserved(frame) => "the loader can't be in frame {frame}, which is reserved"
      :loader_in_hole(frame) => "the loader can't be in frame {frame}, which is a hole"
    }
  }
}

// The homes of saved pages that the firmware has reserved, lowest first.
pub data TakenHomes { homes: List<Frame> } where homes.size > 0

pub fn Waking.laptop(self, layout: Layout) -> Laptop {
  proved require layout.is_sound()
  claim if succeeds { @gives(result, layout) }

  // The first refusal that applies is given.
  claim (fails Misplaced(_)) == @is_misplaced(layout)
  claim (fails Misplaced(:loader_outside(_))) == goes_outside(@loader, layout)
  claim (fails Misplaced(:reserved_outside(_)))
    == (goes_outside(@reserved, layout) and not goes_outside(@loader, layout))
  claim (fails TakenHomes(_)) == (@takes_a_home(layout) and not @is_misplaced(layout))

  // It names the loader's lowest frame that's off limits, or all the taken homes in order.
  claim if fails Misplaced(:loader_in_hole(frame)) {
    @is_lowest_off_limits(layout, frame) and layout.is_hole(frame)
  }

  claim if fails Misplaced(:loader_in_reserved(frame)) {
    @is_lowest_off_limits(layout, frame) and not layout.is_hole(frame)
  }

  claim if fails TakenHomes(refusal) {
    refusal.homes.is_sorted() and every frame: Frame {
      refusal.homes.has(frame) == (layout.saved.has(frame) and covers(@reserved, frame))
    }
  }

  // This comes before the bitmaps are made, since a range that's far outside would need a huge one.
  last = layout.frame_count - 1
  if @loader.any(range => range.last > last) { fail Misplaced.loader_outside(last) }
  if @reserved.any(range => range.last > last) { fail Misplaced.reserved_outside(last) }

  loader = bitmap_of(@loader)
  off_limits = (layout.off_limits else OffLimits {}).with_reserved(bitmap_of(@reserved))
  if off_limits.among(loader).first_from(0) is some(frame) {
    if off_limits.holes.has(frame) { fail Misplaced.loader_in_hole(frame) }
    fail Misplaced.loader_in_reserved(frame)
  }

  taken = off_limits.among(layout.saved).list()
  if not taken.is_empty() { fail TakenHomes { homes: taken.map(home => Frame(home)) } }
  Laptop { frame_count: layout.frame_count, saved: layout.saved, loader, off_limits }
}

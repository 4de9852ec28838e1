// What an image says about a laptop's frames, before it gives their pages.
import bitset { BitSet }
import ./memory { FrameCount }

pub data Layout { frame_count: FrameCount, saved: BitSet }

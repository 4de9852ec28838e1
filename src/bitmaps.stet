// Counts the frames in a bitmap. Proofs don't know what `BitSet.count` gives.
import bitset { BitSet }
import ./memory { FrameCount, PageCount }

pub spec fn is_below(bitmap: BitSet, end: Int) -> Bool {
  every frame: Int {
    if bitmap.has(frame) { frame < end }
  }
}

pub spec fn count_below(bitmap: BitSet, end: Size) -> Int {
  range_list(0, end).count(frame => bitmap.has(frame))
}

pub fn count(bitmap: BitSet, frame_count: FrameCount) -> PageCount {
  proved require is_below(bitmap, frame_count)
  claim result == count_below(bitmap, frame_count)
  claim never panics

  words = bitmap.key()
  var total = 0
  for index, word in words {
    invariant total == count_below(bitmap, 64 * index)

    proof word_is_counted(bitmap, index)
    total += word.count_ones()
  }

  proof count_grows(bitmap, min(64 * words.size, frame_count), max(64 * words.size, frame_count))
  total
}

proof fn word_is_counted(bitmap: BitSet, index: Size) {
  require index < bitmap.key().size
  claim count_below(bitmap, 64 * index + 64)
    == count_below(bitmap, 64 * index) + bitmap.key()[index].count_ones()

  word = bitmap.key()[index]
  prove every bit in 0..64 { bitmap.has(64 * index + bit) == has_bit(word, bit) }
  prove every bits in 0..65 {
    count_below(bitmap, 64 * index + bits)
      == count_below(bitmap, 64 * index) + count_ones(word, bits)
  }
}

pub proof fn count_grows(bitmap: BitSet, start: Size, end: Size) {
  require start <= end
  claim count_below(bitmap, start) <= count_below(bitmap, end)
  claim if every frame in start..end { not bitmap.has(frame) } {
    count_below(bitmap, start) == count_below(bitmap, end)
  }

  if start < end { count_grows(bitmap, start, end - 1) }
}

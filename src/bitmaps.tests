test "matches the library's count" (frames: List<u8>) {
  bitmap = BitSet.of(frames.map(frame => Size(frame)))
  expect count(bitmap, 256) == bitmap.count()
}

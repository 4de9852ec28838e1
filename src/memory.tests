import bitset { BitSet }

test "a write changes just its own frame" {
  var memory = Memory(3)
  memory.write(1, [7; page_size])
  expect memory.page(1) == [7; page_size]
  expect memory.page(0) == zero_page and memory.page(2) == zero_page
}

test "a copy keeps its bytes when its source changes" {
  var memory = Memory(3)
  memory.write(0, [7; page_size])
  memory.copy_page(0, 1)
  memory.copy_page(2, 0)
  expect memory.page(0) == zero_page and memory.page(1) == [7; page_size]
}

test "a reserved frame and a hole have their own bytes, and a stray write to either would show" {
  var memory = Memory(3, OffLimits { reserved: BitSet.of([0]), holes: BitSet.of([1]) })
  (frame, byte) = each((0, u8(0xee)), (1, u8(0xff)))
  expect memory.page(frame) == [byte; page_size] and memory.page(2) == zero_page
  memory.copy_page(frame, 2)
  memory.write(frame, zero_page)
  expect memory.page(frame) == zero_page and memory.page(2) == [byte; page_size]
}

test "clearing zeros just its own frame, and would show in a reserved frame or a hole" {
  var memory = Memory(5, OffLimits { reserved: BitSet.of([0]), holes: BitSet.of([1]) })
  for frame in [2, 3] { memory.write(frame, [7; page_size]) }
  cleared = each(0..5)
  memory.clear(cleared)
  for frame, byte in [u8(0xee), 0xff, 7, 7, 0] {
    expect memory.page(frame) == if frame == cleared { zero_page } else { [byte; page_size] }
  }
}

test "words are little-endian, and padded with zeros" {
  page = page_of_words([1, 0x0302])
  expect page[..11] == [1, 0, 0, 0, 0, 0, 0, 0, 2, 3, 0]
  expect word_at(page, 1) == 0x0302 and word_at(page, 511) == 0
}

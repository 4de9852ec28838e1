import ./memory { max_frames, zero_page }

const frames_per_gib = 1 << 18

expect table_count(1) == 3 and table_count(frames_per_gib) == 3
expect table_count(frames_per_gib + 1) == 4
expect table_count(512 * frames_per_gib) == 514 and table_count(512 * frames_per_gib + 1) == 516
expect address_of(max_frames - 1) == 0xffff_ffff_ffff_f000

fn mapped_memory(frame_count: FrameCount, tables: [Frame]) -> Memory {
  var memory = Memory(frame_count)
  write_tables(edit memory, tables)
  memory
}

test "the tables are in x86-64's format, worked by hand" {
  memory = mapped_memory(600, [9, 4, 7])
  expect memory.page(9) == page_of_words(List.filled(256, u64(0)) + [0x4003])
  expect memory.page(4) == page_of_words([0x7003])
  expect memory.page(7) == page_of_words([0x83, 0x20_0083])
}

test "every frame is mapped, and nothing beside them" {
  frame_count = each(4, 511, 512, 513, frames_per_gib, frames_per_gib + 1)
  tables = List.filled_by(table_count(frame_count), index => Frame(frame_count - 1 - index))
  memory = mapped_memory(frame_count, tables)
  for frame in 0..frame_count {
    expect translate(memory, tables[0], address_of(frame)) == frame
  }

  for address in [u64(0), base_address - 1, address_of(frame_count)] {
    expect translate(memory, tables[0], address) is none
  }
}

test "memory past 512 GiB goes through a second pointer table" {
  frame_count = 512 * frames_per_gib + 1
  tables = List.filled_by(516, index => Frame(index))
  expect entry(tables, frame_count, 0, 257) == 0x2003
  expect entry(tables, frame_count, 2, 0) == 515 * 0x1000 + 3
  expect entry(tables, frame_count, 515, 0) == 0x80_0000_0083
}

test "overwriting any table causes a page fault" {
  var memory = mapped_memory(600, [9, 4, 7])
  memory.write(each(9, 4, 7), each(zero_page, [0xff; page_size]))
  expect translate(memory, 9, address_of(20)) is none
}

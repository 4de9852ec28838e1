// The temporary page tables, in x86-64's four-level format, and the hardware's walk through them.
//
// They map all of memory from `base_address` on, in 2 MiB pages, so the lowest level isn't needed.
// A list of table frames has the root (PML4) first, then a pointer table (PDPT) for each 512 GiB,
// and then a directory (PD) for each GiB.
import ./memory { Frame, FrameCount, Memory, page_of_words, page_size, word_at }

const base_address: u64 = 0xffff_8000_0000_0000
const first_root_slot = 256  // The root's entry for `base_address`.
const entries_per_table = 512
const frames_per_huge_page = 512

const present: u64 = 1 << 0
const writable: u64 = 1 << 1
const huge: u64 = 1 << 7
const address_bits: u64 = 0x000f_ffff_ffff_f000

// Returns the virtual address at which the tables map a frame.
pub fn address_of(frame: Frame) -> u64 { base_address + u64(frame * page_size) }

pub fn table_count(frame_count: FrameCount) -> Int {
  1 + pointer_table_count(frame_count) + directory_count(frame_count)
}

fn pointer_table_count(frame_count: FrameCount) -> Int {
  directory_count(frame_count).ceil_div(entries_per_table)
}

fn directory_count(frame_count: FrameCount) -> Int {
  frame_count.ceil_div(entries_per_table * frames_per_huge_page)
}

// Builds the tables in the given frames.
pub fn write_tables(edit memory: Memory, tables: [Frame]) {
  require tables.size == table_count(memory.frame_count())

  frame_count = memory.frame_count()
  for index, frame in tables {
    entries = List.filled_by(entries_per_table, slot => entry(tables, frame_count, index, slot))
    memory.write(frame, page_of_words(entries))
  }
}

// Returns what belongs in one slot of `tables[index]`, which is 0 if the slot maps nothing.
fn entry(tables: [Frame], frame_count: FrameCount, index: Int, slot: Int) -> u64 {
  first_directory = 1 + pointer_table_count(frame_count)
  if index == 0 {
    child = 1 + slot - first_root_slot
    if 1 <= child < first_directory { table_entry(tables[child]) } else { 0 }
  } else if index < first_directory {
    child = first_directory + (index - 1) * entries_per_table + slot
    if child < tables.size { table_entry(tables[child]) } else { 0 }
  } else {
    first_frame = ((index - first_directory) * entries_per_table + slot) * frames_per_huge_page
    if first_frame < frame_count { huge_page_entry(first_frame) } else { 0 }
  }
}

fn table_entry(frame: Frame) -> u64 { u64(frame * page_size) | present | writable }
fn huge_page_entry(first_frame: Frame) -> u64 { table_entry(first_frame) | huge }

// Finds the frame behind a virtual address, or returns none for a page fault. It has no cache, and
// reads the tables from memory each time, so any damage to them shows at once.
pub fn translate(memory: Memory, root: Frame, address: u64) -> Frame? {
  root_entry = try read_entry(memory, root, slot_of(address, 39))
  pointer_entry = try read_entry(memory, target_of(root_entry), slot_of(address, 30))
  directory_entry = try read_entry(memory, target_of(pointer_entry), slot_of(address, 21))
  frame = target_of(directory_entry) + slot_of(address, 12)
  if has_flags(directory_entry, huge) and frame < memory.frame_count() { frame } else { none }
}

fn read_entry(memory: Memory, table: Size, slot: Int) -> u64? {
  if table >= memory.frame_count() { return none }
  word = word_at(memory.page(table), slot)
  if has_flags(word, present | writable) { word } else { none }
}

fn slot_of(address: u64, lowest_bit: Int) -> Int {
  Int((address >> lowest_bit) % entries_per_table)
}

fn target_of(word: u64) -> Size { Size((word & address_bits) / page_size) }
fn has_flags(word: u64, flags: u64) -> Bool { word & flags == flags }

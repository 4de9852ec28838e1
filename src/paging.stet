// The temporary page tables, in x86-64's four-level format, and the hardware's walk through them.
//
// They map all of memory from `base_address` on, in 2 MiB pages, so the lowest level isn't needed.
// A list of table frames has the root (PML4) first, then a pointer table (PDPT) for each 512 GiB,
// and then a directory (PD) for each GiB.
import ./memory { Frame, FrameCount, Memory, Page, are_distinct, page_of_words, page_size, word_at }

part proofs/paging

const base_address: u64 = 0xffff_8000_0000_0000
const first_root_slot = 256  // The root's entry for `base_address`.
const entries_per_table = 512
const frames_per_huge_page = 512

const present: u64 = 1 << 0
const writable: u64 = 1 << 1
const huge: u64 = 1 << 7
const address_bits: u64 = 0x000f_ffff_ffff_f000

// Returns the virtual address at which the tables map a frame.
pub fn address_of(frame: Frame) -> u64 { base_address + u64(frame * page_size) }

// A root, a pointer table for each 512 GiB and a directory for each GiB. This shares nothing with
// `table_count`, so that a slip there can't change which images are said to fit.
pub spec fn tables_needed(frame_count: Int) -> Int {
  bytes = frame_count * 4096
  1 + bytes.ceil_div(512 << 30) + bytes.ceil_div(1 << 30)
}

pub fn table_count(frame_count: FrameCount) -> Int {
  claim result == tables_needed(frame_count)

  1 + pointer_table_count(frame_count) + directory_count(frame_count)
}

fn pointer_table_count(frame_count: FrameCount) -> Int {
  directory_count(frame_count).ceil_div(entries_per_table)
}

fn directory_count(frame_count: FrameCount) -> Int {
  frame_count.ceil_div(entries_per_table * frames_per_huge_page)
}

// True if memory has complete tables in these frames.
pub spec fn has_tables(memory: Memory, tables: [Frame]) -> Bool {
  tables.size == table_count(memory.frame_count()) and every index, frame in tables {
    frame < memory.frame_count() and is_table(memory.at(frame), tables, memory.frame_count(), index)
  }
}

spec fn is_table(page: Page, tables: [Frame], frame_count: FrameCount, index: Int) -> Bool {
  opaque
  every slot in 0..entries_per_table {
    word_at(page, slot) == entry(tables, frame_count, index, slot)
  }
}

// Builds the tables in the given frames.
pub fn write_tables(edit memory: Memory, tables: [Frame]) {
  require tables.size == table_count(memory.frame_count())
  claim if are_distinct(tables) { has_tables(memory, tables) }
  claim memory.frame_count() == (old memory).frame_count()
  claim every frame: Frame {
    tables.has(frame) or memory.at(frame) == (old memory).at(frame)
  }

  frame_count = memory.frame_count()
  for index, frame in tables { memory.write(frame, table_page(tables, frame_count, index)) }
}

fn table_page(tables: [Frame], frame_count: FrameCount, index: Size) -> Page {
  require index < tables.size, tables.size == table_count(frame_count)
  claim is_table(result, tables, frame_count, index)

  page_of_words(List.filled_by(entries_per_table, slot => entry(tables, frame_count, index, slot)))
}

// Returns what belongs in one slot of `tables[index]`, which is 0 if the slot maps nothing.
fn entry(tables: [Frame], frame_count: FrameCount, index: Int, slot: Int) -> u64 {
  require tables.size == table_count(frame_count)
  require 0 <= index < tables.size, 0 <= slot < entries_per_table
  claim never panics

  first_directory = 1 + pointer_table_count(frame_count)
  if index == 0 {
    child = 1 + slot - first_root_slot
    if 1 <= child < first_directory { table_entry(tables[child]) } else { 0 }
  } else if index < first_directory {
    child = first_directory + (index - 1) * entries_per_table + slot
    if child < tables.size { table_entry(tables[child]) } else { 0 }
  } else {
    first_frame = ((index - first_directory) * entries_per_table + slot) * frames_per_huge_page
    if first_frame < frame_count { huge_page_entry(first_frame) } else { 0 }
  }
}

fn table_entry(frame: Frame) -> u64 { u64(frame * page_size) | present | writable }
fn huge_page_entry(first_frame: Frame) -> u64 { table_entry(first_frame) | huge }

// Finds the frame behind a virtual address, or returns none for a page fault. It has no cache, and
// reads the tables from memory each time, so any damage to them shows at once.
pub fn translate(memory: Memory, root: Frame, address: u64) -> Frame? {
  claim never panics

  root_entry = try read_entry(memory, root, slot_of(address, 39))
  pointer_entry = try read_entry(memory, target_of(root_entry), slot_of(address, 30))
  directory_entry = try read_entry(memory, target_of(pointer_entry), slot_of(address, 21))
  frame = target_of(directory_entry) + slot_of(address, 12)
  if has_flags(directory_entry, huge) and frame < memory.frame_count() { frame } else { none }
}

inline fn read_entry(memory: Memory, table: Size, slot: Int) -> u64? {
  if table >= memory.frame_count() { return none }
  word = word_at(memory.page(table), slot)
  if has_flags(word, present | writable) { word } else { none }
}

inline fn slot_of(address: u64, lowest_bit: Int) -> Int {
  Int((address >> lowest_bit) % entries_per_table)
}

fn target_of(word: u64) -> Size { Size((word & address_bits) / page_size) }
fn has_flags(word: u64, flags: u64) -> Bool { word & flags == flags }

// The tables lead from every frame's address to that frame, in a laptop of any size.
pub proof fn tables_map(memory: Memory, tables: [Frame], frame: Frame) {
  require has_tables(memory, tables), frame < memory.frame_count()
  claim translate(memory, tables[0], address_of(frame)) == frame

  frame_count = memory.frame_count()
  address = address_of(frame)
  huge_page = frame / 512
  gib = huge_page / 512
  pointer_table = 1 + gib / 512
  directory = 1 + pointer_table_count(frame_count) + gib

  // The address splits into a slot for each level, and the frame's place in its huge page.
  prove slot_of(address, 39) == first_root_slot + gib / 512
  prove slot_of(address, 30) == gib % 512
  prove slot_of(address, 21) == huge_page % 512
  prove slot_of(address, 12) == frame % 512

  // The entry in each of those slots leads to the next level.
  prove pointer_table <= pointer_table_count(frame_count)
  entry_reads_back(tables[pointer_table])
  entry_reads_back(tables[directory])
  entry_reads_back(huge_page * 512)
  prove is_table(memory.at(tables[directory]), tables, frame_count, directory)

  // These are the three entries that the walk reads, from the root down.
  prove word_at(memory.at(tables[0]), slot_of(address, 39)) == table_entry(tables[pointer_table])
  prove word_at(memory.at(tables[pointer_table]), slot_of(address, 30))
    == table_entry(tables[directory])
  prove word_at(memory.at(tables[directory]), slot_of(address, 21))
    == huge_page_entry(huge_page * 512)
}

proof fn entry_reads_back(frame: Frame) {
  claim target_of(table_entry(frame)) == frame
    and target_of(huge_page_entry(frame)) == frame by bits
  claim has_flags(table_entry(frame), present | writable) by bits
  claim has_flags(huge_page_entry(frame), present | writable)
    and has_flags(huge_page_entry(frame), huge) by bits
}

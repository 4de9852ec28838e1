part of paging

// Whoever builds the tables, mapping every frame takes as many of each level as `tables_needed`
// counts. The two lists have the tables that the walks from the root go through.
pub proof fn no_fewer_tables_will_do(
  memory: Memory,
  root: Frame,
  pointer_tables: [Int],
  directories: [Int],
) {
  require every frame in 0..memory.frame_count() {
    translate(memory, root, address_of(frame)) == frame
      and pointer_tables.has(pointer_table_of(memory, root, frame))
      and directories.has(directory_of(memory, root, frame))
  }

  claim 1 + pointer_tables.size + directories.size >= tables_needed(memory.frame_count())

  // A table's first entry leads to just one frame, so two spans of memory can't share it.
  gibs = range_list(0, directory_count(memory.frame_count()))
  prove every gib in gibs {
    first_target(memory, directory_of(memory, root, gib << 18)) == gib << 18
  } by {
    first_entries_lead_to(memory, root, gib << 18)
  }

  walked_directories = gibs.map(gib => directory_of(memory, root, gib << 18))
  prove every gib, table in walked_directories { first_target(memory, table) == gib << 18 }
  pigeonhole(walked_directories, table => table, directories)

  spans = range_list(0, pointer_table_count(memory.frame_count()))
  prove every span in spans {
    first_target(memory, first_target(memory, pointer_table_of(memory, root, span << 27)))
      == span << 27
  } by {
    first_entries_lead_to(memory, root, span << 27)
  }

  walked_pointer_tables = spans.map(span => pointer_table_of(memory, root, span << 27))
  prove every span, table in walked_pointer_tables {
    first_target(memory, first_target(memory, table)) == span << 27
  }

  pigeonhole(walked_pointer_tables, table => table, pointer_tables)
}

// The first frame of a GiB is behind its directory's first entry, and so on for each 512 GiB.
proof fn first_entries_lead_to(memory: Memory, root: Frame, frame: Frame) {
  require translate(memory, root, address_of(frame)) == frame, frame % (1 << 18) == 0
  claim first_target(memory, directory_of(memory, root, frame)) == frame
  claim if frame % (1 << 27) == 0 {
    first_target(memory, pointer_table_of(memory, root, frame)) == directory_of(memory, root, frame)
  }

  prove slot_of(address_of(frame), 12) == 0
  prove slot_of(address_of(frame), 21) == 0
}

spec fn first_target(memory: Memory, table: Int) -> Int { target_of(word_at(memory.at(table), 0)) }

spec fn pointer_table_of(memory: Memory, root: Frame, frame: Frame) -> Int {
  target_of(word_at(memory.at(root), slot_of(address_of(frame), 39)))
}

spec fn directory_of(memory: Memory, root: Frame, frame: Frame) -> Int {
  pointer_table = memory.at(pointer_table_of(memory, root, frame))
  target_of(word_at(pointer_table, slot_of(address_of(frame), 30)))
}

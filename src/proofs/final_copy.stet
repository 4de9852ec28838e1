part of final_copy

// A page of the list can be reached through the tables, and has the right link and count.
proof fn list_page_is_readable(planned: FinalCopy, memory: Memory, index: Size) {
  require planned.is_sound(memory.frame_count()), planned.is_installed(memory)
  require index < planned.list.size
  claim paging.translate(memory, planned.tables[0], planned.list_address(index))
    == planned.list[index]
  claim word_at(memory.at(planned.list[index]), next_slot) == planned.list_address(index + 1)
  claim word_at(memory.at(planned.list[index]), count_slot)
    == min(planned.moves.size - index * moves_per_page, moves_per_page)

  paging.tables_map(memory, planned.tables, planned.list[index])
  prove planned.is_list_page(memory.at(planned.list[index]), index)
}

// So can the code, and the two frames that an entry of the list names.
proof fn move_is_readable(
  planned: FinalCopy,
  memory: Memory,
  index: Size,
  position: Size,
  move: Move,
) {
  require planned.is_sound(memory.frame_count()), planned.is_installed(memory)
  require index < planned.list.size, position < moves_per_page
  require planned.moves.get(index * moves_per_page + position) == move
  claim word_at(memory.at(planned.code), 0) == machine_code
  claim word_at(memory.at(planned.list[index]), waiting_slot(position)) == address_of(move.waiting)
  claim word_at(memory.at(planned.list[index]), home_slot(position)) == address_of(move.home)
  claim paging.translate(memory, planned.tables[0], address_of(planned.code)) == planned.code
  claim paging.translate(memory, planned.tables[0], address_of(move.waiting)) == move.waiting
  claim paging.translate(memory, planned.tables[0], address_of(move.home)) == move.home

  paging.tables_map(memory, planned.tables, planned.code)
  paging.tables_map(memory, planned.tables, move.waiting)
  paging.tables_map(memory, planned.tables, move.home)
}

// A move leaves the copy able to run, and undoes no earlier move.
proof fn move_is_harmless(
  planned: FinalCopy,
  at: Size,
  start: Memory,
  before: Memory,
  after: Memory,
) {
  require planned.is_sound(before.frame_count()), planned.is_installed(before)
  require at < planned.moves.size, planned.has_moved(at, start, before)
  require after.is_after_write(before, planned.moves[at].home, before.at(planned.moves[at].waiting))
  claim planned.is_installed(after)
  claim planned.has_moved(at + 1, start, after)
}

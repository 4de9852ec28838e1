// The text that the commands print.
import ./bitmaps
import ./final_copy { FinalCopy }
import ./image
import ./memory { Frame, PageCount, max_frames, page_size }
import ./memory_map { MemoryMap }
import ./plan { Laptop }
import ./ranges { FrameRange, RangeList, ranges_of }

pub fn of_map(map: MemoryMap) -> Text {
  row("Memory", map.frame_count - map.count(:hole))
    + row("  used", map.count(:used))
    + row("  reloadable", map.count(:reloadable))
    + row("  free", map.count(:free))
    + row_unless_zero("  reserved", map.count(:reserved))
    + row_unless_zero("Holes", map.count(:hole))
}

pub fn of_image(map: MemoryMap, version: image.Version) -> Text {
  page_count = map.count(:used)
  file_size = image.size(version, map.frame_count, page_count).with_commas()
  bitmaps_size = (version.bitmap_count * image.bitmap_size(map.frame_count)).with_commas()
  noun = if version.bitmap_count == 1 { "bitmap" } else { "bitmaps" }
  of_map(map)
    + row("Left out", map.count(:reloadable) + map.count(:free) + map.count(:reserved))
    + row("Saved", page_count)
    + "The image takes {file_size} bytes, of which {bitmaps_size} are its {noun}.\n"
}

// True if the text has each of the laptop's counts of pages. The claims on `Plan` and `Plan.new`
// tie the extra copies and spare memory to what's carried out or refused.
pub spec fn shows_cost(text: [u8], laptop: Laptop) -> Bool {
  spare = laptop.spare_needed()
  saved = bitmaps.count_below(laptop.saved, laptop.frame_count)
  reserved = bitmaps.count_below(laptop.off_limits.reserved, laptop.frame_count)
  holes = bitmaps.count_below(laptop.off_limits.holes, laptop.frame_count)
  text.contains(
    row("Memory", laptop.frame_count - holes)
      + row_unless_zero("  reserved", reserved)
      + row_unless_zero("Holes", holes)
      + row("Loader", bitmaps.count_below(laptop.loader, laptop.frame_count))
      + row("Saved", saved)
      + row("  straight home", saved - laptop.blocked_count())
      + row("  extra copies", spare.waiting)
      + row("Spare memory needed", spare.total())
      + row("  waiting pages", spare.waiting)
      + row("  copy list", spare.list)
      + row("  page tables", spare.tables)
      + row("  copy code", spare.code)
      + row("Spare memory available", laptop.spare_available())
  )
}

// Says what restoring would cost, whether or not it fits.
pub fn of_cost(laptop: Laptop) -> Text {
  claim shows_cost(result, laptop)

  spare = laptop.spare_needed()
  page_count = bitmaps.count(laptop.saved, laptop.frame_count)
  reserved = bitmaps.count(laptop.off_limits.reserved, laptop.frame_count)
  holes = bitmaps.count(laptop.off_limits.holes, laptop.frame_count)
  row("Memory", laptop.frame_count - holes)
    + row_unless_zero("  reserved", reserved)
    + row_unless_zero("Holes", holes)
    + row("Loader", bitmaps.count(laptop.loader, laptop.frame_count))
    + row("Saved", page_count)
    + row("  straight home", page_count - spare.waiting)
    + row("  extra copies", spare.waiting)
    + row("Spare memory needed", spare.total())
    + row("  waiting pages", spare.waiting)
    + row("  copy list", spare.list)
    + row("  page tables", spare.tables)
    + row("  copy code", spare.code)
    + row("Spare memory available", laptop.spare_available())
    + "Each bitmap takes {image.bitmap_size(laptop.frame_count).with_commas()} bytes.\n"
}

// Names the frames that a final copy uses. Moves share a line if they're neighbors at both ends.
pub fn of_frames(final_copy: FinalCopy) -> Text {
  var text = "Copy code:   {final_copy.code}\n"
  text.add("Page tables: {frames_text(final_copy.tables)}\n")
  text.add("Copy list:   {frames_text(final_copy.list)}\n")
  text.add("Final copy, from waiting frames to homes:\n")

  moves = final_copy.moves
  var start = 0
  for at, move in moves {
    if moves.get(at + 1) is some(next)
        and next.waiting == move.waiting + 1
        and next.home == move.home + 1 {
      continue
    }

    waiting = FrameRange { first: moves[start].waiting, last: move.waiting }
    homes = FrameRange { first: moves[start].home, last: move.home }
    text.add("  {waiting} -> {homes}\n")
    start = at + 1
  }

  text
}

// Ends the report of a restoration. `cleared` is none without --clear.
pub fn of_success(cleared: PageCount?) -> Text {
  claim if cleared is some(pages) { result.starts_with(row("Cleared", pages)) }

  verdict = "Restored. Every saved page is in its original frame, and the checksum matches.\n"
  if cleared is some(pages) { row("Cleared", pages) + verdict } else { verdict }
}

pub fn frames_text(frames: [Frame]) -> Text { RangeList { ranges: ranges_of(frames) }.text() }

fn row_unless_zero(label: Str, pages: PageCount) -> Text {
  claim if pages > 0 { result == row(label, pages) } else { result.is_empty() }

  if pages == 0 { "" } else { row(label, pages) }
}

fn row(label: Str, pages: Int) -> Text {
  // The largest number is the spare memory needed, which has four parts.
  require 0 <= pages <= 4 * max_frames
  claim result.starts_with(label.pad_end(26) + pages.with_commas().pad_start(11) + " page")
  claim never panics
  claim terminates

  unit = if pages == 1 { "page " } else { "pages" }
  "{label.pad_end(26)}{pages.with_commas().pad_start(11)} {unit} {size_text(pages * page_size).pad_start(11)}\n"
}

fn size_text(bytes: Int) -> Text {
  if bytes < 1 << 20 { return "{bytes / 1024} KiB" }
  (unit, name) = if bytes < 1 << 30 { (1 << 20, "MiB") } else { (1 << 30, "GiB") }
  "{(F64(bytes) / F64(unit)).to_fixed(1)} {name}"
}

// The text that the commands print.
import ./image
import ./memory { page_size }
import ./memory_map { MemoryMap }

pub fn of_map(map: MemoryMap) -> Text {
  row("Memory", map.frame_count)
    + row("  used", map.count(:used))
    + row("  reloadable", map.count(:reloadable))
    + row("  free", map.count(:free))
}

pub fn of_image(map: MemoryMap, page_count: Size) -> Text {
  file_size = image.size(map.frame_count, page_count).with_commas()
  bitmap_size = image.bitmap_size(map.frame_count).with_commas()
  of_map(map)
    + row("Left out", map.frame_count - page_count)
    + row("Saved", page_count)
    + "The image takes {file_size} bytes, of which {bitmap_size} are its bitmap.\n"
}

fn row(label: Str, pages: Int) -> Text {
  unit = if pages == 1 { "page " } else { "pages" }
  "{label.pad_end(26)}{pages.with_commas().pad_start(11)} {unit} {size_text(pages * page_size).pad_start(11)}\n"
}

fn size_text(bytes: Int) -> Text {
  if bytes < 1 << 20 { return "{bytes / 1024} KiB" }
  (unit, name) = if bytes < 1 << 30 { (1 << 20, "MiB") } else { (1 << 30, "GiB") }
  "{(F64(bytes) / F64(unit)).to_fixed(1)} {name}"
}

part of image_format

// Adding to a file spoils nothing that it already has.
pub proof fn growing_keeps_image(file: [u8], longer: [u8], layout: Layout, page_count: Int) {
  require file.is_prefix_of(longer), starts_image(file, layout, page_count)
  claim starts_image(longer, layout, page_count)
}

pub proof fn growing_keeps_header(
  file: [u8],
  longer: [u8],
  frame_count: FrameCount,
  bitmap_count: Int,
) {
  require file.is_prefix_of(longer), has_header(file, frame_count, bitmap_count)
  claim has_header(longer, frame_count, bitmap_count)
}

// A digest doesn't depend on the bytes after its sections.
pub proof fn growing_keeps_digest(file: [u8], longer: [u8], layout: Layout, page_count: Int) {
  require file.is_prefix_of(longer), 0 <= page_count, offset_after(layout, page_count) <= file.size
  claim digest_after(longer, layout, page_count) == digest_after(file, layout, page_count)

  if page_count > 0 { growing_keeps_digest(file, longer, layout, page_count - 1) }
}

pub proof fn growing_keeps_digest_of_start(
  file: [u8],
  longer: [u8],
  frame_count: FrameCount,
  count: Int,
) {
  require file.is_prefix_of(longer), 0 <= count <= 3, bitmap_offset(frame_count, count) <= file.size
  claim digest_of_start(longer, frame_count, count) == digest_of_start(file, frame_count, count)

  if count > 0 {
    growing_keeps_digest_of_start(file, longer, frame_count, count - 1)
  }
}

// A header and its one or three bitmaps can only be read as one layout, so an undamaged file goes
// on as that says.
pub proof fn layout_is_unambiguous(file: [u8], layout: Layout) {
  require is_undamaged(file), starts_image(file, layout, 0)
  claim is_image(file, layout)

  prove every other: Layout {
    if is_image(file, other) { is_image(file, layout) }
  } by {
    layouts_agree(file, layout, other)
  }
}

pub proof fn layouts_agree(file: [u8], layout: Layout, other: Layout) {
  require starts_image(file, layout, 0), starts_image(file, other, 0)
  claim layout.frame_count == other.frame_count
  claim every frame: Int { layout.saved.has(frame) == other.saved.has(frame) }
  claim every frame: Int { layout.is_reserved(frame) == other.is_reserved(frame) }
  claim every frame: Int { layout.is_hole(frame) == other.is_hole(frame) }
  claim every end: Size {
    count_below(layout.saved, end) == count_below(other.saved, end)
  }
}

// Changing any one byte of an image always leaves a damaged one.
pub proof fn changed_byte_is_damage(file: [u8], layout: Layout, at: Size, byte: u8) {
  require is_image(file, layout), at < file.size, byte != file[at]
  claim not is_undamaged(file.with_item_at(at, byte))

  // The sections before the change still say where the changed one is.
  changed = file.with_item_at(at, byte)
  change_spoils_its_section(file, at, byte, 0, 16)
  if at < 20 { return }
  prove has_header(changed, layout.frame_count, bitmap_count_of(layout))

  if at < offset_after(layout, 0) {
    (second, third) = (bitmap_offset(layout.frame_count, 1), bitmap_offset(layout.frame_count, 2))
    start = if at < second { 20 } else if at < third { second } else { third }
    change_spoils_its_section(file, at, byte, start, bitmap_bytes(layout.frame_count))
    return
  }

  if at < offset_after(layout, count_below(layout.saved, layout.frame_count)) {
    index = (at - offset_after(layout, 0)) / 4100
    change_spoils_its_section(file, at, byte, offset_after(layout, index), 4096)
  } else {
    change_spoils_the_digest(file, layout, at, byte)
  }

  if is_undamaged(changed) { layout_is_unambiguous(changed, layout) }
}

proof fn change_spoils_the_digest(file: [u8], layout: Layout, at: Int, byte: u8) {
  require is_image(file, layout),
    needs_digest(file),
    file.size - 8 <= at < file.size,
    byte != file[at]
  claim not is_image(file.with_item_at(at, byte), layout)

  (changed, end) = (file.with_item_at(at, byte), file.size - 8)
  page_count = count_below(layout.saved, layout.frame_count)
  growing_keeps_digest(file[..end], file, layout, page_count)
  growing_keeps_digest(file[..end], changed, layout, page_count)
}

proof fn change_spoils_its_section(file: [u8], at: Int, byte: u8, start: Int, size: Int) {
  require has_section(file, start, size), start <= at < file.size, byte != file[at]

  spec changed = file.with_item_at(at, byte)
  spec end = start + size
  claim has_section(changed, start, size) == (at >= end + 4)
  claim if at >= end { changed[start..end] == file[start..end] }

  if at < end {
    crc.crc32c_shows_change(checksum_before(file, start), file[start..end], at - start, byte)
  }
}

// So does cutting it short or adding to it, since no image starts with another.
pub proof fn changed_size_is_damage(file: [u8], layout: Layout, longer: [u8]) {
  require is_image(file, layout), file.is_prefix_of(longer), file.size < longer.size
  claim not is_undamaged(longer)

  if is_undamaged(longer) { layout_is_unambiguous(longer, layout) }
}

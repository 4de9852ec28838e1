// Joins the files to the rest: a dump goes into an image, and an image goes back into memory.
//
// A claim with `io.holds` is about a file that no other program changes while it's read.
import io
import ./bitmaps
import ./dump { Dump }
import ./image_format { has_page, is_image, needs_digest }
import ./image_reader { Damage, Image }
import ./image_writer { Written }
import ./layout { Layout }
import ./memory { Frame, Memory, fetch }
import ./memory_map { MemoryMap }
import ./plan { Plan }
import ./restoration

// True if the file is an image with the map's layout, and a dump's page for each used frame.
pub spec fn is_image_of(file: [u8], map: MemoryMap, ram: [u8]) -> Bool {
  layout = map.layout()
  is_image(file, layout) and every frame: Frame {
    if map.lists(frame, :used) { has_page(file, layout, frame, dump.page_in(ram, frame)) }
  }
}

pub fn hibernate(map: MemoryMap, edit source: Dump, add: fn([u8]) fails io.Error) -> Written {
  claim every ram: List<u8> {
    if succeeds and io.holds((old source).file.name, ram) { is_image_of(result.bytes, map, ram) }
  }

  claim if succeeds { needs_digest(result.bytes) }

  layout = map.layout()
  written = image_writer.write(layout, frame => source.page(frame), add)
  prove every ram: List<u8> {
    if io.holds((old source).file.name, ram) {
      every fetch(frame, _) returned page { dump.page_in(ram, frame) == page }
    }
  }

  written
}

// True if the file is an undamaged image, and memory has each of its pages in that page's frame.
pub spec fn is_restored(memory: Memory, file: [u8], layout: Layout) -> Bool {
  memory.frame_count() == layout.frame_count and is_image(file, layout) and every frame: Frame {
    if layout.saved.has(frame) { has_page(file, layout, frame, memory.at(frame)) }
  }
}

// Wakes a laptop, and carries out the plan that was made for this image.
pub fn resume(edit source: Image, plan: Plan) -> Memory {
  spec laptop = plan.laptop
  spec opened = old source
  proved require source.next_frame == 0 and source.layout.frame_count == laptop.frame_count
  proved require identical(source.layout.saved, laptop.saved)
  claim if succeeds { result.frame_count() == laptop.frame_count }
  claim if succeeds { result.shows(laptop.off_limits) }
  claim every file: List<u8> {
    if succeeds and io.holds(opened.name(), file) and opened.has_checked(file) {
      is_restored(result, file, opened.layout)
    }
  }

  claim every file: List<u8> {
    if io.holds(opened.name(), file)
        and opened.has_checked(file)
        and is_image(file, opened.layout) {
      never fails Damage
    }
  }

  claim if fails { restoration.hand_over never called }
  claim never panics

  var memory = restoration.wake(plan.laptop)

  // allow(slow-guard): checking the order of the pages takes one pass over the bitmap in all.
  restoration.carry_out(edit memory, plan, frame => source.page(frame))

  // No saved page is left unread, so the whole file has been checked.
  prove every fetch(frame, _) returned _ { frame < source.next_frame }
  prove identical(source.layout, opened.layout)
  prove every frame: Frame {
    if laptop.saved.has(frame) { frame < source.next_frame }
  }

  proof bitmaps.count_grows(
    laptop.saved,
    min(source.next_frame, laptop.frame_count),
    max(source.next_frame, laptop.frame_count),
  )
  prove every file: List<u8> {
    if io.holds(opened.name(), file) and opened.has_checked(file) { source.has_checked(file) }
  }

  prove every file: List<u8> {
    if source.has_checked(file) { is_image(file, opened.layout) }
  }

  prove every file: List<u8> {
    if io.holds(opened.name(), file) and opened.has_checked(file) {
      every fetch(frame, _) returned page { has_page(file, opened.layout, frame, page) }
    }
  }

  memory
}

// What's restored from a laptop's image is what the laptop had in each used frame.
pub proof fn round_trip(ram: [u8], map: MemoryMap, file: [u8], layout: Layout, memory: Memory) {
  require is_image_of(file, map, ram), is_restored(memory, file, layout)

  about is_image_of(file, map, ram), is_restored(memory, file, layout)
  claim has_used_pages(memory, map, ram)

  image_format.bitmaps_agree(file, layout, map.layout())
}

pub spec fn has_used_pages(memory: Memory, map: MemoryMap, ram: [u8]) -> Bool {
  every frame: Frame {
    if map.lists(frame, :used) { memory.at(frame) == dump.page_in(ram, frame) }
  }
}

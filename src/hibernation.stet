// Joins the files to the rest: a dump goes into an image, and an image goes back into memory.
//
// A claim with `io.holds` is about a file that no other program changes while it's read.
import io
import ./bitmaps
import ./dump { Dump }
import ./image_format { has_page, is_image, is_undamaged, needs_digest }
import ./image_reader { Damage, Image }
import ./image_writer { Written }
import ./layout { Layout }
import ./memory { Frame, Memory, PageCount, fetch }
import ./memory_map { MemoryMap }
import ./plan { Plan }
import ./report
import ./restoration
import ./waking { Misplaced, TakenHomes, Waking }

// True if the file is an image with the map's layout, and a dump's page for each used frame.
pub spec fn is_image_of(file: [u8], map: MemoryMap, ram: [u8]) -> Bool {
  layout = map.layout()
  is_image(file, layout) and every frame: Frame {
    if map.lists(frame, :used) { has_page(file, layout, frame, dump.page_in(ram, frame)) }
  }
}

pub fn hibernate(map: MemoryMap, edit source: Dump, add: fn([u8]) fails io.Error) -> Written {
  claim every ram: List<u8> {
    if succeeds and io.holds((old source).file.name, ram) { is_image_of(result.bytes, map, ram) }
  }

  claim if succeeds { needs_digest(result.bytes) }

  layout = map.layout()
  written = image_writer.write(layout, frame => source.page(frame), add)
  prove every ram: List<u8> {
    if io.holds((old source).file.name, ram) {
      every fetch(frame, _) returned page { dump.page_in(ram, frame) == page }
    }
  }

  written
}

// True if memory has the dump's page in each frame that the map lists as used.
pub spec fn has_used_pages(memory: Memory, map: MemoryMap, ram: [u8]) -> Bool {
  every frame: Frame {
    if map.lists(frame, :used) { memory.at(frame) == dump.page_in(ram, frame) }
  }
}

// `cleared` is none without --clear.
pub data Woken { memory: Memory, cleared: PageCount? }

// Opens an image, reports its plan and carries that out. These are the program's main promises.
pub fn wake_from(image_path: Path, waking: Waking, verbose: Bool, clear: Bool) -> Woken {
  // Every page that was saved is in its original frame, with its original bytes.
  claim every file: List<u8> {
    every map: MemoryMap {
      every ram: List<u8> {
        if succeeds and io.holds(image_path.display(), file) and is_image_of(file, map, ram) {
          has_used_pages(result.memory, map, ram)
        }
      }
    }
  }

  // The frames that are kept clear are the map's reserved frames and holes, and those
  // of --reserved.
  claim every file: List<u8> {
    every map: MemoryMap {
      if succeeds and io.holds(image_path.display(), file) and is_image(file, map.layout()) {
        waking.is_shown_in(result.memory, map.layout())
      }
    }
  }

  // With --clear, every other frame holds zeros, and is counted.
  claim every file: List<u8> {
    every map: MemoryMap {
      if succeeds
          and clear
          and io.holds(image_path.display(), file)
          and is_image(file, map.layout()) {
        waking.is_cleared_in(result.memory, map.layout())
      }
    }
  }

  claim if succeeds and clear {
    last report_and_plan returned planned
      and result.cleared is some(count)
      and count == restoration.clearable_count(planned.laptop)
  }

  // So nothing is left of the loader, the waiting pages or the final copy.
  claim if succeeds and clear {
    last report_and_plan returned planned and restoration.has_no_trace(result.memory, planned)
  }

  // Nothing is cleared without --clear, for a refused image, or before the pages are home.
  claim if succeeds and not clear { result.cleared is none }
  claim if fails { restoration.clear never called }
  claim before restoration.clear(_, _) { clear and resume returned _ }

  // An image is refused if it's damaged, and isn't called damaged otherwise.
  claim every file: List<u8> {
    if io.holds(image_path.display(), file) {
      if is_undamaged(file) { never fails Damage } else { fails }
    }
  }

  // Taken homes and lack of room are found before restoration starts, and any refusal comes before
  // the final copy.
  claim if fails Misplaced(_) or fails TakenHomes(_) { resume never called }
  claim if fails plan.NoRoom(refusal) { Plan.new failed refusal and resume never called }
  claim if fails { restoration.hand_over never called }

  // The plan that's carried out is the one that was reported, for the ranges that were given.
  claim before report_and_plan(_, given, _) { given == waking }
  claim before resume(_, planned) {
    last report_and_plan returned reported and identical(reported, planned)
  }

  claim never uses files except [files.read]

  var source = image_reader.open(image_path)
  planned = report_and_plan(source, waking, verbose)
  var memory = resume(edit source, planned)
  cleared = if clear { restoration.clear(edit memory, planned.laptop) } else { none }

  // Clearing has left the saved pages alone.
  prove every file: List<u8> {
    if io.holds(image_path.display(), file) { is_restored(memory, file, source.layout) }
  }

  // A file has only one layout, so the frames that were cleared are those that its map left out.
  prove every file: List<u8> {
    every layout: Layout {
      if clear and io.holds(image_path.display(), file) and is_image(file, layout) {
        waking.is_cleared_in(memory, layout)
      }
    }
  } by {
    image_format.layouts_agree(file, source.layout, layout)
  }

  if not source.matches(frame => memory.page(frame)) { restored_pages_differ() }
  Woken { memory, cleared }
}

pub fn restored_pages_differ() -> never { panic("the restored pages differ from the image's") }

// The report comes first, so that a refusal shows where the memory would have gone.
pub fn report_and_plan(source: Image, waking: Waking, verbose: Bool) -> Plan {
  claim before Plan.new(laptop) {
    any io.write_stdout(text) returned _ { report.shows_cost(text, laptop) }
  }

  claim before Plan.new(laptop) { waking.gives(laptop, source.layout) }
  claim if succeeds { waking.gives(result.laptop, source.layout) }

  // Misplaced ranges are refused first, and then taken homes. Neither gets a report or a plan.
  claim (fails Misplaced(_)) == waking.is_misplaced(source.layout)
  claim (fails TakenHomes(_))
    == (not waking.is_misplaced(source.layout) and waking.takes_a_home(source.layout))
  claim if fails Misplaced(_) or fails TakenHomes(_) {
    io.write_stdout never called and Plan.new never called
  }

  // Only the planner says that there's no room.
  claim if fails plan.NoRoom(refusal) { Plan.new failed refusal }

  laptop = waking.laptop(source.layout)
  io.write_stdout(report.of_cost(laptop))
  planned = Plan(laptop)
  if verbose and planned.final_copy is some(final_copy) {
    io.write_stdout(report.of_frames(final_copy))
  }

  planned
}

// True if the file is an undamaged image, and memory has each of its pages in that page's frame.
pub spec fn is_restored(memory: Memory, file: [u8], layout: Layout) -> Bool {
  memory.frame_count() == layout.frame_count and is_image(file, layout) and every frame: Frame {
    if layout.saved.has(frame) { has_page(file, layout, frame, memory.at(frame)) }
  }
}

// Wakes a laptop, and carries out the plan that was made for this image.
fn resume(edit source: Image, plan: Plan) -> Memory {
  spec laptop = plan.laptop
  spec opened = old source
  proved require source.next_frame == 0 and source.layout.frame_count == laptop.frame_count
  proved require identical(source.layout.saved, laptop.saved)
  claim if succeeds { result.frame_count() == laptop.frame_count }
  claim if succeeds { result.shows(laptop.off_limits) }
  claim every file: List<u8> {
    if succeeds and io.holds(opened.name(), file) and opened.has_checked(file) {
      is_restored(result, file, opened.layout)
    }
  }

  claim every file: List<u8> {
    if io.holds(opened.name(), file)
        and opened.has_checked(file)
        and is_image(file, opened.layout) {
      never fails Damage
    }
  }

  claim if fails { restoration.hand_over never called }
  claim never panics

  var memory = restoration.wake(plan.laptop)

  // allow(slow-guard): checking the order of the pages takes one pass over the bitmap in all.
  restoration.carry_out(edit memory, plan, frame => source.page(frame))

  // No saved page is left unread, so the whole file has been checked.
  prove every fetch(frame, _) returned _ { frame < source.next_frame }
  prove identical(source.layout, opened.layout)
  prove every frame: Frame {
    if laptop.saved.has(frame) { frame < source.next_frame }
  }

  proof bitmaps.count_grows(
    laptop.saved,
    min(source.next_frame, laptop.frame_count),
    max(source.next_frame, laptop.frame_count),
  )
  prove every file: List<u8> {
    if io.holds(opened.name(), file) and opened.has_checked(file) { source.has_checked(file) }
  }

  prove every file: List<u8> {
    if source.has_checked(file) { is_image(file, opened.layout) }
  }

  prove every file: List<u8> {
    if io.holds(opened.name(), file) and opened.has_checked(file) {
      every fetch(frame, _) returned page { has_page(file, opened.layout, frame, page) }
    }
  }

  memory
}

// What's restored from a laptop's image is what the laptop had in each used frame.
pub proof fn round_trip(ram: [u8], map: MemoryMap, file: [u8], layout: Layout, memory: Memory) {
  require is_image_of(file, map, ram), is_restored(memory, file, layout)

  about is_image_of(file, map, ram), is_restored(memory, file, layout)
  claim has_used_pages(memory, map, ram)

  image_format.layouts_agree(file, layout, map.layout())
}

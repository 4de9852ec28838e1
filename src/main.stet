import cli
import io
import random
import ./dump
import ./hibernation { has_used_pages, hibernate, is_image_of, is_restored, resume }
import ./image_format { is_image, is_undamaged }
import ./image_reader { Damage, Image }
import ./layout { Layout }
import ./memory { Memory, Page, PageCount, words_per_page, zero_page }
import ./memory_map { MemoryMap }
import ./output_file
import ./plan { Plan }
import ./ranges { RangeList }
import ./regular_file
import ./report
import ./restoration
import ./waking { Misplaced, TakenHomes, Waking }

const no_room_code = 1
const bad_input_code = 2
const damaged_code = 3
const taken_homes_code = 4

// Saves a simulated laptop's memory, and restores every page to its original frame.
type Command =
  | fill(map: cli.File, Fill)                  // make up a laptop's memory, as a dump
  | save(map: cli.File, dump: cli.File, Save)  // write the used pages to an image
  | plan(image: cli.File, Planning)            // report what restoring an image would take
  | restore(image: cli.File, Restoring)        // return every saved page to its frame

data Fill {
  out: cli.File,  // where to write the dump
  seed: u64 = 1,  // the same seed gives the same bytes
}

data Save {
  out: cli.File,  // where to write the image
}

data Planning {
  loader: RangeList,     // the frames that the loader occupies, as in 16-31,0x80-0xff
  reserved: RangeList?,  // more frames that the firmware reserves on waking
  verbose: Bool,         // list the frames that the final copy uses
}

data Restoring {
  loader: RangeList,     // the frames that the loader occupies, as in 16-31,0x80-0xff
  reserved: RangeList?,  // more frames that the firmware reserves on waking
  verbose: Bool,         // list the frames that the final copy uses
  clear: Bool,           // zero the frames that weren't saved, except reserved ones and holes
  out: cli.File?,        // where to write a dump of the restored memory
}

Command is cli.Cli
Fill is cli.Cli { out as "-o --out DUMP" }
Save is cli.Cli { out as "-o --out IMAGE" }

Planning is cli.Cli {
  loader as "-l --loader RANGES", reserved as "--reserved RANGES", verbose as "-v --verbose"
}

Restoring is cli.Cli {
  loader as "-l --loader RANGES",
  reserved as "--reserved RANGES",
  verbose as "-v --verbose",
  clear as "--clear",
  out as "-o --out DUMP"
}

type OutputIsInput {}

// A dump or an image is never opened without asking what kind of file it is.
claim never uses io.reader
claim never uses io.open except [regular_file.open]

// Every command that writes a file tidies up after killed runs.
claim never uses files except [files.read, output_file.save]

// Once the laptop is awake, its memory only changes under the claims of `restoration.carry_out` and
// `restoration.clear`.
claim never uses Memory.write except [restoration.wake, restoration.carry_out]
claim never uses Memory.copy_page except [restoration.carry_out]
claim never uses Memory.clear except [restoration.clear]

fn main() -> u8 {
  // No argument and no file's bytes can fail a guard anywhere in the program.
  claim never panics except [restored_pages_differ]

  // A second --loader mustn't replace the first, whose frames would then be taken for spare ones.
  command = cli.read<Command>("shuffle", reject_repeats: true) catch e { return cli.report(e) }
  run(command) catch e {
    return match e {
      plan.NoRoom(room) => io.report(
        no_room_code,
        "shuffle: the image can't fit: it needs {room.needed} spare frames, and the laptop has {room.available}",
      )
      Damage(damage) => io.report(damaged_code, "shuffle: can't use the image: {damage.message}")
      TakenHomes(taken) => {
        // `io.report` would cut a long list short.
        homes = report.frames_text(taken.homes)
        io.print_error("shuffle: the firmware has taken saved frames: {homes}")
        taken_homes_code
      }
      Misplaced(problem) => io.report(bad_input_code, "shuffle: {problem}")
      memory_map.BadMap(problem) => io.report(bad_input_code, "shuffle: {problem}")
      dump.WrongSize(size) => io.report(
        bad_input_code,
        "shuffle: the dump has {size.actual} bytes, but the map describes {size.expected}",
      )
      OutputIsInput(_) => io.report(bad_input_code, "shuffle: --out would overwrite an input")
      io.Error(error) => io.report(bad_input_code, "shuffle: {error}")
    }
  }

  0
}

fn run(command: Command) {
  match command {
    :fill(map, options) => fill(map.path(), options.seed, options.out.path())
    :save(map, dump_file, options) => save(map.path(), dump_file.path(), options.out.path())
    :plan(image_file, options) => {
      waking = Waking(options.loader, options.reserved)
      _ = report_and_plan(image_reader.open(image_file.path()), waking, options.verbose)
    }
    :restore(image_file, options) => {
      waking = Waking(options.loader, options.reserved)
      restore(image_file.path(), waking, options.verbose, options.clear, options.out?.path())
    }
  }
}

// Free frames get random bytes too, since real ones hold whatever was last in them.
fn fill(map_path: Path, seed: u64, out: Path) {
  refuse_overwrite(map_path, out)
  map = memory_map.parse(io.read_text(map_path))
  var generator = random.new(seed)
  dump.save(out, map.frame_count, _ => random_page(edit generator))
  io.write_stdout(report.of_map(map))
}

fn random_page(edit generator: random.Rng) -> Page {
  var page = zero_page
  for slot in 0..words_per_page { page.store_le64(8 * slot, generator.next()) }
  page
}

fn save(map_path: Path, dump_path: Path, out: Path) {
  claim if succeeds { hibernate returned _ }
  claim before hibernate(map, _, _) { dump.open(_, map.frame_count) returned _ }
  claim before hibernate(map, source, _) {
    source.file.name == dump_path.display() and any io.read_text(path, _) returned text {
      path == map_path and memory_map.parse(text) returned map
    }
  }

  refuse_overwrite(map_path, out)
  refuse_overwrite(dump_path, out)
  map = memory_map.parse(io.read_text(map_path))
  file = regular_file.open(dump_path)

  // A change has to be found before the new image replaces the old one.
  var summary = ""
  output_file.save(out, add => file.fail_if_changed(() => {
    var source = dump.open(file, map.frame_count)
    written = hibernate(map, edit source, add)
    summary = report.of_image(map, written.version)
  }))

  io.write_stdout(summary)
}

fn restore(image_path: Path, waking: Waking, verbose: Bool, clear: Bool, out: Path?) {
  // The dump gets each frame of the restored memory, in order. A refused image writes nothing.
  claim before dump.save(path, _, _) {
    out is some(given) and path == given and wake_from(image_path, waking, _, clear) returned _
  }

  claim before dump.add_page(page, _) {
    last wake_from returned woken and page == woken.memory.at(dump.add_page.calls.size)
  }

  claim if succeeds {
    last wake_from(image_path, waking, _, clear) returned woken
      and (out is none or dump.add_page.calls.size == woken.memory.frame_count())
  }

  // The report ends with the count that clearing gave.
  claim if succeeds {
    last wake_from returned woken
      and last io.write_stdout(text) returned _
      and text == report.of_success(woken.cleared).bytes
  }

  if out is some(path) { refuse_overwrite(image_path, path) }
  woken = wake_from(image_path, waking, verbose, clear)
  if out is some(path) {
    dump.save(path, woken.memory.frame_count(), frame => woken.memory.page(frame))
  }

  io.write_stdout(report.of_success(woken.cleared))
}

// `cleared` is none without --clear.
data Woken { memory: Memory, cleared: PageCount? }

fn wake_from(image_path: Path, waking: Waking, verbose: Bool, clear: Bool) -> Woken {
  // Every page that was saved is in its original frame, with its original bytes.
  claim every file: List<u8> {
    every map: MemoryMap {
      every ram: List<u8> {
        if succeeds and io.holds(image_path.display(), file) and is_image_of(file, map, ram) {
          has_used_pages(result.memory, map, ram)
        }
      }
    }
  }

  // The frames that are kept clear are the map's reserved frames and holes, and those
  // of --reserved.
  claim every file: List<u8> {
    every map: MemoryMap {
      if succeeds and io.holds(image_path.display(), file) and is_image(file, map.layout()) {
        waking.is_shown_in(result.memory, map.layout())
      }
    }
  }

  // With --clear, every other frame holds zeros, and is counted.
  claim every file: List<u8> {
    every map: MemoryMap {
      if succeeds
          and clear
          and io.holds(image_path.display(), file)
          and is_image(file, map.layout()) {
        waking.is_cleared_in(result.memory, map.layout())
      }
    }
  }

  claim if succeeds and clear {
    last report_and_plan returned planned
      and result.cleared is some(count)
      and count == restoration.left_over_count(planned.laptop)
  }

  // So nothing is left of the loader, the waiting pages or the final copy.
  claim if succeeds and clear {
    last report_and_plan returned planned and restoration.has_no_trace(result.memory, planned)
  }

  // Nothing is cleared without --clear, for a refused image, or before the pages are home.
  claim if succeeds and not clear { result.cleared is none }
  claim if fails { restoration.clear never called }
  claim before restoration.clear(_, _) { clear and resume returned _ }

  // An image is refused if it's damaged, and isn't called damaged otherwise.
  claim every file: List<u8> {
    if io.holds(image_path.display(), file) {
      if is_undamaged(file) { never fails Damage } else { fails }
    }
  }

  // Taken homes and lack of room are found before restoration starts, and any refusal comes before
  // the final copy.
  claim if fails Misplaced(_) or fails TakenHomes(_) { resume never called }
  claim if fails plan.NoRoom(refusal) { Plan.new failed refusal and resume never called }
  claim if fails { restoration.hand_over never called }

  // The plan that's carried out is the one that was reported, for the ranges that were given.
  claim before report_and_plan(_, given, _) { given == waking }
  claim before resume(_, planned) {
    last report_and_plan returned reported and identical(reported, planned)
  }

  claim never uses files except [files.read]

  var source = image_reader.open(image_path)
  prove every file: List<u8> {
    if io.holds(image_path.display(), file) and is_undamaged(file) { is_image(file, source.layout) }
  } by {
    image_format.bitmap_is_unambiguous(file, source.layout)
  }

  planned = report_and_plan(source, waking, verbose)
  var memory = resume(edit source, planned)
  cleared = if clear { restoration.clear(edit memory, planned.laptop) } else { none }

  // Clearing has left the saved pages alone.
  prove every file: List<u8> {
    if io.holds(image_path.display(), file) { is_restored(memory, file, source.layout) }
  }

  // A file has only one layout, so the frames that were cleared are those that its map left out.
  prove every file: List<u8> {
    every layout: Layout {
      if clear and io.holds(image_path.display(), file) and is_image(file, layout) {
        waking.is_cleared_in(memory, layout)
      }
    }
  } by {
    image_format.bitmaps_agree(file, source.layout, layout)
  }

  if not source.matches(frame => memory.page(frame)) { restored_pages_differ() }
  Woken { memory, cleared }
}

fn restored_pages_differ() -> never { panic("the restored pages differ from the image's") }

// The report comes first, so that a refusal shows where the memory would have gone.
fn report_and_plan(source: Image, waking: Waking, verbose: Bool) -> Plan {
  claim before Plan.new(laptop) {
    any io.write_stdout(text) returned _ { report.shows_cost(text, laptop) }
  }

  claim before Plan.new(laptop) { waking.gives(laptop, source.layout) }
  claim if succeeds { waking.gives(result.laptop, source.layout) }

  // Misplaced ranges are refused first, and then taken homes. Neither gets a report or a plan.
  claim (fails Misplaced(_)) == waking.is_misplaced(source.layout)
  claim (fails TakenHomes(_))
    == (not waking.is_misplaced(source.layout) and waking.takes_a_home(source.layout))
  claim if fails Misplaced(_) or fails TakenHomes(_) {
    io.write_stdout never called and Plan.new never called
  }

  // Only the planner says that there's no room.
  claim if fails plan.NoRoom(refusal) { Plan.new failed refusal }

  laptop = waking.laptop(source.layout)
  io.write_stdout(report.of_cost(laptop))
  planned = Plan(laptop)
  if verbose and planned.final_copy is some(final_copy) {
    io.write_stdout(report.of_frames(final_copy))
  }

  planned
}

fn refuse_overwrite(input: Path, out: Path) {
  if io.is_same_file(input, out) { fail OutputIsInput {} }
}

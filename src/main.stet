import cli
import io
import random
import ./dump
import ./hibernation { hibernate, report_and_plan, wake_from }
import ./image_reader { Damage }
import ./memory { Memory, Page, words_per_page, zero_page }
import ./memory_map
import ./output_file
import ./plan
import ./ranges { RangeList }
import ./regular_file
import ./report
import ./restoration
import ./waking { Misplaced, TakenHomes, Waking }

const no_room_code = 1
const bad_input_code = 2
const damaged_code = 3
const taken_homes_code = 4

// Saves a simulated laptop's memory, and restores every page to its original frame.
type Command =
  | fill(map: cli.File, Fill)                  // make up a laptop's memory, as a dump
  | save(map: cli.File, dump: cli.File, Save)  // write the used pages to an image
  | plan(image: cli.File, Planning)            // report what restoring an image would take
  | restore(image: cli.File, Restoring)        // return every saved page to its frame

data Fill {
  out: cli.File,  // where to write the dump
  seed: u64 = 1,  // the same seed gives the same bytes
}

data Save {
  out: cli.File,  // where to write the image
}

data Planning {
  loader: RangeList,     // the frames that the loader occupies, as in 16-31,0x80-0xff
  reserved: RangeList?,  // more frames that the firmware reserves on waking
  verbose: Bool,         // list the frames that the final copy uses
}

data Restoring {
  loader: RangeList,     // the frames that the loader occupies, as in 16-31,0x80-0xff
  reserved: RangeList?,  // more frames that the firmware reserves on waking
  verbose: Bool,         // list the frames that the final copy uses
  clear: Bool,           // zero the frames that weren't saved, except reserved ones and holes
  out: cli.File?,        // where to write a dump of the restored memory
}

Command is cli.Cli
Fill is cli.Cli { out as "-o --out DUMP" }
Save is cli.Cli { out as "-o --out IMAGE" }

Planning is cli.Cli {
  loader as "-l --loader RANGES", reserved as "--reserved RANGES", verbose as "-v --verbose"
}

Restoring is cli.Cli {
  loader as "-l --loader RANGES",
  reserved as "--reserved RANGES",
  verbose as "-v --verbose",
  clear as "--clear",
  out as "-o --out DUMP"
}

type OutputIsInput {}

// A dump or an image is never opened without asking what kind of file it is.
claim never uses io.reader
claim never uses io.open except [regular_file.open]

// Every command that writes a file tidies up after killed runs.
claim never uses files except [files.read, output_file.save]

// Once the laptop is awake, its memory only changes under the claims of `restoration.carry_out` and
// `restoration.clear`.
claim never uses Memory.write except [restoration.wake, restoration.carry_out]
claim never uses Memory.copy_page except [restoration.carry_out]
claim never uses Memory.clear except [restoration.clear]

fn main() -> u8 {
  // No argument and no file's bytes can fail a guard anywhere in the program.
  claim never panics except [hibernation.restored_pages_differ]

  // A second --loader mustn't replace the first, whose frames would then be taken for spare ones.
  command = cli.read<Command>("shuffle", reject_repeats: true) catch e { return cli.report(e) }
  run(command) catch e {
    return match e {
      plan.NoRoom(room) => io.report(
        no_room_code,
        "shuffle: the image can't fit: it needs {room.needed} spare frames, and the laptop has {room.available}",
      )
      Damage(damage) => io.report(damaged_code, "shuffle: can't use the image: {damage.message}")
      TakenHomes(taken) => {
        // `io.report` would cut a long list short.
        homes = report.frames_text(taken.homes)
        io.print_error("shuffle: the firmware has taken saved frames: {homes}")
        taken_homes_code
      }
      Misplaced(problem) => io.report(bad_input_code, "shuffle: {problem}")
      memory_map.BadMap(problem) => io.report(bad_input_code, "shuffle: {problem}")
      dump.WrongSize(size) => io.report(
        bad_input_code,
        "shuffle: the dump has {size.actual} bytes, but the map describes {size.expected}",
      )
      OutputIsInput(_) => io.report(bad_input_code, "shuffle: --out would overwrite an input")
      io.Error(error) => io.report(bad_input_code, "shuffle: {error}")
    }
  }

  0
}

fn run(command: Command) {
  match command {
    :fill(map, options) => fill(map.path(), options.seed, options.out.path())
    :save(map, dump_file, options) => save(map.path(), dump_file.path(), options.out.path())
    :plan(image_file, options) => {
      waking = Waking(options.loader, options.reserved)
      _ = report_and_plan(image_reader.open(image_file.path()), waking, options.verbose)
    }
    :restore(image_file, options) => {
      waking = Waking(options.loader, options.reserved)
      restore(image_file.path(), waking, options.verbose, options.clear, options.out?.path())
    }
  }
}

// Free frames get random bytes too, since real ones hold whatever was last in them.
fn fill(map_path: Path, seed: u64, out: Path) {
  refuse_overwrite(map_path, out)
  map = memory_map.parse(io.read_text(map_path))
  var generator = random.new(seed)
  dump.save(out, map.frame_count, _ => random_page(edit generator))
  io.write_stdout(report.of_map(map))
}

fn random_page(edit generator: random.Rng) -> Page {
  var page = zero_page
  for slot in 0..words_per_page { page.store_le64(8 * slot, generator.next()) }
  page
}

fn save(map_path: Path, dump_path: Path, out: Path) {
  claim if succeeds { hibernate returned _ }
  claim before hibernate(map, _, _) { dump.open(_, map.frame_count) returned _ }
  claim before hibernate(map, source, _) {
    source.file.name == dump_path.display() and any io.read_text(path, _) returned text {
      path == map_path and memory_map.parse(text) returned map
    }
  }

  refuse_overwrite(map_path, out)
  refuse_overwrite(dump_path, out)
  map = memory_map.parse(io.read_text(map_path))
  file = regular_file.open(dump_path)

  // A change has to be found before the new image replaces the old one.
  var summary = ""
  output_file.save(out, add => file.fail_if_changed(() => {
    var source = dump.open(file, map.frame_count)
    written = hibernate(map, edit source, add)
    summary = report.of_image(map, written.version)
  }))

  io.write_stdout(summary)
}

fn restore(image_path: Path, waking: Waking, verbose: Bool, clear: Bool, out: Path?) {
  // The dump gets each frame of the restored memory, in order. A refused image writes nothing.
  claim before dump.save(path, _, _) {
    out is some(given) and path == given and wake_from(image_path, waking, _, clear) returned _
  }

  claim before dump.add_page(page, _) {
    last wake_from returned woken and page == woken.memory.at(dump.add_page.calls.size)
  }

  claim if succeeds {
    last wake_from(image_path, waking, _, clear) returned woken
      and (out is none or dump.add_page.calls.size == woken.memory.frame_count())
  }

  // The report ends with the count that clearing gave.
  claim if succeeds {
    last wake_from returned woken
      and last io.write_stdout(text) returned _
      and text == report.of_success(woken.cleared).bytes
  }

  if out is some(path) { refuse_overwrite(image_path, path) }
  woken = wake_from(image_path, waking, verbose, clear)
  if out is some(path) {
    dump.save(path, woken.memory.frame_count(), frame => woken.memory.page(frame))
  }

  io.write_stdout(report.of_success(woken.cleared))
}

fn refuse_overwrite(input: Path, out: Path) {
  if io.is_same_file(input, out) { fail OutputIsInput {} }
}

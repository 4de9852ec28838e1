// The command line, the exit codes, and the claims that cover every command.
import cli
import io
import ./commands
import ./dump
import ./hibernation
import ./image_reader { Damage }
import ./memory { Memory }
import ./memory_map
import ./output_file
import ./plan
import ./ranges { RangeList }
import ./regular_file
import ./report
import ./restoration
import ./waking { Misplaced, TakenHomes, Waking }

const no_room_code = 1
const bad_input_code = 2
const damaged_code = 3
const taken_homes_code = 4

// Saves a simulated laptop's memory, and restores every page to its original frame.
type Command =
  | fill(map: cli.File, Fill)                  // make up a laptop's memory, as a dump
  | save(map: cli.File, dump: cli.File, Save)  // write the used pages to an image
  | plan(image: cli.File, Planning)            // report what restoring an image would take
  | restore(image: cli.File, Restoring)        // return every saved page to its frame

data Fill {
  out: cli.File,  // where to write the dump
  seed: u64 = 1,  // the same seed gives the same bytes
}

data Save {
  out: cli.File,  // where to write the image
}

data Planning {
  loader: RangeList,     // the frames that the loader occupies, as in 16-31,0x80-0xff
  reserved: RangeList?,  // more frames that the firmware reserves on waking
  verbose: Bool,         // list the frames that the final copy uses
}

data Restoring {
  loader: RangeList,     // the frames that the loader occupies, as in 16-31,0x80-0xff
  reserved: RangeList?,  // more frames that the firmware reserves on waking
  verbose: Bool,         // list the frames that the final copy uses
  clear: Bool,           // zero the frames that weren't saved, except reserved ones and holes
  out: cli.File?,        // where to write a dump of the restored memory
}

Command is cli.Cli
Fill is cli.Cli { out as "-o --out DUMP" }
Save is cli.Cli { out as "-o --out IMAGE" }

Planning is cli.Cli {
  loader as "-l --loader RANGES", reserved as "--reserved RANGES", verbose as "-v --verbose"
}

Restoring is cli.Cli {
  loader as "-l --loader RANGES",
  reserved as "--reserved RANGES",
  verbose as "-v --verbose",
  clear as "--clear",
  out as "-o --out DUMP"
}

// A dump or an image is never opened without asking what kind of file it is.
claim never uses io.reader
claim never uses io.open except [regular_file.open]

// Every command that writes a file tidies up after killed runs.
claim never uses files except [files.read, output_file.save]

// Once the laptop is awake, its memory only changes under the claims of `restoration.carry_out` and
// `restoration.clear`.
claim never uses Memory.write except [restoration.wake, restoration.carry_out]
claim never uses Memory.copy_page except [restoration.carry_out]
claim never uses Memory.clear except [restoration.clear]

fn main() -> u8 {
  // No argument and no file's bytes can fail a guard anywhere in the program.
  claim never panics except [hibernation.restored_pages_differ]

  // A second --loader mustn't replace the first, whose frames would then be taken for spare ones.
  command = cli.read<Command>("shuffle", reject_repeats: true) catch e { return cli.report(e) }
  run(command) catch e {
    return match e {
      plan.NoRoom(room) => io.report(
        no_room_code,
        "shuffle: the image can't fit: it needs {room.needed} spare frames, and the laptop has {room.available}",
      )
      Damage(damage) => io.report(damaged_code, "shuffle: can't use the image: {damage.message}")
      TakenHomes(taken) => {
        // `io.report` would cut a long list short.
        homes = report.frames_text(taken.homes)
        io.print_error("shuffle: the firmware has taken saved frames: {homes}")
        taken_homes_code
      }
      Misplaced(problem) => io.report(bad_input_code, "shuffle: {problem}")
      memory_map.BadMap(problem) => io.report(bad_input_code, "shuffle: {problem}")
      dump.WrongSize(size) => io.report(
        bad_input_code,
        "shuffle: the dump has {size.actual} bytes, but the map describes {size.expected}",
      )
      commands.OutputIsInput(_) =>
        io.report(bad_input_code, "shuffle: --out would overwrite an input")
      io.Error(error) => io.report(bad_input_code, "shuffle: {error}")
    }
  }

  0
}

fn run(command: Command) {
  match command {
    :fill(map, options) => commands.fill(map.path(), options.seed, options.out.path())
    :save(map, dump_file, options) =>
      commands.save(map.path(), dump_file.path(), options.out.path())
    :plan(image_file, options) => {
      waking = Waking(options.loader, options.reserved)
      commands.plan(image_file.path(), waking, options.verbose)
    }
    :restore(image_file, options) => {
      waking = Waking(options.loader, options.reserved)
      commands.restore(
        image_file.path(),
        waking,
        options.verbose,
        options.clear,
        options.out?.path(),
      )
    }
  }
}

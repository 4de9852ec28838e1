import cli
import io
import random
import ./dump
import ./image
import ./memory { Page, words_per_page, zero_page }
import ./memory_map
import ./report

const bad_input_code = 2

// Saves a simulated laptop's memory, and restores every page to its original frame.
type Command =
  | fill(map: cli.File, Fill)                  // make up a laptop's memory, as a dump
  | save(map: cli.File, dump: cli.File, Save)  // write the used pages to an image

data Fill {
  out: cli.File,  // where to write the dump
  seed: u64 = 1,  // the same seed gives the same bytes
}

data Save {
  out: cli.File,  // where to write the image
}

Command is cli.Cli
Fill is cli.Cli { out as "-o --out DUMP" }
Save is cli.Cli { out as "-o --out IMAGE" }

type OutputIsInput {}

fn main() -> u8 {
  command = cli.read<Command>("shuffle") catch e { return cli.report(e) }
  run(command) catch e {
    return match e {
      memory_map.BadMap(problem) => io.report(bad_input_code, "shuffle: {problem}")
      dump.WrongSize(size) => io.report(
        bad_input_code,
        "shuffle: the dump has {size.actual} bytes, but the map describes {size.expected}",
      )
      OutputIsInput(_) => io.report(bad_input_code, "shuffle: --out would overwrite an input")
      io.Error(error) => io.report(bad_input_code, "shuffle: {error}")
    }
  }

  0
}

fn run(command: Command) {
  match command {
    :fill(map, options) => fill(map.path(), options.seed, options.out.path())
    :save(map, dump_file, options) => save(map.path(), dump_file.path(), options.out.path())
  }
}

// Free frames get random bytes too, since real ones hold whatever was last in them.
fn fill(map_path: Path, seed: u64, out: Path) {
  refuse_overwrite(map_path, out)
  map = memory_map.parse(io.read_text(map_path))
  var generator = random.new(seed)
  dump.save(out, map.frame_count, _ => random_page(edit generator))
  io.write_stdout(report.of_map(map))
}

fn random_page(edit generator: random.Rng) -> Page {
  var page = zero_page
  for slot in 0..words_per_page { page.store_le64(8 * slot, generator.next()) }
  page
}

fn save(map_path: Path, dump_path: Path, out: Path) {
  refuse_overwrite(map_path, out)
  refuse_overwrite(dump_path, out)
  map = memory_map.parse(io.read_text(map_path))
  saved = map.saved()
  var source = dump.open(dump_path, map.frame_count)
  io.save_with(out, add => {
    _ = image.write(map.frame_count, saved, frame => source.page(frame), add)
  })

  io.write_stdout(report.of_image(map, saved.count()))
}

fn refuse_overwrite(input: Path, out: Path) {
  if io.is_same_file(input, out) { fail OutputIsInput {} }
}

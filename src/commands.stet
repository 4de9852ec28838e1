// What each command reads, writes and prints.
import io
import random
import ./dump
import ./hibernation { hibernate, report_and_plan, wake_from }
import ./image_reader
import ./memory { Page, words_per_page, zero_page }
import ./memory_map
import ./output_file
import ./regular_file
import ./report
import ./waking { Waking }

// Free frames get random bytes too, since real ones hold whatever was last in them.
pub fn fill(map_path: Path, seed: u64, out: Path) {
  refuse_overwrite(map_path, out)
  map = memory_map.parse(io.read_text(map_path))
  var generator = random.new(seed)
  dump.save(out, map.frame_count, _ => random_page(edit generator))
  io.write_stdout(report.of_map(map))
}

fn random_page(edit generator: random.Rng) -> Page {
  var page = zero_page
  for slot in 0..words_per_page { page.store_le64(8 * slot, generator.next()) }
  page
}

pub fn save(map_path: Path, dump_path: Path, out: Path) {
  claim if succeeds { hibernate returned _ }
  claim before hibernate(map, _, _) { dump.open(_, map.frame_count) returned _ }
  claim before hibernate(map, source, _) {
    source.file.name == dump_path.display() and any io.read_text(path, _) returned text {
      path == map_path and memory_map.parse(text) returned map
    }
  }

  refuse_overwrite(map_path, out)
  refuse_overwrite(dump_path, out)
  map = memory_map.parse(io.read_text(map_path))
  file = regular_file.open(dump_path)

  // A change has to be found before the new image replaces the old one.
  var summary = ""
  output_file.save(out, add => file.fail_if_changed(() => {
    var source = dump.open(file, map.frame_count)
    written = hibernate(map, edit source, add)
    summary = report.of_image(map, written.version)
  }))

  io.write_stdout(summary)
}

pub fn plan(image_path: Path, waking: Waking, verbose: Bool) {
  _ = report_and_plan(image_reader.open(image_path), waking, verbose)
}

pub fn restore(image_path: Path, waking: Waking, verbose: Bool, clear: Bool, out: Path?) {
  // The dump gets each frame of the restored memory, in order. A refused image writes nothing.
  claim before dump.save(path, _, _) {
    out is some(given) and path == given and wake_from(image_path, waking, _, clear) returned _
  }

  claim before dump.add_page(page, _) {
    last wake_from returned woken and page == woken.memory.at(dump.add_page.calls.size)
  }

  claim if succeeds {
    last wake_from(image_path, waking, _, clear) returned woken
      and (out is none or dump.add_page.calls.size == woken.memory.frame_count())
  }

  // The report ends with the count that clearing gave.
  claim if succeeds {
    last wake_from returned woken
      and last io.write_stdout(text) returned _
      and text == report.of_success(woken.cleared).bytes
  }

  if out is some(path) { refuse_overwrite(image_path, path) }
  woken = wake_from(image_path, waking, verbose, clear)
  if out is some(path) {
    dump.save(path, woken.memory.frame_count(), frame => woken.memory.page(frame))
  }

  io.write_stdout(report.of_success(woken.cleared))
}

pub type OutputIsInput {}

fn refuse_overwrite(input: Path, out: Path) {
  if io.is_same_file(input, out) { fail OutputIsInput {} }
}

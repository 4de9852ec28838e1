// A memory dump is a file with the bytes of every frame in order, and nothing else.
import io
import system
import ./memory { Frame, FrameCount, Page, page_size, zero_page }
import ./output_file

pub fn save(path: Path, frame_count: FrameCount, page_in: fn(Frame) -> Page) {
  output_file.save(path, add => for frame in 0..frame_count { add_page(page_in(frame), add) })
}

// Every call of `add` has to be made here, or the claims won't see it.
fn add_page(page: Page, add: fn([u8]) fails io.Error) { add(page) }

pub data WrongSize { expected: Int, actual: Int }

pub unique type Dump { pub readonly file: read io.File, input: io.Reader }
  claim @input.name == @file.name and @input.end == system.no_limit

// The page that a dump has for a frame, or no bytes if it's too short.
pub spec fn page_in(file: [u8], frame: Frame) -> [u8] {
  opaque
  end = 4096 * (frame + 1)
  if end <= file.size { file[end - 4096..end] } else { [] }
}

pub fn open(file: io.File, frame_count: FrameCount) -> Dump {
  claim if succeeds { result.file.name == file.name }

  // A dump is refused if the map leaves out some of it or goes past its end, and only then.
  claim every ram: List<u8> {
    if io.holds(file.name, ram) {
      if ram.size == 4096 * frame_count { never fails WrongSize } else { fails }
    }
  }

  claim never uses files except [files.read]

  actual = file.size()
  expected = frame_count * page_size
  if actual != expected { fail WrongSize { expected, actual } }
  Dump { file, input: file.reader() }
}

pub fn Dump.page(edit self, frame: Frame) -> Page {
  claim every file: List<u8> {
    if succeeds and io.holds(@file.name, file) { result == page_in(file, frame) }
  }

  claim never uses files except [files.read]

  if not @input.seek(frame * page_size) or @input.fill(page_size) < page_size {
    fail @file.error(:changed)
  }

  var page = zero_page
  page.copy_from(@input.buffered()[..page_size])
  page
}

// A memory dump is a file with the bytes of every frame in order, and nothing else.
import io
import ./memory { Frame, FrameCount, Page, page_size, zero_page }

pub fn save(path: Path, frame_count: FrameCount, page_in: fn(Frame) -> Page) {
  io.save_with(path, add => for frame in 0..frame_count { add(page_in(frame)) })
}

pub data WrongSize { expected: Int, actual: Int }
pub unique type Dump { path: Path, input: io.Reader }

pub fn open(path: Path, frame_count: FrameCount) -> Dump {
  var input = io.reader(path)
  _ = input.fill(1)  // A folder can be opened, and only fails when it's read.
  actual = input.size() else fail io.error(path, :not_file)
  expected = frame_count * page_size
  if actual != expected { fail WrongSize { expected, actual } }
  Dump { path, input }
}

pub fn Dump.page(edit self, frame: Frame) -> Page {
  if not @input.seek(frame * page_size) or @input.fill(page_size) < page_size {
    fail io.error(@path, :changed)
  }

  var page = zero_page
  page.copy_from(@input.buffered()[..page_size])
  page
}

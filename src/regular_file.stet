// Opens dumps and images. A pipe has no size to check, and reading one can wait forever.
import io

pub fn open(path: Path) -> io.File {
  claim if succeeds { result.name == path.display() }

  file = io.open(path)
  match file.stat().kind {
    :file => file
    :folder => fail io.error(path, :is_folder)
    else => fail io.error(path, :not_file)
  }
}

import system { FakeDisk }

with Fs, Disk, FileInfo, FileControl = FakeDisk.new()

// This is the 64-bit FNV-1a hash of "out", which is in the names of that file's hidden files.
pub const hash_of_out = "19f79b1921bbcfff"

pub fn leftover(number: Int) -> Text { ".out.{hash_of_out}-{number}.saving~" }

test "a leftover that can't be removed stops neither the save nor the removal of the rest" {
  for number in [2, 3, 4] { Fs.files[leftover(number)] = [] }
  Fs.denied = [leftover(2)]
  FileControl.remove_in.answer_next(:failed(:denied))
  save("out", add => add("new"))
  expect io.list_names(".") == [leftover(2), leftover(3), "out"] and io.read_text("out") == "new"
}

test "a read-only hidden file is removed, unless its run is still writing" {
  Fs.default_umask = 0o222
  _ = io.create_new("./{leftover(9)}", replacing: none)
  io.save_with("out", _ => io.save_with("out", _ => {
    for number in [2, 9] {
      expect io.open_to_write("./{leftover(number)}") fails io.Error { reason: :denied, .. }
    }

    save("out", add => add("new"))
    expect Fs.files.has(leftover(2)) and not Fs.files.has(leftover(9))
  }))
}

test "a folder or a link with a leftover's name is kept" {
  io.save("notes", "mine")
  io.make_folders("./{leftover(2)}")
  file_details.make_symlink("notes", "./{leftover(3)}")
  save("out", add => add("new"))
  expect io.list_names(".") == [leftover(2), leftover(3), "notes", "out"]
}

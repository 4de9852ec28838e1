// Writes --out, and removes the hidden files that killed runs left in writing the same name.
//
// `file_changes.remove_temps` would need `may edit anything`, and it also removes other
// programs' temporary files, and files that only look like leftovers. So this depends on how
// `io.save_with` names and locks its hidden files, which test/leftovers.sh checks.
import file_details
import file_trees
import fnv
import io
import system { FileName, OpenFile }
import unix { FileControl, FileInfo }

// A save keeps this byte of its hidden file locked, until it has renamed the file.
const lock_offset = 1 << 62

// Replaces the file all at once or not at all. A leftover that can't be removed is no failure.
pub fn save<E>(path: Path, fill: fn(fn([u8]) fails io.Error) fails E | io.Error) {
  io.save_with(path, add => fill(add))
  remove_leftovers(path) catch _ {}
}

fn remove_leftovers(path: Path) {
  target = file_details.resolve_link(path)
  target_name = target.name() else return

  // Through this handle, the runtime only allows the target's name and its temporary ones.
  :ok(folder) = FileInfo.open_parent(target, :manage) else return
  for listed in io.list_names(target.parent() else ".") {
    name = system.raw_name_bytes(listed)
    if is_hidden_file_of(name, target_name) { remove_if_abandoned(folder, name) }
  }
}

// Those are .NAME.HASH.saving~, .NAME.HASH-2.saving~ and so on, where a long NAME is cut short.
// `io.save_with` hashes NAME with its ASCII letters in lower case. This has to do the same, or it
// would miss the leftovers of any name with a capital.
fn is_hidden_file_of(name: [u8], target: FileName) -> Bool {
  stem = name.strip_suffix(".saving~") else return false
  (start, some(tag)) = stem.cut_last('.') else return false
  file_trees.is_unfinished(name)
    and concat([".", target.bytes]).starts_with(start)
    and tag.starts_with(fnv.hash_64(target.bytes.lower_ascii()).hex(16))
}

fn remove_if_abandoned(folder: OpenFile, name: [u8]) {
  file = lock_if_abandoned(folder, name) else return

  // Before it was locked, the file may have been renamed, and a new run's may have taken its name.
  :ok(locked) = FileInfo.stat_of(file) else return
  :ok(named) = FileInfo.stat(folder.entry(name), follow: false) else return
  if locked.is_same_file(named) and locked.kind is :file { _ = FileControl.remove_in(folder, name) }
}

// While the result is open, no other run will write or remove the file.
fn lock_if_abandoned(folder: OpenFile, name: [u8]) -> OpenFile? {
  if Disk.open(folder.entry(name), :write, :private) is :ok(file) {
    return if Disk.lock(file, lock_offset, 1, :exclusive) is :done { file } else { none }
  }

  // A read-only file only takes a shared lock, which is as good if nobody else has one.
  :ok(file) = Disk.open(folder.entry(name), :read, :private) else return none
  is_alone = Disk.lock(file, lock_offset, 1, :shared) is :done
    and Disk.is_locked(file, lock_offset, 1) is :unlocked
  if is_alone { file } else { none }
}

// Saves a file that's new and whole, or not at all.
import error
import file_changes
import file_details
import file_trees
import io
import system

// Saves the bytes that `fill` adds, unless anything has that name, even a link. The file is closed
// to whoever can't read one whose mode is `source_mode`.
pub fn save<E>(path: Path, source_mode: Int, fill: fn(fn([u8]) fails io.Error) fails E | io.Error) {
  // The commit checks this too, but only after all the work.
  if io.stat_no_follow(path) is not none { fail io.error(path, :exists) }

  options = file_changes.SaveOptions { mode: mode_like(source_mode), overwrite: :nothing }
  file_details.with_parent(path, (folder, name) => {
    if looks_unfinished(folder, name) {
      fail error.other("the file would be among an unfinished run's files, so put it elsewhere")
    }

    file_changes.with_uncommitted_file_in(folder, name, options, pending => {
      var size: Size = 0
      fill(bytes => {
        end = Size.of(size + bytes.size) else fail io.error(path, :too_large)
        pending.file.write_at(size, bytes) catch reason { fail io.error(path, reason) }
        size = end
      })

      commit_or_withdraw(pending, folder, name)
    })
  })
}

// A commit can fail after the file has its name, if the folder can't be synced. The name is then
// taken away again, so that a failed save leaves no file. Any other file of that name stays.
fn commit_or_withdraw(pending: file_changes.PendingFile, folder: io.Folder, name: Str) {
  pending.commit() catch e {
    remove_if_it_is(pending.file, folder, name)
    fail e
  }
}

fn remove_if_it_is(file: system.OpenFile, folder: io.Folder, name: Str) {
  named = file_details.metadata_in(folder, name) else return
  if named.is_same_file(file_details.metadata_of(file)) {
    file_changes.remove_if_same_in(folder, name, named)
  }
}

// Whether a later save could take this file for a killed run's, and remove it.
fn looks_unfinished(folder: io.Folder, name: Str) -> Bool {
  // Not every system can give an open folder's full path.
  full_path = if FileInfo.real_path_of(folder.handle) is :ok(path) { path } else { folder.name }
  "{full_path}/{name}".split('/').any(part => file_trees.is_unfinished(part))
}

// The umask is taken off this later.
fn mode_like(source_mode: Int) -> Int {
  claim 0 < result <= 0o666
  claim if (source_mode & 0o040) == 0 { (result & 0o070) == 0 }
  claim if (source_mode & 0o004) == 0 { (result & 0o007) == 0 }

  group = if (source_mode & 0o040) == 0 { 0 } else { 0o060 }
  others = if (source_mode & 0o004) == 0 { 0 } else { 0o006 }
  0o600 + group + others
}

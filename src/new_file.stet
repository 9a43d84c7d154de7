// Saves a file that's new and whole, or not at all.
import error
import file_changes
import file_details
import io
import system
import ./access
import ./unfinished

// Saves the bytes that `fill` adds, unless anything has that name, even a link. With `may_replace`,
// they can take the place of a regular file other than `source`. Either way, the file is closed to
// whoever can't read `source`. A failure that may leave the new file says so.
pub fn save<E>(
  path: Path,
  source: io.File,
  may_replace: Bool,
  fill: fn(fn([u8]) fails io.Error) fails E | io.Error,
) {
  // This is checked at the commit too, but that's only after all the work.
  is_replacing = io.stat_no_follow(path) is not none
  if is_replacing {
    if not may_replace { fail io.error(path, :exists) }
    confirm_replaceable(path, source)
  }

  // A name that's free has to stay free, even with `may_replace`, so that withdrawing this file
  // can't lose one that came in the meantime.
  options = file_changes.SaveOptions {
    mode: mode_like(access.mode_for_copy(source)),
    overwrite: if is_replacing { :any_file } else { :nothing },
  }

  var is_saved = false
  file_details.with_parent(path, (folder, name) => {
    if unfinished.would_hold(path, folder.handle) {
      fail error.other("the file would be among an unfinished run's files, so put it elsewhere")
    }

    file_changes.with_uncommitted_file_in(folder, name, options, pending => {
      var size: Size = 0
      fill(bytes => {
        end = Size.of(size + bytes.size) else fail io.error(path, :too_large)
        pending.file.write_at(size, bytes) catch reason { fail io.error(path, reason) }
        size = end
      })

      if is_replacing {
        confirm_replaceable(path, source)
        commit_and_keep(pending)
      } else {
        commit_or_withdraw(pending, folder, name)
      }

      is_saved = true
    })
  }) catch e {
    // Once the file and its name are synced, a failure to close them loses nothing.
    if not is_saved { fail e }
  }
}

// Fails if the name belongs to anything but a regular file, or to `source`.
fn confirm_replaceable(path: Path, source: io.File) {
  named = file_details.metadata(path, follow: false) else return
  match named.kind {
    :file => if named.is_same_file(file_details.metadata_of(source)) {
      fail error.other("{path}: it's the capture, which is never replaced")
    }
    :folder => fail io.error(path, :is_folder)
    :link => fail io.error(path, :link)
    else => fail io.error(path, :not_file)
  }
}

// A commit that fails with `other` may have replaced the old file already. Withdrawing the new one
// would then leave neither.
fn commit_and_keep(pending: file_changes.PendingFile) {
  pending.commit() catch e {
    if e.reason is not :other { fail e }
    fail error.other("{e}, so it may be the old file or the new one")
  }
}

// A commit can fail after the file has its name, if the folder can't be synced. The name is then
// taken away again, so that a failed save leaves no file. Any other file of that name stays.
fn commit_or_withdraw(pending: file_changes.PendingFile, folder: io.Folder, name: Str) {
  pending.commit() catch e {
    remove_if_it_is(pending.file, folder, name) catch _ {
      fail error.other("{e}, so it may have been saved")
    }

    fail e
  }
}

fn remove_if_it_is(file: system.OpenFile, folder: io.Folder, name: Str) {
  named = file_details.metadata_in(folder, name) else return
  if named.is_same_file(file_details.metadata_of(file)) {
    file_changes.remove_if_same_in(folder, name, named)
  }
}

// The umask is taken off this later.
fn mode_like(source_mode: Int) -> Int {
  claim 0 < result <= 0o666
  claim if (source_mode & 0o040) == 0 { (result & 0o070) == 0 }
  claim if (source_mode & 0o004) == 0 { (result & 0o007) == 0 }

  group = if (source_mode & 0o040) == 0 { 0 } else { 0o060 }
  others = if (source_mode & 0o004) == 0 { 0 } else { 0o006 }
  0o600 + group + others
}

// Saves a file whole or not at all, under a free name or in an old file's place.
//
// This takes the steps of a save by itself, since file_changes needs an io.Folder, and that can't
// be had for a drop folder, which we may write to but not list.
import error
import file_details
import io
import system { FileName, OpenFile }
import unix
import ./access
import ./parents
import ./unfinished

// Saves the bytes that `fill` adds, unless anything has that name, even a link. With `may_replace`,
// they can take the place of a regular file other than `source`. Either way, the file is closed to
// whoever can't read `source`. A failure that may leave the new file says so.
pub fn save<E>(
  path: Path,
  source: io.File,
  may_replace: Bool,
  fill: fn(fn([u8]) fails io.Error) fails E | io.Error,
) {
  // The file gets its name only once its bytes are on the disk.
  claim before Disk.publish(_, _, _) { last Disk.sync returned :done } except [fill]

  // This is checked as the file gets its name too, but that's only after all the work.
  is_replacing = io.stat_no_follow(path) is not none
  if is_replacing {
    if not may_replace { fail io.error(path, :exists) }
    confirm_replaceable(path, source)
  }

  folder = parents.open_to_change(path)
  name = path.name() else fail io.error(path, :invalid)
  if unfinished.would_hold(path, folder) {
    fail error.other("the file would be among an unfinished run's files, so put it elsewhere")
  }

  // A name that's free has to stay free, even with `may_replace`, so that withdrawing this file
  // can't lose one that came in the meantime.
  overwrite: system.Overwrite = if is_replacing { :any_file } else { :nothing }
  mode = access.mode_for_reprint(source)
  draft = match Disk.draft(folder, name.bytes, overwrite, mode) {
    :ok(file) => file
    :failed(reason) => fail io.error(path, reason)
  }

  {
    write(path, draft, fill)
    if is_replacing { confirm_replaceable(path, source) }
    sync(draft) catch reason { fail io.error(path, reason) }
  } catch e {
    discard(draft)
    _ = Disk.close(draft)
    fail e
  }

  commit(path, draft, folder) catch e {
    // If it replaced an old file, withdrawing the new one would leave neither.
    if is_replacing {
      if e.reason is not :other { fail e }
      fail error.other("{e}, so it may be the old file or the new one")
    }

    withdraw(draft, folder, name) catch _ { fail error.other("{e}, so it may have been saved") }
    fail e
  }

  _ = Disk.close(draft)  // The file and its name are synced, so a failure here loses nothing.
}

fn write<E>(path: Path, draft: OpenFile, fill: fn(fn([u8]) fails io.Error) fails E | io.Error) {
  var size: Size = 0
  fill(bytes => {
    end = Size.of(size + bytes.size) else fail io.error(path, :too_large)
    draft.write_at(size, bytes) catch reason { fail io.error(path, reason) }
    size = end
  })
}

// Fails if the name belongs to anything but a regular file, or to `source`.
fn confirm_replaceable(path: Path, source: io.File) {
  named = file_details.metadata(path, follow: false) else return
  match named.kind {
    :file => if named.is_same_file(file_details.metadata_of(source)) {
      fail error.other("{path}: it's the capture, which is never replaced")
    }
    :folder => fail io.error(path, :is_folder)
    :link => fail io.error(path, :link)
    else => fail io.error(path, :not_file)
  }
}

// Gives the draft its name for good. It may have the name even after a failure, whose reason is
// `other` if it may have replaced a file.
fn commit(path: Path, draft: OpenFile, folder: OpenFile) {
  published = Disk.publish(draft, even_if_canceled: false, stays_open: true)
  if published is not :done {
    discard(draft)
    fail io.error(path, if published is :failed(reason) { reason } else { :other })
  }

  sync_name(draft, folder) catch _ { fail io.error(path, :other) }
}

fn sync(file: OpenFile) {
  if Disk.sync(file, whole: true) is :failed(reason) { fail reason }
}

fn sync_name(file: OpenFile, folder: OpenFile) {
  sync(folder) catch reason {
    match reason {
      :invalid => {}              // This disk never syncs folders.
      :unsupported => sync(file)  // It's a drop folder. Most disks sync a name with its file.
      else => fail reason
    }
  }
}

// Removes the draft's hidden file. If that fails, the next save removes it.
fn discard(draft: OpenFile) { _ = Disk.unlink(draft) }

// Takes the name away again, so that a failed save leaves no file. Any other file of that name
// stays.
fn withdraw(file: OpenFile, folder: OpenFile, name: FileName) {
  claim never uses files except [files.read, FileControl.remove_in, sync_name]

  named = match FileInfo.stat(folder.entry(name.bytes), follow: false) {
    :ok(metadata) => metadata
    :failed(:missing) => return
    :failed(reason) => fail reason
  }

  if not named.is_same_file(file_details.metadata_of(file)) { return }
  if FileControl.remove_in(folder, name.bytes) is :failed(reason) { fail reason }
  sync_name(file, folder)
}

// The steps of saving a file: a hidden draft is written, synced and then given its name.
//
// These go through the Disk port, since file_changes needs an io.Folder, and that can't be had for
// a drop folder, which we may write to but not list.
import error
import file_details
import io
import system { FileName, FsError, OpenFile, Overwrite }
import unix
import ./access
import ./parents
import ./unfinished

// `file` is to become `path`, which is `name` in `folder`.
pub type Draft { path: Path, folder: OpenFile, name: FileName, file: OpenFile }

// After a failed commit, either the name is sure to be as it was, or the draft may have it.
pub type CommitFailure = refused(FsError) | in_doubt

// The draft is closed to whoever can't read `source`. `overwrite` says what it may replace.
pub fn start(path: Path, source: io.File, overwrite: Overwrite) -> Draft {
  folder = parents.open_to_change(path)
  name = path.name() else fail io.error(path, :invalid)
  if unfinished.would_hold(path, folder) {
    fail error.other("the file would be among an unfinished run's files, so put it elsewhere")
  }

  match Disk.draft(folder, name.bytes, overwrite, access.mode_for_reprint(source)) {
    :ok(file) => Draft { path, folder, name, file }
    :failed(reason) => fail io.error(path, reason)
  }
}

// Writes and syncs the bytes that `fill` adds. If anything fails, the draft is discarded.
pub fn Draft.write<E>(self, fill: fn(fn([u8]) fails io.Error) fails E | io.Error) {
  var size: Size = 0
  {
    fill(bytes => {
      end = Size.of(size + bytes.size) else fail io.error(@path, :too_large)
      @file.write_at(size, bytes) catch reason { fail io.error(@path, reason) }
      size = end
    })

    sync(@file) catch reason { fail io.error(@path, reason) }
  } catch e {
    @discard()
    @close()
    fail e
  }
}

// Gives the draft its name for good.
pub fn Draft.commit(self) {
  published = Disk.publish(@file, even_if_canceled: false, stays_open: true)
  if published is not :done {
    @discard()
    fail match published {
      :failed(reason) if reason is not :other => CommitFailure.refused(reason)
      else => CommitFailure.in_doubt  // The port can't say whether the rename happened.
    }
  }

  @sync_name() catch _ { fail CommitFailure.in_doubt }
}

// Takes the name away again, so that a failed save leaves no file. Any other file of that name
// stays.
pub fn Draft.withdraw(self) {
  claim never uses files except [files.read, FileControl.remove_in, Disk.sync]
  claim before FileControl.remove_in(folder, name) {
    folder.id() == @folder.id() and name == @name.bytes
  }

  named = match FileInfo.stat(@folder.entry(@name.bytes), follow: false) {
    :ok(metadata) => metadata
    :failed(:missing) => return
    :failed(reason) => fail reason
  }

  if not named.is_same_file(file_details.metadata_of(@file)) { return }
  if FileControl.remove_in(@folder, @name.bytes) is :failed(reason) { fail reason }
  @sync_name()
}

// The draft has been committed or discarded by now, so a failure here loses nothing.
pub fn Draft.close(self) { _ = Disk.close(@file) }

// Removes the hidden file. If that fails, the next save removes it.
fn Draft.discard(self) {
  claim never uses files except [Disk.unlink]
  claim before Disk.unlink(file) { file.id() == @file.id() }

  _ = Disk.unlink(@file)
}

fn Draft.sync_name(self) {
  sync(@folder) catch reason {
    match reason {
      :invalid => {}               // This disk never syncs folders.
      :unsupported => sync(@file)  // It's a drop folder. Most disks sync a name with its file.
      else => fail reason
    }
  }
}

fn sync(file: OpenFile) {
  if Disk.sync(file, whole: true) is :failed(reason) { fail reason }
}

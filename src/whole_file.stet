// Saves a file whole or not at all, under a free name or in an old file's place.
import error
import file_details
import io
import ./drafts { CommitFailure }

// Saves the bytes that `fill` adds, unless anything has that name, even a link. With `may_replace`,
// they can take the place of a regular file other than `source`. Either way, the file is closed to
// whoever can't read `source`. A failure that may leave the new file says so.
pub fn save<E>(
  path: Path,
  source: io.File,
  may_replace: Bool,
  fill: fn(fn([u8]) fails io.Error) fails E | io.Error,
) {
  // The file gets its name only once its bytes are on the disk.
  claim before Disk.publish(_, _, _) { last Disk.sync returned :done } except [fill]

  // The name is checked as the file gets it too, but that's only after all the work.
  if io.stat_no_follow(path) is none {
    save_new(path, source, fill)
  } else if may_replace {
    save_over(path, source, fill)
  } else {
    fail io.error(path, :exists)
  }
}

fn save_new<E>(path: Path, source: io.File, fill: fn(fn([u8]) fails io.Error) fails E | io.Error) {
  // A name that's free has to stay free, even with `may_replace`, so that withdrawing this file
  // can't lose one that came in the meantime.
  draft = drafts.start(path, source, overwrite: :nothing)
  draft.write(fill)
  draft.commit() catch failure {
    e = error_for(path, failure)
    draft.withdraw() catch _ { fail error.other("{e}, so it may have been saved") }
    fail e
  }

  draft.close()
}

fn save_over<E>(path: Path, source: io.File, fill: fn(fn([u8]) fails io.Error) fails E | io.Error) {
  confirm_replaceable(path, source)
  draft = drafts.start(path, source, overwrite: :any_file)
  draft.write(add => {
    fill(add)
    confirm_replaceable(path, source)  // Something else may have taken the name by now.
  })

  // The old file may be gone, so withdrawing the new one could leave neither.
  draft.commit() catch failure {
    e = error_for(path, failure)
    if failure is :in_doubt {
      fail error.other("{e}, so it may be the old file or the new one")
    }

    fail e
  }

  draft.close()
}

fn error_for(path: Path, failure: CommitFailure) -> io.Error {
  match failure {
    :refused(reason) => io.error(path, reason)
    :in_doubt => io.error(path, :other)
  }
}

// Fails if the name belongs to anything but a regular file, or to `source`.
fn confirm_replaceable(path: Path, source: io.File) {
  named = file_details.metadata(path, follow: false) else return
  match named.kind {
    :file => if named.is_same_file(file_details.metadata_of(source)) {
      fail error.other("{path}: it's the capture, which is never replaced")
    }
    :folder => fail io.error(path, :is_folder)
    :link => fail io.error(path, :link)
    else => fail io.error(path, :not_file)
  }
}

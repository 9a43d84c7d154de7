import system { FakeDisk }

with Fs, Disk, FileInfo, FileControl = FakeDisk.new()

// The source is kept apart, so that the working folder holds only what a test saves.
fn source_with(mode: Int = 0o644) -> io.File {
  if not io.exists("/tmp/source") { io.save("/tmp/source", "source") }
  file_details.chmod("/tmp/source", mode)
  io.open("/tmp/source")
}

fn save_parts(path: Path, source: io.File, may_replace: Bool = false) {
  save(path, source, may_replace, add => {
    add("one ")
    add("two")
  })
}

test "the file holds what was added, and nothing else is left" {
  save_parts("new", source_with(), may_replace: each(false, true))
  expect io.read_text("new") == "one two" and io.list_names(".") == ["new"]
}

test "anything with that name is left as it is" {
  io.save("empty", "")
  io.make_folders("folder")
  file_details.make_symlink("nowhere", "link")
  name = each("empty", "folder", "link")
  expect save_parts("./{name}", source_with()) fails io.Error { reason: :exists, .. }
  expect io.read_text("empty") == "" and io.list_names(".") == ["empty", "folder", "link"]
}

test "so is a file that takes the name during the save" {
  expect save("new", source_with(), may_replace: each(false, true), add => {
    add("ours")
    Fs.write_file("new", "theirs")
  }) fails io.Error { reason: :exists, .. }

  expect io.read_text("new") == "theirs" and io.list_names(".") == ["new"]
}

test "the file is as private as its source" {
  (source_mode, mode) = each((0o600, 0o600), (0o400, 0o600), (0o640, 0o640), (0o755, 0o644))
  save_parts("new", source_with(source_mode))
  expect file_details.metadata("new", follow: false)?.mode == mode
}

test "a source that may have an access list gives no file that others can read" {
  source = source_with(0o644)
  (answer, mode): (FileInfo.read_attributes, Int?) = each(
    (:ok([concat(["user.note"])]), 0o644),
    (:failed(:unsupported), 0o644),
    (:ok([concat(["user.note"]), concat(["system.posix_acl_access"])]), 0o600),
    (:ok([concat(["system.nfs4_acl"])]), 0o600),
    (:failed(:other), none),
  )

  FileInfo.read_attributes.answer_next(answer)
  save_parts("new", source) catch _ {}
  expect file_details.metadata("new", follow: false)?.mode == mode
}

test "a save that fails leaves no file" {
  source = source_with()
  may_replace = each(false, true)
  failing_change = each(0..=12)
  Fs.failing_changes = [failing_change]
  var has_failed = false
  save_parts("new", source, may_replace) catch _ { has_failed = true }
  if failing_change == 12 { expect not has_failed }  // So no change was left out.

  Fs.failing_changes = []
  expect io.list_names(".") == if has_failed { [] } else { ["new"] }
}

test "a path that ends in a slash is never a file's" {
  io.save("file", "old")
  (path, reason): (Path, system.FsError) = each(("new/", :missing), ("file/", :not_folder))
  expect save_parts(path, source_with(), may_replace: true) fails io.Error { reason: found, .. }
    and found == reason
  expect io.read_text("file") == "old" and io.list_names(".") == ["file"]
}

test "a disk that can't sync a folder can still be saved to" {
  source = source_with()
  Fs.can_sync_folders = false
  save_parts("new", source)
  expect io.read_text("new") == "one two"
}

test "after a power cut, a drop folder has what it had or the whole new file" {
  source = source_with()
  io.make_folders("outbox")
  before: Text? = each(none, "old")
  if before is some(text) { io.save("outbox/file", text) }
  file_details.chmod("outbox", 0o1333)

  changes = each(0..=12)
  Disk.power_loss_after = changes
  var has_failed = false
  save_parts("outbox/file", source, may_replace: true) catch _ { has_failed = true }
  if changes == 12 { expect not has_failed }  // So no change was left out.

  Disk.restart(each(0..10))
  after: Text? = if io.exists("outbox/file") { io.read_text("outbox/file") } else { none }
  expect after == before or after == "one two"
}

test "a name that a later save could clear away is refused" {
  io.make_folders(".partial-tree-of-jobs")
  file_details.make_symlink(".partial-tree-of-jobs", "link")
  name = each(".new.af63e64c8601fd8a.saving~", ".partial-tree-of-jobs/new", "link/new")
  expect save_parts(
    system.any_path(name),
    source_with(),
    may_replace: each(false, true),
  ) fails error.Error { .. }
  expect not io.exists(system.any_path(name))
}

test "a file that's replaced leaves none of its bytes or its permissions" {
  io.save("file", each("", "a much longer file"))
  file_details.chmod("file", each(0o000, 0o444, 0o600, 0o4777))
  (source_mode, mode) = each((0o600, 0o600), (0o640, 0o640), (0o755, 0o644))
  save_parts("file", source_with(source_mode), may_replace: true)
  expect io.read_text("file") == "one two" and io.list_names(".") == ["file"]
  expect file_details.metadata("file", follow: false)?.mode == mode
}

test "only a regular file is replaced, even if something else takes its name during the save" {
  io.save("linked", "linked")
  io.save("file", "old")
  (kind, reason): (system.FileKind, system.FsError) =
    each((:folder, :is_folder), (:link, :link), (:pipe, :not_file))
  is_late = each(false, true)
  if not is_late { turn_into("file", kind) }
  expect save("file", source_with(), may_replace: true, add => {
    add("ours")
    if is_late { turn_into("file", kind) }
  }) fails io.Error { path: "file", reason: found, .. } and found == reason

  expect file_details.metadata("file", follow: false)?.kind == kind
  expect io.read_text("linked") == "linked" and io.list_names(".") == ["file", "linked"]
}

fn turn_into(path: Path, kind: system.FileKind) {
  io.remove(path)
  match kind {
    :folder => io.make_folders(path)
    :link => file_details.make_symlink("linked", path)
    else => file_details.make_pipe(path, 0o600)
  }
}

test "the source isn't replaced, even if it takes the name during the save" {
  io.save("source", "source")
  io.save("file", "old")
  source = io.open("source")
  is_late = each(false, true)
  if not is_late { io.rename("source", "file") }
  expect save("file", source, may_replace: true, add => {
    add("ours")
    if is_late { io.rename("source", "file") }
  }) fails error.Error { .. }

  expect io.read_text("file") == "source" and io.list_names(".") == ["file"]
}

test "a replacement that fails leaves the old file, or says that it may have left the new one" {
  source = source_with()
  var late_failures = 0
  for failing_change in 0..=12 {
    io.save("file", "old")
    Fs.failing_changes = [failing_change]
    var message: Text? = none
    save_parts("file", source, may_replace: true) catch e { message = "{e}" }
    if failing_change == 12 { expect message is none }  // So no change was left out.

    Fs.failing_changes = []
    expect io.list_names(".") == ["file"]
    if message is not some(text) {
      expect io.read_text("file") == "one two"
    } else if io.read_text("file") != "old" {
      expect io.read_text("file") == "one two" and text.ends_with("the old file or the new one")
      late_failures += 1
    }
  }

  expect late_failures > 0
}

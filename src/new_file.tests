import system { FakeDisk }

with Fs, Disk, FileInfo, FileControl = FakeDisk.new()

fn save_parts(path: Path, source_mode: Int = 0o644) {
  save(path, source_mode, add => {
    add("one ")
    add("two")
  })
}

test "the file holds what was added, and nothing else is left" {
  save_parts("new")
  expect io.read_text("new") == "one two" and io.list_names(".") == ["new"]
}

test "anything with that name is left as it is" {
  io.save("empty", "")
  io.make_folders("folder")
  file_details.make_symlink("nowhere", "link")
  name = each("empty", "folder", "link")
  expect save_parts("./{name}") fails io.Error { reason: :exists, .. }
  expect io.read_text("empty") == "" and io.list_names(".") == ["empty", "folder", "link"]
}

test "so is a file that takes the name during the save" {
  expect save("new", 0o644, add => {
    add("ours")
    Fs.write_file("new", "theirs")
  }) fails io.Error { reason: :exists, .. }

  expect io.read_text("new") == "theirs" and io.list_names(".") == ["new"]
}

test "the file is as private as its source" {
  (source_mode, mode) = each((0o600, 0o600), (0o400, 0o600), (0o640, 0o640), (0o755, 0o644))
  save_parts("new", source_mode)
  expect file_details.metadata("new", follow: false)?.mode == mode
}

test "a save that fails leaves no file" {
  failing_change = each(0..=12)
  Fs.failing_changes = [failing_change]
  var has_failed = false
  save_parts("new") catch _ { has_failed = true }
  if failing_change == 12 { expect not has_failed }  // So no change was left out.

  Fs.failing_changes = []
  expect io.list_names(".") == if has_failed { [] } else { ["new"] }
}

test "a name that a later save could clear away is refused" {
  io.make_folders(".partial-tree-of-jobs")
  file_details.make_symlink(".partial-tree-of-jobs", "link")
  name = each(".new.af63e64c8601fd8a.saving~", ".partial-tree-of-jobs/new", "link/new")
  expect save_parts(system.any_path(name)) fails error.Error { .. }
  expect not io.exists(system.any_path(name))
}

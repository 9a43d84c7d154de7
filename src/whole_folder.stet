// Saves a folder whole or not at all, under a free name or in an empty folder's place.
import error
import file_details
import file_trees { TreeWriter }
import io
import system
import unix
import ./access { Rights }
import ./parents
import ./unfinished

const set_group_id = 0o2000

table Right   | noun: LogLine {
  owner       | "owner"
  group       | "group"
  access_list | "access list"
}

// Saves the files that `fill` adds. They can take the place of an empty folder, if the new one has
// the same owner, group and access lists, but of nothing else. A failure that may leave the
// new folder says so.
pub fn save<E>(path: Path, fill: fn(edit TreeWriter) fails E | error.Error) {
  parent = parents.open_to_look(path)
  if unfinished.would_hold(path, parent) {
    fail error.other("the folder would be among an unfinished run's files, so put it elsewhere")
  }

  options = system.TreeOptions {
    max_total_bytes: Size.largest(),
    max_entries: Size.largest(),
    mode: 0o666,
    allow_empty_target: true,
  }

  var is_filled = false
  file_trees.save_tree_with(path, options, (edit tree) => {
    confirm_rights_are_kept(path, parent)
    fill(edit tree)
    confirm_rights_are_kept(path, parent)
    is_filled = true
  }) catch error.Error(e) {
    if is_filled and not e.had_no_effect() { fail error.other("{e}, so it may have been saved") }

    // The library refuses another user's folder itself, but only says that it exists.
    if e.code == "exists" and may_be_empty_and_anothers(path) { fail not_kept(path, :owner) }
    fail e
  }
}

fn not_kept(path: Path, right: Right) -> error.Error {
  error.other(
    "{path}: a split replaces the empty folder, and wouldn't keep its {right.noun}, so name a new folder inside it"
  )
}

fn may_be_empty_and_anothers(path: Path) -> Bool {
  found = file_details.metadata(path, follow: false) else return false
  if found.kind is not :folder or found.user == Process.user() { return false }
  io.list_names(path).is_empty() catch io.Error { reason: :denied, .. } { true }
}

// Fails if the folder that's being built would replace an empty one whose rights are different.
fn confirm_rights_are_kept(path: Path, parent: system.OpenFile) {
  name = path.name() else return
  if io.stat_no_follow(path)?.kind != :folder { return }
  folder = io.Folder.open_to_read(path)
  if not folder.list_names().is_empty() { return }

  before = access.rights_of(folder)
  after = new_rights(path, parent, name)
  if after.user != before.user { fail not_kept(path, :owner) }
  if after.group != before.group { fail not_kept(path, :group) }
  if after.lists != before.lists { fail not_kept(path, :access_list) }
}

// Returns the rights of the folder that's being built. They depend on the disk and on what `parent`
// hands down, so they're read from that folder.
fn new_rights(path: Path, parent: system.OpenFile, name: system.FileName) -> Rights {
  tree = unfinished.open_folder_being_built(path, parent, name) else return usual_rights_in(parent)
  access.rights_of(tree)
}

// This goes by what most disks do, for when the new folder can't be found.
fn usual_rights_in(parent: system.OpenFile) -> Rights {
  metadata = file_details.metadata_of(parent)
  hands_down_group = (metadata.mode & set_group_id) != 0
  Rights {
    user: Process.user(),
    group: if hands_down_group { metadata.group } else { Process.group() },
  }
}

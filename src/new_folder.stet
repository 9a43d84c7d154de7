// Saves a folder that's new and whole, or not at all.
import error
import file_trees { TreeWriter }
import io
import system
import unix
import ./unfinished

// Saves the files that `fill` adds. They can take the place of an empty folder, but of nothing
// else.
pub fn save<E>(path: Path, fill: fn(edit TreeWriter) fails E | error.Error) {
  parent = open_parent(path)
  if unfinished.would_hold(path, parent) {
    fail error.other("the folder would be among an unfinished run's files, so put it elsewhere")
  }

  options = system.TreeOptions {
    max_total_bytes: Size.largest(),
    max_entries: Size.largest(),
    mode: 0o666,
    allow_empty_target: true,
  }

  file_trees.save_tree_with(path, options, fill)
}

// Unlike file_details.with_parent, this works for a path that ends in a slash, and in a folder that
// can't be listed.
fn open_parent(path: Path) -> system.OpenFile {
  match FileInfo.open_parent(path, :read) {
    :ok(parent) => parent
    :failed(reason) => fail io.error(path, reason)
  }
}

// Recognizes the hidden files and folders of a run that's working or was killed. A later save may
// remove those, with all that's in them.
import file_trees
import io
import system
import unix

pub fn is_on_path(full_path: Str) -> Bool {
  full_path.split('/').any(name => file_trees.is_unfinished(name))
}

// Whether what's saved at `path` would be among them. `parent` is the folder that would hold it.
pub fn would_hold(path: Path, parent: system.OpenFile) -> Bool {
  name = path.name() else return false  // Nothing can be saved as . or ..
  match FileInfo.real_path_of(parent) {
    :ok(parent_path) => is_on_path(parent_path) or file_trees.is_unfinished(name.bytes)
    :failed(:unsupported) => is_on_path(path.display())  // This is Linux without /proc.
    :failed(reason) => fail io.error(path, reason)
  }
}

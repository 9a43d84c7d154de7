// All that's known of the hidden files and folders of a run that's working or was killed. A later
// save may remove those, with all that's in them, so nothing is read from or saved among them.
//
// A reprint is built in a hidden file beside FILE. A split is built in a folder that's inside a
// hidden one beside FOLDER. Stet's library chooses their names, and clears them away.
import file_details
import file_trees
import io
import system { FileName, OpenFile }
import unix

const hidden_folder_prefix = ".partial-tree-of-"
const max_name_size = 255

// Whether the file at `path` is among them.
pub fn holds(path: Path) -> Bool {
  // An open file may have no full path, if it was deleted or a folder above it is closed to us.
  full_path = io.real_path(path) catch io.Error { reason: :missing | :denied, .. } {
    path.display()
  }

  is_on_path(full_path)
}

// Whether what's saved at `path` would be among them. `parent` is the folder that would hold it.
pub fn would_hold(path: Path, parent: OpenFile) -> Bool {
  name = path.name() else return false  // Nothing can be saved as . or ..
  match FileInfo.real_path_of(parent) {
    :ok(parent_path) => is_on_path(parent_path) or file_trees.is_unfinished(name.bytes)
    :failed(:unsupported) => is_on_path(path.display())  // This is Linux without /proc.
    :failed(reason) => fail io.error(path, reason)
  }
}

fn is_on_path(full_path: Str) -> Bool {
  full_path.split('/').any(name => file_trees.is_unfinished(name))
}

// Opens the folder that this run is building, to become `name` in `parent`. Returns none if that
// name is so long that the hidden folder has one that can't be worked out.
pub fn open_folder_being_built(path: Path, parent: OpenFile, name: FileName) -> io.Folder? {
  hidden_name = concat([hidden_folder_prefix, name.bytes])
  if hidden_name.size > max_name_size { return none }

  var hidden = open_to_read(path, parent, hidden_name)

  // If a killed run's hidden folder can't be removed, the library makes another inside it.
  inner_name = system.decode_file_name(hidden_name)
  while hidden.exists(inner_name) { hidden = hidden.subfolder(inner_name) }

  tree = hidden.list().first_where(entry => entry.stat.kind is :folder)
    else fail io.error(path, :changed)
  hidden.subfolder(tree.name)
}

// Opens a folder that the save of `path` has made beside it, which the limits allow only by way of
// `parent`.
fn open_to_read(path: Path, parent: OpenFile, name: [u8]) -> io.Folder {
  claim never uses files except [files.read, Disk.open, file_details.folder_of]
  claim before Disk.open(_, mode, _) { mode is :read }

  match Disk.open(parent.entry(name), :read, :private) {
    :ok(handle) => file_details.folder_of(io.File.of(handle, path.display()))
    :failed(reason) => fail io.error(path, reason)
  }
}

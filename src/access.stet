// Finds out who may use a file or a folder, including by an access list.
import file_details
import io
import unix

// The attributes that hold a list, on a local disk and on NFS. A folder's default list is the one
// that it hands down to what's made in it.
const list_names: List<Text> = [
  "system.posix_acl_access", "system.posix_acl_default", "system.nfs4_acl",
]

// Returns the permissions that a copy of the file may have. A list can shut out people whom the
// mode lets in, and a copy doesn't get the list, so it's then for its owner alone.
pub fn mode_for_copy(file: io.File) -> Int {
  mode = file_details.metadata_of(file).mode
  if names_of_lists(file).is_empty() { mode } else { mode & 0o700 }
}

// Who a folder belongs to, and the bytes of each access list that it has.
pub data Rights { user: Int, group: Int, lists: Map<Text, List<u8>> = Map() }

pub fn rights_of(folder: io.Folder) -> Rights {
  metadata = file_details.metadata_of(folder)
  var rights = Rights { user: metadata.user, group: metadata.group }
  for name in names_of_lists(folder) {
    rights.lists[name] = match FileInfo.get_attribute(folder.handle, name) {
      :ok(bytes) => bytes
      :failed(reason) => fail folder.error("", reason)
    }
  }

  rights
}

fn names_of_lists(file: any file_details.Opened) -> List<Text> {
  attributes = file_details.attributes(file) catch io.Error { reason: :unsupported, .. } { [] }
  list_names.filter(name => attributes.any(attribute => attribute == name.bytes))
}

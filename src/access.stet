// Decides who may read a copy of the capture, and finds out who may use a folder. The umask is
// taken off a copy's mode later.
import file_details
import io
import unix

// The attributes that hold a list, on a local disk and on NFS. A folder's default list is the one
// that it hands down to what's made in it.
const list_names: List<Text> = [
  "system.posix_acl_access", "system.posix_acl_default", "system.nfs4_acl",
]

// The library that saves job files narrows this itself, much as `open_to_readers_of` does. But it
// keeps the write permission of a group, or of others, who can't read the capture.
pub fn mode_for_job_files(capture: io.File) -> Int { mode_to_pass_on(capture) }

pub fn mode_for_reprint(capture: io.File) -> Int { open_to_readers_of(mode_to_pass_on(capture)) }

// A list can shut out people whom the mode lets in, and a copy doesn't get the list, so it's then
// for its owner alone.
fn mode_to_pass_on(capture: io.File) -> Int {
  mode = file_details.metadata_of(capture).mode
  if names_of_lists(capture).is_empty() { mode } else { mode & 0o700 }
}

fn open_to_readers_of(source_mode: Int) -> Int {
  claim 0 < result <= 0o666
  claim if (source_mode & 0o040) == 0 { (result & 0o070) == 0 }
  claim if (source_mode & 0o004) == 0 { (result & 0o007) == 0 }

  group = if (source_mode & 0o040) == 0 { 0 } else { 0o060 }
  others = if (source_mode & 0o004) == 0 { 0 } else { 0o006 }
  0o600 + group + others
}

// Who a folder belongs to, and the bytes of each access list that it has.
pub data Rights { user: Int, group: Int, lists: Map<Text, List<u8>> = Map() }

pub fn rights_of(folder: io.Folder) -> Rights {
  metadata = file_details.metadata_of(folder)
  var rights = Rights { user: metadata.user, group: metadata.group }
  for name in names_of_lists(folder) {
    rights.lists[name] = match FileInfo.get_attribute(folder.handle, name) {
      :ok(bytes) => bytes
      :failed(reason) => fail folder.error("", reason)
    }
  }

  rights
}

fn names_of_lists(file: any file_details.Opened) -> List<Text> {
  attributes = file_details.attributes(file) catch io.Error { reason: :unsupported, .. } { [] }
  list_names.filter(name => attributes.any(attribute => attribute == name.bytes))
}

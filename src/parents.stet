// Opens the folder that will hold FOLDER or FILE. Each handle is good for that one name, which is
// all that the limits allow. Unlike file_details.with_parent, both ways work in a drop folder,
// which we may write to but not list.
import io
import system { OpenFile }
import unix

// This is for FOLDER. The library makes and syncs that, so we only look at its parent. The path may
// end in a slash.
pub fn open_to_look(path: Path) -> OpenFile {
  match FileInfo.open_parent(path, :read) {
    :ok(parent) => parent
    :failed(reason) => fail io.error(path, reason)
  }
}

// This is for FILE. We give that its name ourselves, and then have to sync its parent, which can't
// be done through `open_to_look`'s handle.
pub fn open_to_change(path: Path) -> OpenFile {
  // The port would drop a slash at the end, and so make a file of what was meant as a folder.
  if path.display().ends_with("/") {
    fail io.error(path, if io.stat_no_follow(path) is none { :missing } else { :not_folder })
  }

  match Disk.open_to_change(:path(path)) {
    :ok(parent) => parent
    :failed(reason) => fail io.error(path, reason)
  }
}

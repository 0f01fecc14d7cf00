// Makes files and folders with their parent's group and permissions, whatever the caller's umask,
// so that the whole team can use them. Each is prepared under another name, or a kill could leave
// one that only its maker can open. Callers hold the pool's lock, so one such name is enough.
import file_details
import io

const draft_name = ".draft"

// The sorted names in a folder, but for a draft that was left there.
pub fn list_names(folder: io.Folder) -> List<Text> {
  folder.list_names().filter(name => name != draft_name)
}

// Opens a file for reading and writing, and makes it if it's missing.
pub fn open_file(parent: io.Folder, name: Str) -> io.File {
  parent.open_to_write(name, create: false) catch io.Error { reason: :missing, .. } {
    parent.remove_tree(draft_name, durable: false)
    _ = file_details.copy_permissions(parent, parent.create_new(draft_name, none), mask: 0o666)
    parent.rename_new(draft_name, name, durable: false)
    parent.open_to_write(name, create: false)
  }
}

// Opens a folder, and makes it if it's missing.
pub fn open_folder(parent: io.Folder, name: Str) -> io.Folder {
  if not parent.exists(name) {
    parent.remove_tree(draft_name, durable: false)
    parent.make_folders(draft_name, durable: false)
    _ = file_details.copy_permissions(parent, parent.subfolder(draft_name))
    parent.rename_new(draft_name, name)
  }

  parent.subfolder(name)
}

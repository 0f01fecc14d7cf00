// Makes files and folders with their parent's group and permissions, whatever the caller's umask,
// so that the whole team can use them. Each is prepared under another name, or a kill could leave
// one that only its maker can open. Callers hold the pool's lock, so one such name is enough.
import file_details
import io

const draft_name = ".draft"

// The sorted names in a folder, but for a draft that was left there.
pub fn list_names(folder: io.Folder) -> List<Text> {
  folder.list_names().filter(name => name != draft_name)
}

fn new_draft(parent: io.Folder) -> io.File {
  parent.remove_tree(draft_name, durable: false)
  draft = parent.create_new(draft_name, none)
  _ = file_details.copy_permissions(parent, draft, mask: 0o666)
  draft
}

// Opens a file for reading and writing, and makes it if it's missing.
pub fn open_file(parent: io.Folder, name: Str) -> io.File {
  parent.open_to_write(name, create: false) catch io.Error { reason: :missing, .. } {
    _ = new_draft(parent)
    parent.rename_new(draft_name, name, durable: false)
    parent.open_to_write(name, create: false)
  }
}

// Replaces a file in one step, though not durably. A swap takes a tenth of the time of a rename
// over the old file, which ext4 takes as a reason to write out the new one.
pub fn save(parent: io.Folder, name: Str, contents: [u8]) {
  new_draft(parent).add(contents)
  if parent.exists(name) and parent.swap(draft_name, name, durable: false) {
    parent.remove(draft_name, durable: false)
  } else {
    parent.rename(draft_name, name, durable: false)
  }
}

// Opens a folder, and makes it if it's missing.
pub fn open_folder(parent: io.Folder, name: Str, durable: Bool = true) -> io.Folder {
  if not parent.exists(name) {
    parent.remove_tree(draft_name, durable: false)
    parent.make_folders(draft_name, durable: false)
    _ = file_details.copy_permissions(parent, parent.subfolder(draft_name))
    parent.rename_new(draft_name, name, durable)
  }

  parent.subfolder(name)
}

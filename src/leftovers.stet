// Removes the hidden files that stopped runs left for a picture.
//
// The library writes a picture to a hidden file, and locks a byte of it until it's renamed. Saves
// that overlap get numbered names, and a save only clears the one that it's about to use. Its
// `remove_temps` would clear them all, but those of other pictures too.
import file_details
import fnv
import io
import system

// What can't be removed is left, since that's no reason for a run to fail.
pub fn remove_for(picture: Path) {
  // It only removes this picture's hidden files, and none that a run has locked.
  claim before io.Folder.remove(_, removed, _) {
    last is_hidden_name(name, _) returned true and name == removed
  }

  claim before io.Folder.remove(_, _, _) {
    last Disk.lock(_, at, _, mode) returned :done
      and at == system.in_use_byte
      and mode is :exclusive
  }

  // It reads no file's contents, and writes nothing.
  claim never uses files except [
    file_details.resolve_link,
    file_details.with_parent,
    io.Folder.list_names,
    io.Folder.open_to_write,
    io.Folder.stat,
    io.File.stat,
    Disk.lock,
    io.Folder.remove,
  ]

  // It only opens the picture's folder, and lists none below that.
  claim before file_details.resolve_link(path) { identical(path, picture) }
  claim before file_details.with_parent(path, _) {
    any file_details.resolve_link returned target { identical(path, target) }
  }

  claim before io.Folder.list_names(_, below) { below == "" }

  // In there, it only opens or looks up the hidden files, and creates nothing.
  claim before io.Folder.stat(_, looked_up) {
    last is_hidden_name(name, _) returned true and name == looked_up
  }

  claim before io.Folder.open_to_write(_, opened, create, _, _) {
    last is_hidden_name(name, _) returned true and name == opened and not create
  }

  // If the picture is a link, they're beside the file that it leads to.
  file_details.with_parent(file_details.resolve_link(picture), (folder, own) => {
    for name in folder.list_names() {
      if is_hidden_name(name, own) {
        remove_unless_in_use(folder, name) catch _ {}
      }
    }
  }) catch _ {}
}

fn remove_unless_in_use(folder: io.Folder, name: Str) {
  file = folder.open_to_write(name, create: false)
  if Disk.lock(file.handle, system.in_use_byte, 1, :exclusive) is not :done { return }

  // Its run may have finished since it was opened, and another may have taken the name. While the
  // lock is held, that can't happen.
  if folder.stat(name) is some(named) and named.is_same_file(file.stat()) {
    folder.remove(name, durable: false)
  }
}

// A hidden name has all of a picture's name that's shorter than this.
const long_name = 200

// Whether a name is like .poster.ppm.f675fa3f71bb6031-2.saving~, for this picture.
fn is_hidden_name(name: Str, picture: Str) -> Bool {
  whole = system.raw_name_bytes(picture)
  bytes = system.raw_name_bytes(name)
  middle = bytes.strip_prefix(".")?.strip_suffix(".saving~") else return false
  (start, some(tag)) = middle.cut_last('.') else return false
  (hash, number) = tag.cut('-')
  if number is some(digits) and digits.parse_digits(10) is none { return false }
  if whole.size < long_name {
    start == whole and hash.size == 16 and hash.all(c => c is '0'..='9' | 'a'..='f')
  } else {
    whole.starts_with(start) and hash == fnv.hash_64(whole.lower_ascii()).hex(16).bytes
  }
}

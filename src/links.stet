// A copy that's made of hard links, as by `cp -al`, shares its files with the board. That does no
// harm for runs, which never change. But the log and its mark are written in place, so a writer
// replaces one that's shared. That leaves the old file to the copy, which may then write to it.
import file_details
import io

// The answer lasts while writers are locked out, since no copy may be taken then.
pub fn is_shared(file: io.File) -> Bool { file_details.metadata_of(file).links > 1 }

// Returns what `read` finds in a file that was the board's throughout, or none if there's no such
// file.
pub fn read_own<T: Owned, E>(
  folder: io.Folder,
  name: Str,
  read: fn(io.File) -> T fails E | io.Error,
) -> T? {
  loop {
    file = folder.open(name) catch io.Error { reason: :missing | :is_folder, .. } { return none }
    contents = read(file)
    if folder.stat(name) is some(named) and named.is_same_file(file.stat()) { return contents }
  }
}

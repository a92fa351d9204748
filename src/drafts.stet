// Every file that a board gains or replaces is written as a draft, and then renamed. A draft has
// the log's permissions, owner and group before it has any contents, whoever the user is and
// whatever their umask. If they may not give it the group, it has narrower permissions instead.
//
// Writers have to be locked out, since there's one name for a draft.
import file_trees
import io
import ./log

// It's named as a save's hidden file is, so that any release's `create` and `compact` know it for
// one.
pub const file_name = ".draft.0000000000000000.saving~"

expect file_trees.is_unfinished(file_name)

// After a crash the file is the old one or the new. It's durable when this returns.
pub fn save(folder: io.Folder, name: Str, contents: [u8]) {
  claim if succeeds {
    last io.Folder.stage(_, _, staged) returned _ and staged == contents and was_published(name)
  }

  prepare(folder)
  folder.stage(log.file_name, contents, at: file_name, durable: false)
  publish(folder, name)
}

// Like `save`, with the bytes that `fill` adds. If that fails, no file is left.
pub fn save_with<E>(
  folder: io.Folder,
  name: Str,
  fill: fn(fn([u8]) fails io.Error) fails E | io.Error,
) {
  claim if succeeds { io.Folder.stage_with returned _ and was_published(name) }

  prepare(folder)
  folder.stage_with(log.file_name, at: file_name, durable: false, fill: fill)
  publish(folder, name)
}

spec fn was_published(name: Str) -> Bool {
  last io.Folder.rename(_, from, to) returned _ and from == file_name and to == name
}

fn prepare(folder: io.Folder) {
  refuse_unless_log_is_writable(folder)

  // A killed writer may have left a draft.
  folder.remove(file_name, durable: false)
}

// A rename only needs the right to write the folder, so a user who may not write the log could
// still replace it. Opening the log fails for that user, which is all that it's opened for. There's
// no log yet during a `create`.
fn refuse_unless_log_is_writable(folder: io.Folder) {
  _ = folder.open_to_write(log.file_name, create: false) catch io.Error { reason: :missing, .. } {}
}

// The rename syncs the contents first, and then the name.
fn publish(folder: io.Folder, name: Str) {
  folder.rename(file_name, name) catch e {
    folder.remove(file_name, durable: false) catch _ {}  // The first failure is the one to report.
    fail e
  }
}

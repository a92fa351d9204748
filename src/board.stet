// The commands that change a board. Each locks out other writers, and then reads the board, decides
// on its changes (decisions.stet) and saves them (saving.stet).
import file_trees
import io
import ./decisions { Outcome, Submission }
import ./drafts
import ./entries { Changes, NewName, Player }
import ./frames { Damaged }
import ./log { Manifest, Settings }
import ./marks
import ./queueing
import ./renames
import ./saving
import ./snapshots { Snapshot }
import ./statuses { Action, Status }

pub data NotEmpty { folder: Text }

pub NotEmpty is Shown {
  fn text(self) -> Text { "{@folder} isn't empty" }
}

// The folder has to be empty, since a board takes the files in it for its own.
pub fn create(folder: io.Folder, settings: Settings) {
  claim before io.Folder.list_names(_, _) { has_locked_out_writers() }

  _lock = queueing.lock(folder)
  if not folder.list_names().all(name => is_half_made(folder, name)) {
    fail NotEmpty { folder: folder.name }
  }

  marks.start(folder, marks.blank)
  saving.start_log(folder, Manifest { settings, is_marked: true })
}

// Returns whether this file could be left by a `create` that was stopped before it saved the log.
fn is_half_made(folder: io.Folder, name: Str) -> Bool {
  if name != marks.file_name { return file_trees.is_unfinished(name) }
  mark = marks.read(folder) catch Damaged(_) { return false }
  mark == marks.blank
}

// Applies the submissions in order, all or none, and returns their outcomes once they're durable.
pub fn submit(folder: io.Folder, submissions: [Submission]) -> List<Outcome> {
  claim if succeeds { saving.save returned _ }
  claim before Snapshot.open(_) { has_locked_out_writers() }
  claim before saving.save(_, _, changes) {
    last decisions.on_scores returned (decided, _) and changes == decided
  }

  _lock = queueing.lock(folder)
  snapshot = Snapshot.open(folder)
  (changes, outcomes) = decisions.on_scores(snapshot, submissions)
  saving.save(folder, snapshot, changes)
  outcomes
}

// Does this to each player in order, to all or none. Once that's durable, it returns the status
// that each had just before.
pub fn moderate(folder: io.Folder, action: Action, players: [Player]) -> List<Status> {
  claim if succeeds { saving.save returned _ }
  claim before Snapshot.open(_) { has_locked_out_writers() }
  claim before saving.save(_, _, changes) {
    last decisions.on_action returned (decided, _) and changes == decided
  }

  _lock = queueing.lock(folder)
  snapshot = Snapshot.open(folder)
  var (changes, found) = decisions.on_action(snapshot, action, players)
  saving.save(folder, snapshot, changes)

  // A name that comes again meets what its first mention left.
  players.map(player => {
    edit status = found.get(player) else panic("each player was looked up")
    replace(edit status, status.after(action))
  })
}

// Moves a listed score to a name that's free, and returns once that's durable.
pub fn rename(folder: io.Folder, old_name: Player, new_name: NewName) -> renames.Outcome {
  claim if succeeds and result is :renamed(_) { saving.save returned _ }
  claim before Snapshot.open(_) { has_locked_out_writers() }

  // What's saved and answered is what was decided for these names, and a refusal saves nothing.
  claim if succeeds {
    last decisions.on_rename(_, from, to) returned (_, decided)
      and from == old_name
      and to == new_name
      and result == decided
  }

  claim before saving.save(_, _, changes) {
    last decisions.on_rename returned (decided, outcome)
      and changes == decided
      and outcome is :renamed(_)
  }

  _lock = queueing.lock(folder)
  snapshot = Snapshot.open(folder)
  (changes, outcome) = decisions.on_rename(snapshot, old_name, new_name)
  if outcome is :renamed(_) {
    saving.save(folder, snapshot, changes)
  } else {
    // A refusal writes nothing. But it may be due to an earlier try that was killed before it could
    // sync, and a power cut shouldn't undo that now.
    var appender = folder.open_appender(log.file_name)
    appender.sync()
  }

  outcome
}

// Merges the log and every run into one run, which then has only the live entries and bans.
pub fn compact(folder: io.Folder) {
  claim before Snapshot.open(_) { has_locked_out_writers() }
  claim before io.Folder.remove(_, path, _) {
    path == drafts.file_name or saving.start_log returned _
  }

  _lock = queueing.lock(folder)
  saving.flush(folder, Snapshot.open(folder), Changes {}, kept: 0)

  // What a killed writer had partly written may have the name of a player who was removed since.
  for file in folder.list() {
    if file.stat.kind is :file and file_trees.is_unfinished(file.name) { folder.remove(file.name) }
  }
}

// That the lock is then held to the end is only tested.
spec fn has_locked_out_writers() -> Bool {
  any io.Folder.lock(_, _, is_shared) returned _ { not is_shared }
}

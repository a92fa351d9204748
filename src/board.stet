// Everything that changes a board's folder. Writers take turns by a lock on the folder.
import file_trees
import io
import ./entries { Entry, Player, Record }
import ./log { Manifest, Settings }
import ./ranking { Ranking }
import ./snapshots { NoBoard, Snapshot }

pub data Submission { player: Player, score: Int }

// What came of a submission. The number is the player's best score from before it.
pub type Outcome = joined | improved(Int) | kept(Int)

pub data NotEmpty { folder: Text }

pub NotEmpty is Shown {
  fn text(self) -> Text { "{@folder} isn't empty" }
}

// The folder has to be missing or empty, since a board takes the files in it for its own.
pub fn create(folder: Path, settings: Settings) {
  io.make_folders(folder)
  _lock = lock(folder)
  if not io.list_names(folder).all(name => file_trees.is_unfinished(name)) {
    fail NotEmpty { folder: "{folder}" }
  }

  io.save("{folder}/{log.file_name}", log.start(Manifest { settings }))
}

// Applies the submissions in order, all or none, and returns their outcomes once they're durable.
pub fn submit(folder: Path, submissions: [Submission]) -> List<Outcome> {
  _lock = lock(folder)
  snapshot = Snapshot.open(folder)
  (records, outcomes) = judge(snapshot, submissions)
  append(folder, snapshot.log, records)
  outcomes
}

fn lock(folder: Path) -> io.Lock {
  io.lock("{folder}/") catch io.Error { reason: :missing, .. } {
    fail NoBoard { folder: "{folder}" }
  }
}

// Returns the records to save, and each submission's outcome. Players are looked up in the order
// of their names, so that a batch reads each block at most once.
fn judge(snapshot: Snapshot, submissions: [Submission]) -> (List<Record>, List<Outcome>) {
  var ranking = Ranking.new(snapshot.runs), records = List<Record>()
  var outcomes = List.filled(submissions.size, Outcome.joined)
  first_turn = snapshot.log.next_turn()

  var positions = List.filled_by(submissions.size, at => at)
  positions.sort_by(at => submissions[at].player[..])
  for attempts in positions.chunks_by(at => submissions[at].player[..]) {
    player = submissions[attempts[0]].player[..]
    saved = ranking.entry_of(player)
    var best = saved
    for at in attempts {
      attempt = Entry { player, score: submissions[at].score, turn: first_turn + at }
      next = entries.best_after(best, attempt)
      if best is some(held) {
        outcomes[at] = if next == held { :kept(held.score) } else { :improved(held.score) }
      }

      best = next
    }

    records.append(entries.replacement(saved, best else panic("each player has an attempt")))
  }

  (records, outcomes)
}

fn append(folder: Path, contents: log.Contents, records: [Record]) {
  claim if succeeds { io.Appender.sync returned _ }
  claim before io.Appender.add(_, _) { io.Appender.sync returned _ }

  var appender = io.open_appender("{folder}/{log.file_name}")
  appender.cut_to(contents.end)

  // A writer may have been killed before its sync. What it left has to be durable before anything
  // is added after it, or a score is refused because of it.
  appender.sync()
  if records.is_empty() { return }
  appender.add(contents.frame_for(records))
  appender.sync()
}

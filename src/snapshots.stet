// A board as it was at one moment. Runs never change, and an open file outlives its name, so a
// snapshot stays whole without a lock, whatever is written or merged later.
import io
import ./log
import ./runs { Run }

// `runs` has those that the log names, and then one with the log's own records.
pub type Snapshot { pub readonly log: log.Contents, pub readonly runs: List<Run> }

pub data NoBoard { folder: Text }

pub NoBoard is Shown {
  fn text(self) -> Text { "there's no leaderboard in {@folder}" }
}

pub fn Snapshot.open(folder: Path) -> Snapshot {
  contents = read_log(folder)
  var stored = contents.manifest.runs.map(summary => Run.open(folder, summary))
  stored.push(Run.of(contents.records))
  Snapshot { log: contents, runs: stored }
}

fn read_log(folder: Path) -> log.Contents {
  file = io.open("{folder}/{log.file_name}") catch io.Error { reason: :missing, .. } {
    fail NoBoard { folder: "{folder}" }
  }

  // This waits out an append, whose records would be taken back if its sync failed.
  file.lock(shared: true)
  contents = file.read_all()
  file.unlock()
  log.parse(contents, file.name)
}

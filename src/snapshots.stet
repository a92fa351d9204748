// A board as it was at one moment. Runs never change, and an open file outlives its name, so a
// snapshot stays whole without a lock, whatever is written or merged later.
import io
import ./frames { Damaged }
import ./log
import ./marks
import ./runs { Run }

// `runs` has those that the log names, and then one with the log's own records.
pub type Snapshot { pub readonly log: log.Contents, pub readonly runs: List<Run> }

pub data NoBoard { folder: Text }

pub NoBoard is Shown {
  fn text(self) -> Text { "there's no leaderboard in {@folder}" }
}

pub fn Snapshot.open(folder: io.Folder) -> Snapshot {
  claim if succeeds {
    last marks.read returned saved and has_all_scores(result.log, saved)
  }

  var contents = read_whole_log(folder)
  loop {
    invariant last marks.read returned saved and has_all_scores(contents, saved)

    var opened = contents.manifest.runs.map(summary => Run.open(folder, summary)) catch e {
      if e.reason is not :missing { fail e }

      // A merge removes its runs once it has replaced the log. If there was none, a run is lost.
      latest = read_whole_log(folder)
      if latest.manifest.generation == contents.manifest.generation {
        fail Damaged { file: folder.name, problem: "{e.path} is missing" }
      }

      contents = latest
      continue
    }

    opened.push(Run.of(contents.records))
    return Snapshot { log: contents, runs: opened }
  }
}

pub fn Snapshot.into_runs(take self) -> List<Run> { take @runs }

spec fn has_all_scores(contents: log.Contents, saved: marks.Mark?) -> Bool {
  if saved is some(mark) { contents.has_reached(mark) }
}

fn read_whole_log(folder: io.Folder) -> log.Contents {
  // The mark is read first, so that a writer who comes in between can only put the log ahead of it.
  saved = marks.read(folder)
  contents = read_log(folder)
  if saved is some(mark) and not contents.has_reached(mark) {
    fail Damaged { file: folder.name, problem: "its log lacks scores that were saved" }
  }

  contents
}

fn read_log(folder: io.Folder) -> log.Contents {
  claim before io.File.read_all(_, _) { io.File.lock returned _ and io.File.unlock never called }

  file = folder.open(log.file_name) catch io.Error { reason: :missing | :is_folder, .. } {
    fail NoBoard { folder: folder.name }
  }

  // This waits out an append, whose records would be taken back if its sync failed.
  file.lock(shared: true)
  contents = file.read_all()
  file.unlock()
  log.parse(contents, file.name)
}

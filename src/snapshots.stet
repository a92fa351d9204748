// A board as it was at one moment. Runs never change, and an open file outlives its name, so a
// snapshot stays whole without a lock, whatever is written or merged later.
import io
import ./frames { Damaged }
import ./links
import ./log
import ./marks { Mark }
import ./runs { Run }

// `runs` has those that the log names, and then one with the log's own records.
pub type Snapshot { pub readonly log: log.Contents, pub readonly runs: List<Run> }

pub data NoBoard { folder: Text }

pub NoBoard is Shown {
  fn text(self) -> Text { "there's no leaderboard in {@folder}" }
}

pub fn Snapshot.open(folder: io.Folder) -> Snapshot {
  claim if succeeds {
    last marks.read returned saved and has_all_scores(result.log, saved)
  }

  var contents = read_whole_log(folder)
  loop {
    var opened = contents.manifest.runs.map(summary => Run.open(folder, summary)) catch e {
      if e.reason is not :missing { fail e }

      // A merge removes its runs once it has replaced the log. If there was none, a run is lost.
      latest = read_whole_log(folder)
      if latest.manifest.generation == contents.manifest.generation {
        fail Damaged { file: folder.name, problem: "{e.path} is missing" }
      }

      contents = latest
      continue
    }

    opened.push(Run.of(contents.changes))
    return Snapshot { log: contents, runs: opened }
  }
}

pub fn Snapshot.into_runs(take self) -> List<Run> { take @runs }

spec fn has_all_scores(contents: log.Contents, saved: Mark?) -> Bool {
  if saved is some(mark) { contents.has_reached(mark) } else { not contents.manifest.is_marked }
}

fn read_whole_log(folder: io.Folder) -> log.Contents {
  claim if succeeds {
    last marks.read returned saved and has_all_scores(result, saved)
  }

  loop {
    // The mark is read first, so that a writer who comes in between only puts the log ahead of it.
    saved = marks.read(folder)
    contents = read_log(folder) else {
      if not has_held_board(folder, saved) { fail NoBoard { folder: folder.name } }
      fail_if_still_missing(folder, log.file_name)
      continue
    }

    if saved is some(mark) and not contents.has_reached(mark) {
      fail Damaged { file: folder.name, problem: "its log lacks scores that were saved" }
    }

    if saved is not none or not contents.manifest.is_marked { return contents }
    fail_if_still_missing(folder, marks.file_name)
  }
}

fn has_held_board(folder: io.Folder, saved: Mark?) -> Bool {
  (saved is some(mark) and mark != marks.blank) or folder.list().any(entry => {
    entry.stat.kind is not :folder and runs.generation_of(entry.name) is not none
  })
}

// A writer may have made the file since a reader looked for it. None ever removes one of these.
fn fail_if_still_missing(folder: io.Folder, name: Str) {
  if folder.stat(name)?.kind != :file {
    fail Damaged { file: folder.name, problem: "{folder.name_of(name)} is missing" }
  }
}

fn read_log(folder: io.Folder) -> log.Contents? {
  claim never uses files except [read_between_appends, io.Folder.open, io.Folder.stat, io.File.stat]

  contents = try links.read_own(folder, log.file_name, read_between_appends)
  log.parse(contents, folder.name_of(log.file_name))
}

fn read_between_appends(file: io.File) -> List<u8> {
  claim before io.File.read_all(_, _) { io.File.lock returned _ and io.File.unlock never called }

  // This waits out an append, whose records would be taken back if its sync failed.
  file.lock(shared: true)
  contents = file.read_all()
  file.unlock()
  contents
}

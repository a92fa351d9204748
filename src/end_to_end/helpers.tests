// The boards, commands and checks that the tests in this folder share. Those tests run the real
// main on a simulated machine, and each file has one subject.
import codec
import file_details
import io
import sim
import server/scenarios {
  CommandResult, main_host, read_file_bytes, remove_file, run_command, write_file,
}
import ../entries
import ../log
import ../main { with_machine }

// Runs a command on the board, and returns what it printed. It has to succeed.
pub fn output_of(command: Str, input: Str = "") -> Text {
  outcome = run_command("board {command}", input: input)
  expect outcome == CommandResult { stdout: outcome.stdout }
  outcome.stdout
}

pub fn refusal(exit_code: Int, message: Str) -> CommandResult {
  CommandResult { exit_code, stderr: "leaderboard: {message}\n" }
}

pub fn numbered_players(count: Int) -> Text {
  List.filled_by(count, at => "p{at + 1} {at + 1}\n").join("")
}

// The board has tiny blocks, so that a few scores make trees with branches.
pub fn with_board(scores: [Str], log_limit: Int = 4, scene: fn()) {
  with_machine(() => {
    _ = output_of("create --block-size 2 --log-limit {log_limit}")
    for score in scores { _ = output_of("submit {score}") }
    scene()
  })
}

// These leave a run of five records and a log of two. So a new player's addition is appended, and
// so is one improvement, while two improvements cause a flush and a merge.
pub const busy_board: List<Text> = ["a 1", "b 2", "c 3", "d 4", "e 5", "a 6"]

// This leaves b and x banned in a run, and c's removal in the log. A command then flushes
// only if it changes several players.
pub fn with_bans(scene: fn()) {
  with_board(busy_board, () => {
    _ = output_of("ban b x") + output_of("compact") + output_of("remove c")
    scene()
  })
}

// The release before marks saved this for a 6 and b 2, with a log limit of 4.
const unmarked_log = """
  EwAAAAAAAABv0KEmwJGjg4Q2BA4TS2cJ9wCCegWifQIEAGAXAAAAAAAAABsgQnC66OrggbaSoQJQHVA7g7pCMUOZ7wYA
  QWHAfSwEAAAAAAAAAH6Hd45FRzK9gbaSYBcAAAAAAAAA6gewWHgQh5CBtpKhAlAdUDuDukIxQ5nvAgFBYsB9LAQAAAAA
  AAAAfod3jpkiorWBtpJg
  """

pub fn with_unmarked_board(scene: fn()) {
  with_machine(() => {
    write_file("board/log", codec.from_base64(unmarked_log) else panic("it's base64"))
    scene()
  })
}

// Makes a board that has just this player, with a score of 1, as a release with no limit could.
pub fn with_long_name(player: Str, scene: fn()) {
  manifest = log.Manifest { settings: log.Settings { log_limit: 4, block_size: 2 } }
  entry = entries.Entry { player, score: 1, turn: 0 }
  var saved = log.start(manifest)
  saved += manifest.batch_frame(
    entries.Changes { listed: entries.replacement(none, entry) },
    saved.size,
  )
  saved += manifest.receipt_frame(saved.size)
  with_machine(() => {
    write_file("board/log", saved)
    _ = output_of("import")  // This gives it its mark.
    scene()
  })
}

// What a command does to `busy_board`. One that merges rewrites the run.
pub type Effect = reads | saves_nothing | appends | merges

pub table Use  | command: Str              | effect: Effect | input: Str = "" {
  rank         | "rank c --behind 1"       | :reads
  page         | "page --from 4 --count 2" | :reads
  stats        | "stats"                   | :reads
  join         | "submit f 3"              | :appends
  improve      | "submit b 6"              | :appends
  keep         | "submit a 6"              | :saves_nothing
  fall_short   | "submit e 4"              | :saves_nothing
  small_import | "import"                  | :appends       | "f 3\nc 1\n"
  merge        | "import"                  | :merges        | "b 7\nc 7\n"
  compact      | "compact"                 | :merges
  ban          | "ban d"                   | :merges
  unban        | "unban d"                 | :saves_nothing
  remove       | "remove e"                | :appends
  rename       | "rename c z"              | :appends
}

pub type Write = Use where it.effect is not :reads

pub type FewWrites = List<Write> where 1 <= it.size <= 3

// The ways that scores are saved, for the tests that are too slow to try every write.
pub const score_writes: List<Use> = [:join, :improve, :keep, :merge, :compact]

pub fn Use.line(self, folder: Str = "board") -> Text { "{folder} {@command}" }

pub fn Use.run_on(self, folder: Str) -> CommandResult { run_command(@line(folder), input: @input) }

// These all need a board, so `create` isn't among them.
pub const commands: List<Text> = [
  "submit a 9", "submit a -9", "import", "rank a", "page", "stats", "compact", "verify",
  "ban a", "unban a", "remove a", "bans", "rename a z", "rename z a",
]

// These show a board's state, for a check that compares it.
pub const reads: List<Text> = ["board page", "board verify"]

pub const ban_reads: List<Text> = ["board page", "board bans", "board verify"]

// A second try may flush where the first appended, and its mark is then another one.
pub const ignored_files: List<Text> = ["board/log-mark"]

pub data Access { mode: Int, user: Int, group: Int }

pub data SavedFile { contents: List<u8>, access: Access }

// Returns the files in and below a folder, in the order of their names. The fake disk's own map
// won't do, since it has a linked file under just one of its names.
pub fn files_of(folder: Str) -> Map<Text, SavedFile> {
  main_host().edit_disk((edit disk) => with Fs, Disk, FileInfo, FileControl = edit disk {
    var files = Map<Text, SavedFile>()
    add_files(edit files, io.Folder.open_to_read("./{folder}"), "")
    files
  })
}

fn add_files(edit files: Map<Text, SavedFile>, folder: io.Folder, prefix: Str) {
  :ok(found) = FileInfo.read_folder(folder.handle) else panic("it's a folder")
  for name in found.map(entry => entry.text()).sorted() {
    if folder.stat(name)?.kind == :folder {
      add_files(edit files, folder.subfolder(name), "{prefix}{name}/")
      continue
    }

    file = folder.open(name)
    details = file_details.metadata_of(file)
    files["{prefix}{name}"] = SavedFile {
      contents: file.read_exact(0, file.size()) else panic("it's whole"),
      access: Access { mode: details.mode, user: details.user, group: details.group },
    }
  }
}

pub fn write_files(folder: Str, files: Map<Text, SavedFile>) {
  for name, file in files { write_file("{folder}/{name}", file.contents) }
}

pub fn log_bytes() -> List<u8> { read_file_bytes("board/log") else panic("there's no log") }

pub fn copy_by_bytes(to: Str) { write_files(to, files_of("board")) }

// Does what `cp -al board copy; sync` does.
pub fn copy_by_links() {
  files = files_of("board")
  write_file("copy/placeholder", "")
  remove_file("copy/placeholder")
  main_host().edit_disk((edit disk) => with Fs, Disk, FileInfo, FileControl = edit disk {
    for name, _ in files { file_details.make_hard_link("board/{name}", "copy/{name}") }
    expect Disk.sync_parent("copy/log") is :done
  })
}

// Every command has to find the board damaged, and leave it as it is.
pub fn expect_damage() {
  before = files_of("board")
  for command in commands {
    outcome = run_command("board {command}")
    expect outcome == CommandResult { exit_code: 4, stderr: outcome.stderr }
    expect outcome.stderr.contains(" is damaged: ")
  }

  expect run_command("board create") == refusal(2, "board isn't empty")
  expect files_of("board") == before
}

// No command here makes this many file operations.
const last_pause = 120

// The test runs once for each of the command's file operations, and `meanwhile` is called while
// it's paused there. Its result is none in the runs where the command has ended by then.
pub fn pause_at_each_operation<T>(
  line: Str,
  meanwhile: concurrent fn(Int) -> T,
) -> (CommandResult, T?) {
  operation = each(1..=last_pause)
  (outcome, answer) = sim.pause_at_file_operation(operation, 1s, () => run_command(line), meanwhile)
  if answer is not none { expect operation < last_pause }
  (outcome, answer)
}

pub fn kill_at_each_operation(line: Str) {
  _ = pause_at_each_operation(line, caller => sim.kill(caller))
}

// The command that drives the engine.
import cli
import file_details
import io
import system
import ./bans { Bans }
import ./board
import ./decisions { Submission }
import ./drafts
import ./entries { NewName, Player }
import ./frames { Damaged }
import ./importing
import ./links
import ./log { Settings }
import ./ranking { Ranking }
import ./runs { BlockSize }
import ./snapshots { Snapshot }
import ./statuses { Action, Status }
import ./verifying

// Keeps a leaderboard in a folder, and tells any player their exact place.
data Options { folder: cli.File, command: Command }

type Command =
  | create(CreateOptions)                // make an empty board
  | submit(player: NewName, score: Int)  // save a score, if it's the player's best
  | import_scores(ImportOptions)         // submit each line of standard input, as PLAYER SCORE
  | rank(player: Player, RankOptions)    // show a player's place, and who is just ahead
  | page(PageOptions)                    // list the players from a given place
  | rename(old: Player, new: NewName)    // move a player's score to a new name
  | ban(player: Players)                 // hold each player's score aside, and refuse any more
  | unban(player: Players)               // lift each player's ban, and put their score back
  | remove(player: Players)              // delete each player's score for good
  | bans                                 // list the banned players, and their held scores
  | stats                                // count the players, and the records in each file
  | compact                              // merge everything into one run
  | verify                               // read every block, and check every rank and ban

data CreateOptions {
  log_limit: Size = 2048,       // flush the log when it would have more than N records
  block_size: BlockSize = 128,  // put N records in each block
}

data ImportOptions {
  batch: importing.BatchSize = 250_000,  // save after every N scores
}

data RankOptions {
  ahead: Size = 1,   // show N players who are ahead
  behind: Size = 0,  // show N players who are behind
}

data PageOptions {
  from: Place = 1,   // start at place N
  count: Size = 10,  // list N players
}

type Players = List<Player> where it.size > 0
type Place = Int where 1 <= it <= Size.largest()

Options is cli.Cli { folder as "FOLDER", command as "COMMAND" }
Command is cli.Cli { import_scores as "import" }

// Why a command can't be done with a name.
table Obstacle   | exit_code: u8 {
  unknown_player | 1  // Its entry was asked for, and it has none.
  banned_player  | 1  // Its entry was asked for, and a ban keeps it off the board.
  banned_name    | 5  // A score was to be listed under it.
  taken_name     | 6
}

data Refusal { name: Text, obstacle: Obstacle }

Refusal is Shown {
  fn text(self) -> Text {
    match @obstacle {
      :unknown_player => "{@name} isn't on the board"
      :banned_player | :banned_name => "{@name} is banned"
      :taken_name => "the name {@name} is taken"
    }
  }
}

data NotFolder { path: Text }

NotFolder is Shown {
  fn text(self) -> Text { "{@path} isn't a folder" }
}

fn submit(folder: io.Folder, player: NewName, score: Int) {
  claim before io.with_stdout(_) { board.submit returned _ }

  outcomes = board.submit(folder, [Submission { player, score }])
  print_line(match outcomes[0] {
    :joined => "joined with {score}"
    :improved(previous) => "improved from {previous} to {score}"
    :kept(best) => "kept {best}"
    :refused => fail Refusal { name: player, obstacle: :banned_name }
  })
}

fn import_scores(folder: io.Folder, options: ImportOptions) {
  claim before io.with_stdout(_) { importing.submit_lines returned _ }

  tally = importing.submit_lines(folder, io.stdin(), options.batch)
  refusals = if tally.refused > 0 { ", {tally.refused} refused" } else { "" }
  print_line("{tally.joined} joined, {tally.improved} improved, {tally.kept} kept{refusals}")
}

fn rename(folder: io.Folder, old_name: Player, new_name: NewName) {
  claim before io.with_stdout(_) { board.rename returned :renamed(_) }

  match board.rename(folder, old_name, new_name) {
    :renamed(score) => print_line("renamed with {score}")
    :old_not_listed => fail Refusal { name: old_name, obstacle: :unknown_player }
    :old_banned => fail Refusal { name: old_name, obstacle: :banned_player }
    :new_taken => fail Refusal { name: new_name, obstacle: :taken_name }
    :new_banned => fail Refusal { name: new_name, obstacle: :banned_name }
  }
}

fn moderate(folder: io.Folder, action: Action, players: [Player]) {
  claim before io.with_stdout(_) { board.moderate returned _ }

  found = board.moderate(folder, action, players)
  io.with_stdout(
    print => for status in found { print("{status.player}\t{result_of(action, status)}\n") }
  )
}

// `status` is the player's from before the action.
fn result_of(action: Action, status: Status) -> Text {
  score = status.entry.map(entry => "{entry.score}") else "no score"
  match action {
    :ban => if status.is_banned { "already banned" } else { "banned with {score}" }
    :unban => if status.is_banned { "unbanned with {score}" } else { "not banned" }
    :remove => if status.entry is none { "had no score" } else { "removed {score}" }
  }
}

fn list_bans(folder: io.Folder) {
  snapshot = Snapshot.open(folder)
  io.with_stdout(print => bans.each_banned(snapshot.runs, status => {
    score = status.entry.map(entry => "{entry.score}") else "-"
    print("{status.player}\t{score}\n")
  }))
}

fn rank(folder: io.Folder, player: Player, options: RankOptions) {
  snapshot = Snapshot.open(folder)
  var ranking = Ranking.new(snapshot.runs)
  entry = ranking.entry_of(player) else {
    var banned = Bans.new(snapshot.runs)
    obstacle: Obstacle = if banned.has(player) { :banned_player } else { :unknown_player }
    fail Refusal { name: player, obstacle }
  }

  place = ranking.rank_of(entry)
  print_places(edit ranking, max(place - options.ahead, 1), place + options.behind)
}

fn page(folder: io.Folder, options: PageOptions) {
  snapshot = Snapshot.open(folder)
  var ranking = Ranking.new(snapshot.runs)
  print_places(edit ranking, options.from, options.from + options.count - 1)
}

fn print_places(edit ranking: Ranking, first: Int, last: Int) {
  io.with_stdout(print => {
    ranking.each_place(first, last, (place, entry) => {
      print("{place}\t{entry.player}\t{entry.score}\n")
    })
  })
}

fn stats(folder: io.Folder) {
  snapshot = Snapshot.open(folder)
  var ranking = Ranking.new(snapshot.runs)
  print_line("players\t{ranking.player_count()}")
  for summary in snapshot.log.manifest.runs {
    print_line("{runs.file_name(summary.generation)}\t{summary.record_count}")
  }

  print_line("{log.file_name}\t{snapshot.log.changes.size()}")
}

fn verify(folder: io.Folder) {
  snapshot = Snapshot.open(folder)
  players = verifying.verify(snapshot.runs, folder.name)
  if snapshot.log.was_interrupted {
    Log.line("leaderboard: the log ends in an unfinished write, which is normal after a crash")
  }

  print_line("ok: {players.with_noun("player", "players")}")
}

fn open_folder(path: Path, command: Command) -> io.Folder {
  match command {
    :create(_) => io.Folder.open_or_create(path)
    :submit(_, _) | :import_scores(_) | :compact => io.Folder.open_to_edit(path)
    :rename(_, _) | :ban(_) | :unban(_) | :remove(_) => io.Folder.open_to_edit(path)
    :rank(_, _) | :page(_) | :bans | :stats | :verify => io.Folder.open_to_read(path)
  }
}

fn run(path: Path, command: Command) {
  // A name can come to mean another board at any time. So a command opens one folder, and reaches
  // every file through that.
  claim never uses files except [
    io.Folder.open_to_read,
    io.Folder.open_to_edit,
    io.Folder.open_or_create,
    io.Folder.lock,
    io.Folder.exists,
    io.Folder.stat,
    io.Folder.list,
    io.Folder.list_names,
    io.Folder.open,
    io.Folder.open_to_write,
    io.Folder.read,
    io.Folder.stage,
    io.Folder.stage_with,
    io.Folder.rename,
    io.Folder.remove,
    io.Folder.open_appender,
    io.Appender.add,
    io.Appender.sync,
    io.File.lock,
    io.File.unlock,
    io.File.size,
    io.File.stat,
    io.File.read_all,
    io.File.read_exact,
    io.File.write_at,
    io.File.sync,
    file_details.metadata_of,
    system.Disk.lock,
    system.Disk.is_locked,
    io.stdin,
    io.Reader.read_until,
  ]

  // `open_or_create` counts as an `open_to_edit`, which it calls.
  claim io.Folder.open_to_read.calls.size + io.Folder.open_to_edit.calls.size <= 1

  folder = open_folder(path, command) catch e {
    match e.reason {
      :missing => fail snapshots.NoBoard { folder: "{path}" }
      :not_folder => fail NotFolder { path: "{path}" }
      else => fail e
    }
  }

  match command {
    :create(options) => {
      board.create(folder, Settings {
        log_limit: options.log_limit,
        block_size: options.block_size,
      })
    }
    :submit(player, score) => submit(folder, player, score)
    :import_scores(options) => import_scores(folder, options)
    :rank(player, options) => rank(folder, player, options)
    :page(options) => page(folder, options)
    :rename(old_name, new_name) => rename(folder, old_name, new_name)
    :ban(players) => moderate(folder, :ban, players)
    :unban(players) => moderate(folder, :unban, players)
    :remove(players) => moderate(folder, :remove, players)
    :bans => list_bans(folder)
    :stats => stats(folder)
    :compact => board.compact(folder)
    :verify => verify(folder)
  }
}

fn print_line(line: Str) { io.with_stdout(print => print("{line}\n")) }

fn report(exit_code: u8, message: Str) -> u8 {
  io.report(exit_code, "leaderboard: {system.unquoted_line(message)}")
}

// Every operand list in `Command` starts with a name. So a command takes names just if the parser
// misses an operand when the command comes alone.
fn takes_names(command: Str) -> Bool {
  _ = cli.parse<Command>("leaderboard", [command]) catch e { return e.reason is :too_few }
  false
}

expect takes_names(each("submit", "rank", "rename", "ban", "unban", "remove"))
expect not takes_names(each("create", "import", "page", "bans", "stats", "compact", "verify", ""))

// Returns whether a call for help stands where it could be a player's name.
fn may_be_name(stop: cli.Error, arguments: [Text]) -> Bool {
  [_, command, ..] = arguments else return false
  if command != stop.command or not takes_names(command) { return false }

  // Only the parser knows every way to spell it, such as `-hh`.
  if stop.reason is :help { return true }

  // But it stops at the first mistake, and so never gets to the `-h` of `ban -x -h`.
  rest = arguments[2..]
  words = rest[..rest.find("--") else rest.size]
  words.has("-h") or words.has("--help")
}

fn main() -> u8 {
  options = cli.read<Options>("leaderboard", prints_help: false) catch e {
    if not may_be_name(e, Env.args().map(argument => copy Str(argument))) { return cli.report(e) }

    // A server would take 0 to mean that the job is done.
    for line in e.help { Log.line(line) }
    return report(2, "nothing was done. Put -- before a name that starts with a dash")
  }

  run(options.folder.path(), options.command) catch e {
    return match e {
      Refusal(failure) => report(failure.obstacle.exit_code, "{failure}")
      NotFolder(failure) => report(2, "{failure}")
      board.NotEmpty(failure) => report(2, "{failure}")
      importing.BadLine(failure) => report(2, "{failure}")
      snapshots.NoBoard(failure) => report(2, "{failure}")
      io.Error(failure) => report(3, failure.unquoted())
      Damaged(failure) => report(4, "{failure}")
    }
  }

  0
}

// The claims from here on cover every file that any command touches. A claim about the whole
// program has to be in the same file as `main`.

// No command saves a file in a way that a power cut could undo or tear.
claim before io.Folder.rename(durable: is_durable) { is_durable }

// Every file that a command makes takes its permissions from the log, and starts as a draft.
claim before io.Folder.stage(path: like, at: draft) { is_draft(like, draft) }
claim before io.Folder.stage_with(path: like, at: draft) { is_draft(like, draft) }
claim before io.Folder.open_to_write(create: may_create) { not may_create }

spec fn is_draft(like: Str, draft: Str) -> Bool {
  like == log.file_name and draft == drafts.file_name
}

// Nothing is written in place until its file is found not to be shared with a copy, or is replaced.
claim before io.File.write_at(_, _, _) { last links.is_shared returned false }

claim before io.Appender.add(_, _) {
  (last links.is_shared returned false)
    or any drafts.save(_, name, _) returned _ { name == log.file_name }
}

// No command but `create` changes a file until it has found that the board's log is whole.
spec fn may_change_files() -> Bool {
  Snapshot.open returned _ or io.Folder.open_or_create returned _
}

claim before io.Folder.stage(path: _) { may_change_files() }
claim before io.Folder.stage_with(path: _) { may_change_files() }
claim before io.Folder.rename(from: _) { may_change_files() }
claim before io.Folder.remove(_, _, _) { may_change_files() }
claim before io.Folder.open_appender(_, _, _, _, _, _) { may_change_files() }
claim before io.Folder.open_to_write(_, _, _, _, _) { may_change_files() }

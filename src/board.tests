import random
import system { FakeDisk }
import unix { FakeProcess }
import ./bans
import ./entries { Entry }
import ./ranking { Ranking }
import ./runs
import ./samples { Deed, Event, Model, Play }
import ./verifying

with Fs, Disk, FileInfo, FileControl = FakeDisk.new(), Process = FakeProcess.new()

type SmallLimit = Int where 0 <= it <= 6

fn board_folder() -> io.Folder { io.Folder.open_to_edit("board") }

fn create_board(settings: Settings) { create(io.Folder.open_or_create("board"), settings) }

fn listed() -> List<(Text, Int)> {
  snapshot = Snapshot.open(board_folder())
  var ranking = Ranking.new(snapshot.runs), rows = List<(Text, Int)>()
  ranking.each_place(1, Int.max_value(), (place, entry) => {
    rows.push((entry.player, entry.score))
    expect place == rows.size
  })

  rows
}

fn Model.rows(self) -> List<(Text, Int)> {
  @listed().map(entry => (copy entry.player, entry.score))
}

fn Model.outcome(self, play: Play) -> Outcome {
  if @banned.has(play.player()) { return :refused }
  current = @entry_of(play.player()) else return :joined
  if play.score > current.score { :improved(current.score) } else { :kept(current.score) }
}

test "batches of scores match the model" (plays: List<Play>, log_limit: SmallLimit) {
  create_board(Settings { log_limit, block_size: 2 })
  var model = Model {}, batch = List<Submission>(), outcomes = List<Outcome>()
  for at, play in plays {
    batch.push(Submission { player: play.player(), score: play.score })
    outcomes.push(model.outcome(play))
    _ = model.submit(play.player(), play.score)
    if play.ends_batch or at == plays.size - 1 {
      expect submit(board_folder(), replace(edit batch, [])) == replace(edit outcomes, [])
      expect listed() == model.rows()
    }
  }

  compact(board_folder())
  expect listed() == model.rows()
  expect run_sizes() == [model.board.size]
}

// The model numbers its turns in its own way, so only the scores are compared.
fn Model.status(self, player: Str) -> (Int?, Bool) {
  (@entry_of(player)?.score, @banned.has(player))
}

fn Model.rename_outcome(self, old_name: Str, new_name: Str) -> renames.Outcome {
  match (@status(old_name), @status(new_name)) {
    ((_, true), _) => :old_banned
    ((none, _), _) => :old_not_listed
    ((some(score), _), (none, false)) => :renamed(score)
    (_, (_, is_banned)) => if is_banned { :new_banned } else { :new_taken }
  }
}

fn Model.send_action(edit self, action: Action, deed: Deed, players: [Player]) {
  for at, status in moderate(board_folder(), action, players) {
    expect status.player == players[at]
    expect (status.entry?.score, status.is_banned) == @status(players[at])
    _ = @apply(deed, players[at])
  }
}

// Sends events that all have the same deed, in one command unless they're renames, and compares the
// board with the model.
fn Model.send(edit self, batch: [Event]) {
  if batch[0].deed is some(deed) {
    players = batch.map(event => Player(event.play.player()))
    match deed {
      :ban => @send_action(:ban, deed, players)
      :unban => @send_action(:unban, deed, players)
      :remove => @send_action(:remove, deed, players)
      :rename(name) => for player in players {
        expect rename(board_folder(), player, "p{name}") == @rename_outcome(player, "p{name}")
        _ = @apply(deed, player)
      }
    }
  } else {
    submissions =
      batch.map(event => Submission { player: event.play.player(), score: event.play.score })
    for at, outcome in submit(board_folder(), submissions) {
      expect outcome == @outcome(batch[at].play)
      _ = @submit(submissions[at].player, submissions[at].score)
    }
  }

  expect listed() == @rows()
  snapshot = Snapshot.open(board_folder())
  expect verifying.verify(snapshot.runs, "board") == @listed().size
  var banned = List<(Text, Int?)>()
  bans.each_banned(snapshot.runs, status => banned.push((status.player, status.entry?.score)))
  expect banned == @banned.sorted().map(player => (copy player, @entry_of(player)?.score))
}

test "bans, unbans, removals and renames match the model" (
  events: List<Event>,
  log_limit: SmallLimit,
) {
  create_board(Settings { log_limit: 3 * log_limit, block_size: 2 })
  var model = Model {}
  for batch in events.chunks_by(event => event.deed) { model.send(batch) }

  compact(board_folder())
  expect listed() == model.rows()
  expect run_sizes() == [model.board.size + model.banned.size]
}

// With so few players and scores, the same entry goes through many bans, in the log and in each
// run.
test "a long history of bans matches the model" {
  create_board(Settings { log_limit: each(0, 7, 60), block_size: 2 })
  var model = Model {}, rng = random.new(2)
  deeds: List<Deed?> = [none, none, :ban, :ban, :unban, :unban, :unban, :remove]
  for step in 0..400 {
    deed = deeds[rng.below(deeds.size)]
    model.send(List.filled_by(1 + rng.below(3), _ => Event {
      play: Play { name: rng.below(12), score: rng.below(3), ends_batch: false },
      deed,
    }))

    if step % 150 == 149 { compact(board_folder()) }
  }
}

// Scores go round a few names, each of which has early and late turns, listed, held and removed.
test "a long history of renames matches the model" {
  create_board(Settings { log_limit: each(0, 7, 60), block_size: 2 })
  var model = Model {}, rng = random.new(3)
  deeds: List<Deed?> = [none, none, :ban, :unban, :unban, :unban, :remove, :remove]
  for step in 0..600 {
    deed = if rng.below(3) > 0 { Deed.rename(rng.below(6)) } else { deeds[rng.below(deeds.size)] }
    play = Play { name: rng.below(6), score: rng.below(2), ends_batch: false }
    model.send([Event { play, deed }])
    if step % 250 == 249 { compact(board_folder()) }
  }
}

fn run_sizes() -> List<Size> {
  Snapshot.open(board_folder()).log.manifest.runs.map(summary => summary.record_count)
}

test "a long history keeps few runs, and only their files" {
  create_board(Settings { log_limit: 3, block_size: 3 })
  var model = Model {}, rng = random.new(1), most_runs = 0
  for step in 0..400 {
    (player, score) = ("p{rng.below(90)}", rng.below(10 + step / 10))
    _ = model.submit(player, score)
    _ = submit(board_folder(), [Submission { player, score }])
    expect listed() == model.rows()

    sizes = run_sizes()
    for at in 1..sizes.size { expect sizes[at - 1] > 2 * sizes[at] }
    expect io.list_names("board").size == sizes.size + 2
    most_runs = max(most_runs, sizes.size)
  }

  expect most_runs >= 3
}

test "a snapshot outlives the runs that a merge removes" {
  create_board(Settings { log_limit: 0, block_size: 2 })
  _ = submit(board_folder(), [1, 2, 3].map(score => Submission { player: "p{score}", score }))
  snapshot = Snapshot.open(board_folder())
  _ = submit(board_folder(), [Submission { player: "p1", score: 9 }])
  expect not io.exists("board/run-000001")
  var ranking = Ranking.new(snapshot.runs)
  expect ranking.entry_at(3)?.player == "p1"
}

test "a writer removes stray runs, and leaves other files alone" {
  create_board(Settings { log_limit: each(0, 1), block_size: 2 })
  _ = submit(board_folder(), ["bob", "cy"].map(player => Submission { player, score: 0 }))
  for name in ["run-000002", "run-000007", "run-000007.bak", "run-7"] {
    io.save("board/{name}", "stray")
  }

  _ = submit(board_folder(), [Submission { player: "ann", score: 1 }])
  used = runs.file_name(Snapshot.open(board_folder()).log.manifest.generation)
  expect io.list_names("board") == ["log", "log-mark", used, "run-000007.bak", "run-7"]
  expect listed() == [("ann", 1), ("bob", 0), ("cy", 0)]
}

test "the next writer leaves a torn end behind" {
  create_board(Settings { log_limit: 9, block_size: 2 })
  _ = submit(board_folder(), [Submission { player: "ann", score: 1 }])
  io.save("board/log", io.read("board/log") + List.filled(500, u8(7)))
  expect listed() == [("ann", 1)]
  _ = submit(board_folder(), [Submission { player: "bob", score: 2 }])
  expect listed() == [("bob", 2), ("ann", 1)]
  expect not Snapshot.open(board_folder()).log.was_interrupted
}

// Does what a writer does if its sync fails, and it's killed before it can take the bytes back.
fn add_to_log_in_vain(frame: [u8]) {
  file = io.open_to_write("board/log")
  file.add(frame)
  Fs.failing_syncs = 1
  expect file.sync() fails io.Error { .. }
}

test "a score isn't kept on the word of a batch that never reached the disk" {
  create_board(Settings { log_limit: 9, block_size: 2 })
  batch = Changes { listed: entries.replacement(none, Entry { player: "ann", score: 5, turn: 0 }) }
  add_to_log_in_vain(
    Snapshot.open(board_folder()).log.manifest.batch_frame(batch, io.read("board/log").size)
  )
  expect submit(board_folder(), [Submission { player: "ann", score: each(4, 5) }]) == [:kept(5)]
  Disk.restart(each(0..4))
  expect listed() == [("ann", 5)]
}

// The name's length moves the receipt across the end of the file's first block.
test "a score isn't lost along with an earlier receipt that never reached the disk" {
  manifest = Manifest { settings: Settings { log_limit: 9, block_size: 2 } }
  player = "a".repeat(each(3990..4030))
  batch = Changes { listed: entries.replacement(none, Entry { player, score: 5, turn: 0 }) }
  var saved = log.start(manifest)
  saved += manifest.batch_frame(batch, saved.size)
  Fs.files["board/log"] = saved
  add_to_log_in_vain(manifest.receipt_frame(saved.size))

  expect submit(board_folder(), [Submission { player: "bob", score: 4 }]) == [:joined]
  Disk.restart(0)
  expect listed() == [(player, 5), ("bob", 4)]
}

test "a folder that has other files doesn't become a board" {
  Fs.files["board/run-000001"] = [1]
  expect create_board(Settings { log_limit: 9, block_size: 2 }) fails NotEmpty { .. }
  expect submit(board_folder(), []) fails Damaged { .. }
  expect Fs.files.keys() == ["board/run-000001"]
}

// The bans and their held scores fill 1,000 leaves, as do the top entries and their cancellations.
test "with the top players banned, a submit, a rank or a page reads few blocks" {
  create_board(Settings { log_limit: 9, block_size: 16 })
  players = List.filled_by(60_000, at => Player("p{at}"))
  _ = submit(
    board_folder(),
    List.filled_by(players.size, at => Submission { player: players[at], score: -at }),
  )
  _ = moderate(board_folder(), :ban, players[..8000])
  expect run_sizes() == [60_000, 24_000]

  var reads = Disk.read_at.calls.size
  expect submit(
    board_folder(),
    ["p4000", "p9000"].map(player => Submission { player, score: -9000 }),
  ) == [:refused, :kept(-9000)]
  expect 0 < Disk.read_at.calls.size - reads <= 60

  reads = Disk.read_at.calls.size
  snapshot = Snapshot.open(board_folder())
  var ranking = Ranking.new(snapshot.runs), top = List<Text>()
  expect ranking.entry_of("p8001") is some(entry) and ranking.rank_of(entry) == 2
  ranking.each_place(1, 2, (_, holder) => top.push(holder.player))
  expect top == ["p8000", "p8001"]
  expect Disk.read_at.calls.size - reads <= 120
}

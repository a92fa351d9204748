import io
import system { FakeDisk }
import ./entries { Record }
import ./samples { Event, Play, history, listing }

fn page(edit ranking: Ranking, first: Int, last: Int) -> List<(Int, Entry)> {
  var rows = List<(Int, Entry)>()
  ranking.each_place(first, last, (place, entry) => rows.push((place, entry)))
  rows
}

test "ranks, places and pages match the model" (plays: List<Play>, events: List<Event>) {
  (runs, board) = history(plays, events)
  var ranking = Ranking.new(runs)
  expect ranking.player_count() == board.size
  for name in 0..12 {
    expect ranking.entry_of("p{name}") == board.first_where(entry => entry.player == "p{name}")
  }

  for ahead, entry in board { expect ranking.rank_of(entry) == ahead + 1 }
  for place in 0..=board.size + 1 { expect ranking.entry_at(place) == board.get(place - 1) }

  rows = List.filled_by(board.size, ahead => (ahead + 1, copy board[ahead]))
  for ahead in 0..=board.size {
    expect page(edit ranking, ahead + 1, ahead + 3) == rows[ahead..].first_items(3)
    expect page(edit ranking, ahead + 1, Int.max_value()) == rows[ahead..]
  }
}

fn stored(generation: Int, take records: List<Record>) -> Run {
  (folder, in_memory) = (io.Folder.open_to_edit("."), [listing(records)])
  summary = runs.write(folder, generation, 16, (tree, add) => {
    merging.each_survivor(in_memory, tree, add)
  })

  Run.open(folder, summary)
}

// A crowd improves, and leaves its old entries between the last two places. Each run has 1,000
// leaves or more in place order.
fn runs_with_a_gap(crowd: Size) -> List<Run> {
  var before = List<Record>(), after = List<Record>()
  for turn in 0..crowd {
    entry = Entry { player: "p{turn}", score: 1, turn }
    before += entries.replacement(none, entry)
    after += entries.replacement(entry, Entry { ..entry, score: 2, turn: crowd + 1 + turn })
  }

  before += entries.replacement(none, Entry { player: "last", score: 0, turn: crowd })
  [stored(1, before), stored(2, after)]
}

test "a rank or a page reads few blocks, even across a long stretch of canceled entries"
    with Fs, Disk, FileInfo, FileControl = FakeDisk.new() {
  crowd = 16_000
  runs = runs_with_a_gap(crowd)
  var ranking = Ranking.new(runs)

  var reads = Disk.read_at.calls.size
  last = ranking.entry_of("last") else panic("the last player is missing")
  expect ranking.rank_of(last) == crowd + 1
  expect 0 < Disk.read_at.calls.size - reads <= 16

  reads = Disk.read_at.calls.size
  expect ranking.entry_at(crowd / 2)?.player == "p{crowd / 2 - 1}"
  expect Disk.read_at.calls.size - reads <= 60

  // A scan would read 2,000 leaves. This reads 250 before it gives up, with their branches, and
  // narrows in on two places.
  reads = Disk.read_at.calls.size
  expect page(edit ranking, crowd, crowd + 5).map(((place, entry)) => "{place} {entry.player}")
    == ["16000 p15999", "16001 last"]
  expect Disk.read_at.calls.size - reads <= 250 + 200
}

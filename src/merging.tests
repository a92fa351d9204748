import ./samples { Event, Play, history, listing }

fn survivors(runs: [Run], tree: Tree) -> List<Record> {
  var records = List<Record>()
  each_survivor(runs, tree, (take record) => records.push(record))
  records
}

fn additions(entries: [Entry]) -> List<Record> {
  entries.map(entry => Record { kind: :addition, entry })
}

test "merging every run leaves just the live entries" (plays: List<Play>, events: List<Event>) {
  (runs, board) = history(plays, events)
  expect survivors(runs, :by_place) == additions(board)
  expect survivors(runs, :by_player) == additions(board.sorted_by(entry => entry.player[..]))
}

test "merging only the newer runs changes nothing" (
  plays: List<Play>,
  events: List<Event>,
  split: u8,
) {
  (all_runs, board) = history(plays, events)
  var runs = take all_runs
  newer = runs.split_off(Int(split) % runs.size)
  merged = survivors(newer, :by_place)
  expect Set.of(survivors(newer, :by_player)) == Set.of(merged)
  runs.push(listing(merged))
  expect survivors(runs, :by_place) == additions(board)
}

test "a cancellation stays until it meets its addition" {
  plays = [1, 2, 3].map(score => Play { name: 0, score, ends_batch: true })
  (runs, _) = history(plays)
  expect survivors(runs[1..], :by_place).map(record => (record.kind.sign, record.entry.score))
    == [(1, 3), (-1, 1)]
}

test "an entry that keeps coming back is left once or not at all, however the runs divide it" (
  ends_run: List<Bool>,
) {
  entry = Entry { player: "ann", score: 5, turn: 0 }
  var runs = List<Run>(), records = List<Record>()
  for at, is_last in ends_run {
    records.push(Record { kind: if at % 2 == 0 { :addition } else { :cancellation }, entry })
    if is_last { runs.push(listing(replace(edit records, []))) }
  }

  runs.push(listing(records))
  for tree in [Tree.by_place, Tree.by_player] {
    expect survivors(runs, tree) == additions(List.filled(ends_run.size % 2, entry))
  }
}

test "an entry that keeps changing its name is left under the last, however the runs divide it" (
  steps: List<(u8, Bool)>,
) {
  var entry = Entry { player: "p1", score: 5, turn: 0 }
  var runs = List<Run>(), records = additions([entry])
  for (name, ends_run) in steps {
    if ends_run { runs.push(listing(replace(edit records, []))) }
    renamed = Entry { ..entry, player: "p{name % 3}" }
    records += entries.replacement(entry, renamed)
    entry = renamed
  }

  runs.push(listing(records))
  for tree in [Tree.by_place, Tree.by_player] { expect survivors(runs, tree) == additions([entry]) }
}

expect runs_to_keep([], 10) == 0
expect runs_to_keep([100, 21], 10) == 2
expect runs_to_keep([100, 20], 10) == 1
expect runs_to_keep([60, 20], 10) == 0

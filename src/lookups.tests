import ./merging
import ./samples { Event, Play, history, listing }

// The events are of one name or a few, so that they lose and regain the same entries many times.
test "a player's live entry is found, whichever runs have been merged" (
  sent: List<Event>,
  split: u8,
) {
  names = each(1, 3)
  events = sent.map(event => Event {
    play: Play { ..event.play, name: event.play.name % names },
    deed: if event.deed is some(:rename(name)) { :rename(name % names) } else { event.deed },
  })

  (runs, board) = history([], events)
  live = board.first_where(entry => entry.player == "p0")
  expect found_in(runs, "p0") == live
  expect found_in(with_merge(runs, split), "p0") == live
}

// As a name does that renamed players keep taking and leaving.
test "a live entry is found, in whatever order its player has had their turns" (
  steps: List<(u8?, Bool)>,
  split: u8,
) {
  neighbors = ["an", "anna"].map(player => Record {
    kind: :addition,
    entry: Entry { player, score: 0, turn: player.size + 10 },
  })

  var runs = List<Run>(), records = copy neighbors, live: Entry? = none
  for (turn, ends_run) in steps {
    if ends_run { runs.push(listing(replace(edit records, []))) }
    next = turn.map(number => Entry { player: "ann", score: 5, turn: number % 4 })
    records += entries.replacement(live, next)
    live = next
  }

  runs.push(listing(records))
  expect found_in(runs, "ann") == live
  expect found_in(with_merge(runs, split), "ann") == live
}

fn found_in(runs: [Run], player: Str) -> Entry? {
  var lookup = Lookup.new(runs, :by_player)
  lookup.entry_of(player)
}

// Merges the runs from one that `split` chooses.
fn with_merge(take runs: List<Run>, split: u8) -> List<Run> {
  newer = runs.split_off(Int(split) % runs.size)
  var merged = List<Record>()
  merging.each_survivor(newer, :by_player, (take record) => merged.push(record))
  runs.push(listing(merged))
  runs
}

import ./merging
import ./samples { Event, Play, history, listing }

// Each event is of one player, so that they lose and regain the same entry many times.
test "a player's live entry is found, whichever runs have been merged" (
  sent: List<Event>,
  split: u8,
) {
  events = sent.map(event => Event { ..event, play: Play { ..event.play, name: 0 } })
  (all_runs, board) = history([], events)
  var runs = take all_runs
  var lookup = Lookup.new(runs, :by_player)
  expect lookup.entry_of("p0") == board.first()

  newer = runs.split_off(Int(split) % runs.size)
  var merged = List<Record>()
  merging.each_survivor(newer, :by_player, (take record) => merged.push(record))
  runs.push(listing(merged))
  var after_merge = Lookup.new(runs, :by_player)
  expect after_merge.entry_of("p0") == board.first()
}

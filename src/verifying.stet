// Reads a whole board, and checks the answers that it gives against a plain count.
import bytes
import crc
import ./entries { Entry, Record, Tree }
import ./frames { Damaged }
import ./merging
import ./rosters { Roster }
import ./runs { Run }
import ./statuses

// What a pass over the live entries found. `checksum` doesn't depend on their order.
data Census { players: Size = 0, checksum: u64 = 0 }

// Returns the number of players. `name` is the board's, for a failure.
pub fn verify(runs: [Run], name: Str) -> Size {
  by_place = census(runs, :by_place, name)
  if census(runs, :by_player, name) != by_place {
    fail Damaged { file: name, problem: "its places and its players don't match" }
  }

  for tree in [Tree.held, Tree.banned] { _ = census(runs, tree, name) }
  by_place.players
}

fn census(runs: [Run], tree: Tree, name: Str) -> Census {
  var roster = Roster.new(runs)
  var found = Census {}, previous: Entry? = none
  merging.each_survivor(runs, tree, (take record) => {
    found.players += 1
    found.checksum = found.checksum +% crc.crc64(0, bytes.encode(record))
    if problem_with(record, previous, found.players, tree, edit roster) is some(problem) {
      fail Damaged { file: name, problem: "{record.entry.player} {problem}" }
    }

    previous = take record.entry
  })

  found
}

// `position` counts the live entries in this tree, from 1.
fn problem_with(
  record: Record,
  previous: Entry?,
  position: Int,
  tree: Tree,
  edit roster: Roster,
) -> Str? {
  entry = record.entry
  if record.kind is :cancellation { return "has a cancellation with no addition" }
  if previous is some(other) and not tree.is_before(other, entry) { return "is out of order" }
  match tree {
    :by_place => {
      // It would take their names to order two live entries that share a turn.
      if previous?.turn == entry.turn { return "is out of order" }
      if roster.rank_of(entry) != position { return "has the wrong rank" }
    }
    :by_player => {
      latest = roster.entry_of(entry.player) else return "can't be looked up"
      if latest != entry { return "is listed twice" }
    }
    :held => {
      status = roster.status_of(entry.player)
      if not status.is_banned { return "has a held score but no ban" }
      if status.entry != entry { return "has a held score that can't be looked up" }
    }
    :banned => {
      if entry != statuses.ban_of(entry.player) or not roster.is_banned(entry.player) {
        return "has a ban that can't be looked up"
      }

      if roster.entry_of(entry.player) is not none { return "is both banned and listed" }
    }
  }

  none
}

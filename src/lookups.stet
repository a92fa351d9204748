// Finds a player's live entry, in trees that are sorted by player.
//
// A player has at most one live entry, so the newest run that has any of their records settles it.
// It's the entry whose last record there is an addition, and they have none if there's no such
// entry. That needn't be their latest one, since a rename can bring an earlier turn to their name.
// If a merge has dropped all their records from a run, those changed nothing between them.
import ./cursors { Cursor, are_on, cursors_on }
import ./entries { Entry, Record, Tree }
import ./layouts { Files }
import ./runs { Run, are_whole, reads_match }

// `runs` goes from oldest to newest, and each has a cursor.
pub type Lookup { pub readonly runs: [Run], pub readonly tree: Tree, cursors: List<Cursor> }

// Whether the blocks that the lookup holds are the ones that `files` describes.
pub spec fn Lookup.fits(self, files: Files) -> Bool {
  @tree != :by_place and are_on(@cursors, @runs, @tree, files)
}

pub fn Lookup.new(runs: [Run], tree: Tree) -> Lookup {
  require tree != :by_place
  claim if succeeds { identical(result.runs, runs) and result.tree == tree }
  claim every files: Files {
    if succeeds and are_whole(runs, files) and reads_match(files) { result.fits(files) }
  }

  Lookup { runs, tree, cursors: cursors_on(runs, tree) }
}

// Players who are looked up in the order of their names share the blocks that are read.
pub fn Lookup.entry_of(edit self, player: Str) -> Entry? {
  claim if succeeds and result is some(entry) { entry.player == player }
  claim every files: Files {
    if succeeds and (old self).fits(files) and reads_match(files) {
      @fits(files) and finds(result, player, @runs, @tree, files)
    }
  }

  for at in reverse 0..@cursors.size {
    invariant every files: Files {
      if (old self).fits(files) and reads_match(files) {
        @fits(files) and every newer in at..@runs.size {
          not has_player(@runs[newer].records(files, @tree), player)
        }
      }
    }

    record = deciding_record(edit @cursors[at], player) else continue
    return if record.kind is :addition { take record.entry } else { none }
  }

  none
}

// Whether `found` is what the newest run that has any of the player's records leaves them with.
pub spec fn finds(found: Entry?, player: Str, runs: [Run], tree: Tree, files: Files) -> Bool {
  newest =
    runs.last_where(run => has_player(run.records(files, tree), player)) else return found is none
  is_left_with(found, player, newest.records(files, tree))
}

// Returns the addition of the entry that one run leaves the player with. If it leaves them with
// none, that's a cancellation, and if it doesn't mention them, there's no such record.
fn deciding_record(edit cursor: Cursor, player: Str) -> Record? {
  claim if succeeds and result is some(record) { record.entry.player == player }
  claim every files: Files { cursor.records(files) == (old cursor).records(files) }
  claim every files: Files {
    records = cursor.records(files)
    if succeeds and can_search(old cursor, files) and reads_match(files) {
      cursor.fits(files) and match result {
        some(record) => has_player(records, player)
          and is_left_with(
            if record.kind is :addition { record.entry } else { none },
            player,
            records,
          )
        none => not has_player(records, player)
      }
    }
  }

  var record = try last_record(edit cursor, player, none)
  while record.kind is :cancellation {
    invariant record.entry.player == player
    invariant every files: Files { cursor.records(files) == (old cursor).records(files) }
    invariant every files: Files {
      if can_search(old cursor, files) and reads_match(files) {
        cursor.fits(files) and has_got_to(record, player, cursor.records(files))
      }
    }

    record = last_record(edit cursor, player, record.entry.turn) else break
  }

  record
}

// Returns the player's last record whose turn is before `limit`, if that's given.
fn last_record(edit cursor: Cursor, player: Str, limit: Int?) -> Record? {
  claim if succeeds and result is some(record) { record.entry.player == player }
  claim every files: Files { cursor.records(files) == (old cursor).records(files) }
  claim every files: Files {
    if succeeds and can_search(old cursor, files) and reads_match(files) {
      cursor.fits(files) and is_last(result, player, limit, cursor.records(files))
    }
  }

  match limit {
    none => cursor.seek(entry => entry.player <= player)
    some(turn) => cursor.seek(entry => (entry.player[..], entry.turn) < (player, turn))
  }

  entry = try cursor.last_passed()
  if entry.player == player { Record { kind: cursor.last_kind(), entry } } else { none }
}

spec fn can_search(cursor: Cursor, files: Files) -> Bool {
  cursor.fits(files) and Tree.by_player.sorts(cursor.records(files))
}

spec fn has_player(records: [Record], player: Str) -> Bool {
  any record in records { record.entry.player == player }
}

// The last record of the player's entry that has this turn.
spec fn last_change(records: [Record], player: Str, turn: Int) -> Record? {
  records.last_where(record => record.entry.player == player and record.entry.turn == turn)
}

// Whether `found` is the player's latest entry whose last record is an addition, if any is.
spec fn is_left_with(found: Entry?, player: Str, records: [Record]) -> Bool {
  match found {
    some(entry) => has_got_to(Record { kind: :addition, entry }, player, records)
    none => every turn: Int { last_change(records, player, turn)?.kind != :addition }
  }
}

// Whether this is the last record of one of the player's entries, and any later ones are canceled.
spec fn has_got_to(record: Record, player: Str, records: [Record]) -> Bool {
  last_change(records, player, record.entry.turn) == record and every later: Int {
    later <= record.entry.turn or last_change(records, player, later)?.kind != :addition
  }
}

// Whether this is the last record of the player's latest entry that's before the limit.
spec fn is_last(found: Record?, player: Str, limit: Int?, records: [Record]) -> Bool {
  some(record) = found
    else return every other in records { not is_within(other.entry, player, limit) }

  is_within(record.entry, player, limit)
    and last_change(records, player, record.entry.turn) == record
    and every other in records {
      not is_within(other.entry, player, limit) or other.entry.turn <= record.entry.turn
    }
}

spec fn is_within(entry: Entry, player: Str, limit: Int?) -> Bool {
  entry.player == player and not (limit is some(turn) and entry.turn >= turn)
}

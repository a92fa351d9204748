// Finds a player's live entry, in trees that are sorted by player.
//
// A player has at most one live entry, and never goes back to an earlier one once they've had a
// later. So their last record in the newest run that has any is the last change that was made: an
// addition of the live entry, or a cancellation that left them with none. If a merge has dropped
// all their records from a run, those changed nothing between them.
import ./cursors { Cursor, are_on, cursors_on }
import ./entries { Entry, Order, Record }
import ./layouts { Files }
import ./runs { Run, are_whole, reads_match }

// `runs` goes from oldest to newest, and each has a cursor.
pub type Lookup { pub readonly runs: [Run], pub readonly order: Order, cursors: List<Cursor> }

// Whether the blocks that the lookup holds are the ones that `files` describes.
pub spec fn Lookup.fits(self, files: Files) -> Bool {
  @order != :by_place and are_on(@cursors, @runs, @order, files)
}

pub fn Lookup.new(runs: [Run], order: Order) -> Lookup {
  require order != :by_place
  claim if succeeds { identical(result.runs, runs) and result.order == order }
  claim every files: Files {
    if succeeds and are_whole(runs, files) and reads_match(files) { result.fits(files) }
  }

  Lookup { runs, order, cursors: cursors_on(runs, order) }
}

// Players who are looked up in the order of their names share the blocks that are read.
pub fn Lookup.entry_of(edit self, player: Str) -> Entry? {
  claim if succeeds and result is some(entry) { entry.player == player }
  claim every files: Files {
    if succeeds and (old self).fits(files) and reads_match(files) {
      @fits(files) and finds(result, player, @runs, @order, files)
    }
  }

  for at in reverse 0..@cursors.size {
    invariant every files: Files {
      if (old self).fits(files) and reads_match(files) {
        @fits(files) and every newer in at..@runs.size {
          not has_player(@runs[newer].records(files, @order), player)
        }
      }
    }

    record = last_record(edit @cursors[at], player) else continue
    return if record.kind is :addition { take record.entry } else { none }
  }

  none
}

// Whether `found` is what the player's last record in the newest run that has any leaves them with.
pub spec fn finds(found: Entry?, player: Str, runs: [Run], order: Order, files: Files) -> Bool {
  newest =
    runs.last_where(run => has_player(run.records(files, order), player)) else return found is none
  any record in newest.records(files, order) {
    is_last(record, player, newest.records(files, order))
      and found == if record.kind is :addition { record.entry } else { none }
  }
}

fn last_record(edit cursor: Cursor, player: Str) -> Record? {
  claim if succeeds and result is some(record) { record.entry.player == player }
  claim every files: Files { cursor.records(files) == (old cursor).records(files) }
  claim every files: Files {
    records = cursor.records(files)
    if succeeds
        and (old cursor).fits(files)
        and Order.by_player.sorts(records)
        and reads_match(files) {
      cursor.fits(files) and match result {
        some(record) => is_last(record, player, records)
        none => not has_player(records, player)
      }
    }
  }

  cursor.seek(entry => entry.player <= player)
  entry = try cursor.last_passed()
  if entry.player == player { Record { kind: cursor.last_kind(), entry } } else { none }
}

spec fn has_player(records: [Record], player: Str) -> Bool {
  any record in records { record.entry.player == player }
}

// Whether this is the player's last record among these, and is of their latest entry.
spec fn is_last(record: Record, player: Str, records: [Record]) -> Bool {
  records.last_where(other => other.entry.player == player) == record and every other in records {
    other.entry.player != player or other.entry.turn <= record.entry.turn
  }
}

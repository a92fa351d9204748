// Why narrowing in finds the holder of a place.
part of ranking

// Whether the holder of the place is in the gap or is its upper bound, and the first `searched`
// runs have nothing in the gap.
spec fn closes_in(gap: Gap, place: Int, runs: [Run], searched: Int, files: Files) -> Bool {
  records = all_records(runs, files, :by_place)
  (every at, run in runs { at >= searched or gap.misses(run.records(files, :by_place)) })
    and (gap.above is none or (gap.above is some(bound) and mentions(records, bound)))
    and every board: List<Entry> {
      if add_up_to(records, board) {
        1 <= place <= board.size and surrounds(gap, board[place - 1])
      }
    }
}

spec fn surrounds(gap: Gap, holder: Entry) -> Bool {
  not gap.ends_before(holder) and not (gap.above is some(bound) and holder.is_ahead_of(bound))
}

proof fn a_probe_narrows(
  wider: Gap,
  gap: Gap,
  place: Int,
  runs: [Run],
  at: Int,
  files: Files,
  entry: Entry,
  rank: Int,
) {
  require closes_in(wider, place, runs, at, files), wider.has(entry)
  require 0 <= at < runs.size, mentions(runs[at].records(files, :by_place), entry)
  require every board: List<Entry> {
    if add_up_to(all_records(runs, files, :by_place), board) {
      rank == 1 + board.count(other => other.is_ahead_of(entry))
    }
  }

  require gap
    == if rank <= place { Gap { ..wider, above: entry } } else { Gap { ..wider, below: entry } }
  claim closes_in(gap, place, runs, at, files)

  prove mentions(all_records(runs, files, :by_place), entry)
  prove every board: List<Entry> {
    if add_up_to(all_records(runs, files, :by_place), board) {
      1 <= place <= board.size and surrounds(gap, board[place - 1])
    }
  } by {
    standings.rank_grows_behind(board, place, entry)
  }
}

proof fn the_holder_is_above(gap: Gap, place: Int, runs: [Run], files: Files, board: [Entry]) {
  require board.size <= 1 << 48
  require closes_in(gap, place, runs, runs.size, files),
    add_up_to(all_records(runs, files, :by_place), board)
  claim 1 <= place <= board.size and gap.above == board[place - 1]

  prove 1 <= place <= board.size and surrounds(gap, board[place - 1])

  standings.live_entries_were_added(all_records(runs, files, :by_place), board, place - 1)
  prove gap.misses(all_records(runs, files, :by_place))
  prove not gap.has(board[place - 1])
  prove standings.have_own_turns(all_records(runs, files, :by_place))
}

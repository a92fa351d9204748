// Why narrowing in finds the holder of a place, and why a merge from there lists the next ones.
part of ranking

// Whether the holder of the place is in the gap or is its upper bound, and the first `searched`
// runs have nothing in the gap.
spec fn closes_in(gap: Gap, place: Int, runs: [Run], searched: Int, files: Files) -> Bool {
  records = all_records(runs, files, :by_place)
  (every at, run in runs { at >= searched or gap.misses(run.records(files, :by_place)) })
    and (gap.above is none or (gap.above is some(bound) and mentions(records, bound)))
    and every board: List<Entry> {
      if add_up_to(records, board) {
        1 <= place <= board.size and surrounds(gap, board[place - 1])
      }
    }
}

spec fn surrounds(gap: Gap, holder: Entry) -> Bool {
  not gap.ends_before(holder) and not (gap.above is some(bound) and holder.is_ahead_of(bound))
}

proof fn a_probe_narrows(
  wider: Gap,
  gap: Gap,
  place: Int,
  runs: [Run],
  at: Int,
  files: Files,
  entry: Entry,
  rank: Int,
) {
  require closes_in(wider, place, runs, at, files), wider.has(entry)
  require 0 <= at < runs.size, mentions(runs[at].records(files, :by_place), entry)
  require every board: List<Entry> {
    if add_up_to(all_records(runs, files, :by_place), board) {
      rank == 1 + board.count(other => other.is_ahead_of(entry))
    }
  }

  require gap
    == if rank <= place { Gap { ..wider, above: entry } } else { Gap { ..wider, below: entry } }
  claim closes_in(gap, place, runs, at, files)

  prove every board: List<Entry> {
    if add_up_to(all_records(runs, files, :by_place), board) {
      1 <= place <= board.size and surrounds(gap, board[place - 1])
    }
  } by {
    standings.rank_grows_behind(board, place, entry)
  }
}

proof fn the_holder_is_above(gap: Gap, place: Int, runs: [Run], files: Files, board: [Entry]) {
  require board.size <= 1 << 48
  require closes_in(gap, place, runs, runs.size, files),
    add_up_to(all_records(runs, files, :by_place), board)
  claim 1 <= place <= board.size and gap.above == board[place - 1]

  standings.live_entries_were_added(all_records(runs, files, :by_place), board, place - 1)
}

// Whether these records add up to the board from this place down.
spec fn is_at(place: Int, records: [Record], board: [Entry]) -> Bool {
  1 <= place <= board.size + 1 and add_up_to(records, board[place - 1..])
}

spec fn moves_on(step: merging.Step?, place: Int, rest: [Record], board: [Entry]) -> Bool {
  some(next) = step else return place == board.size + 1
  if next.balance == 0 { return is_at(place, rest, board) }
  1 <= place <= board.size
    and next.balance == 1
    and next.entry == board[place - 1]
    and is_at(place + 1, rest, board)
}

proof fn a_page_starts_at_its_place(
  records: [Record],
  rest: [Record],
  board: [Entry],
  place: Int,
  start: Entry,
) {
  require add_up_to(records, board), 1 <= place <= board.size, start == board[place - 1]
  require merging.starts_after(rest, records, entry => entry.is_ahead_of(start))
  claim is_at(place, rest, board)
}

proof fn a_page_moves_on(
  step: merging.Step?,
  place: Int,
  before: [Record],
  after: [Record],
  board: [Entry],
) {
  require is_at(place, before, board), merging.is_step(step, before, after, :by_place)
  claim moves_on(step, place, after, board)

  below = board[place - 1..]
  if step is some(next) and next.balance != 0 {
    a_survivor_is_the_next_entry(next, before, after, below)
  }
}

proof fn a_survivor_is_the_next_entry(
  step: merging.Step,
  before: [Record],
  after: [Record],
  board: [Entry],
) {
  require add_up_to(before, board), merging.is_step(step, before, after, :by_place)
  require step.balance != 0
  claim board.size > 0
    and step.balance == 1
    and step.entry == board[0]
    and add_up_to(after, board[1..])

  entry = step.entry

  // Any other record of the same entry would have come next, and been counted. So it's live.
  prove not mentions(after, entry)
  prove board.has(entry)
  standings.live_entries_were_added(before, board, 0)
}

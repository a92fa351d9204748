// What it means for records to add up to a leaderboard. Nothing here is built into the program.
import ./entries { Entry, Kind, Record }

pub spec fn copies(records: [Record], kind: Kind, entry: Entry) -> Int {
  records.count_of(Record { kind, entry })
}

// How often an entry has been added, less how often it has been canceled. It's live if that's 1.
pub spec fn balance(records: [Record], entry: Entry) -> Int {
  copies(records, :addition, entry) - copies(records, :cancellation, entry)
}

// Whether `board` lists the live entries of these records, from first place to last. As in any real
// history, no two of them may share a turn. A canceled entry may, if it was renamed.
pub spec fn add_up_to(records: [Record], board: [Entry]) -> Bool {
  opaque

  is_in_place_order(board)
    and (every entry: Entry { balance(records, entry) == board.count_of(entry) })
    and have_own_turns(board)
}

pub spec fn is_in_place_order(board: [Entry]) -> Bool {
  every j in 0..board.size {
    every i in 0..j { board[i].is_ahead_of(board[j]) }
  }
}

pub spec fn have_own_turns(board: [Entry]) -> Bool {
  every a in board {
    every b in board { a.turn != b.turn or a == b }
  }
}

pub spec fn mentions(records: [Record], entry: Entry) -> Bool {
  any record in records { record.entry == entry }
}

// The additions less the cancellations, of the entries that `is_counted` accepts.
pub spec fn signed_count_where(records: [Record], is_counted: fn(Entry) -> Bool) -> Int {
  records.sum(record => if is_counted(record.entry) { record.kind.sign } else { 0 })
}

// A canceled entry adds 1 and -1, so only the live ones are left in any signed count.
pub proof fn only_live_entries_count(
  records: [Record],
  board: [Entry],
  is_counted: fn(Entry) -> Bool,
) {
  require add_up_to(records, board)
  claim signed_count_where(records, is_counted) == board.count(is_counted)

  added = entries_of(records, :addition)
  canceled = entries_of(records, :cancellation)
  permutation_sum(added, board + canceled, entry => Int(is_counted(entry)))
  counts_by_kind(records, is_counted)
}

// Records add up to a board at first, and the next lemmas show that they still do after an
// improvement, a ban or a removal, an unban, a rename or a merge. That the commands take only those
// steps is tested.
pub proof fn no_records_add_up() { claim add_up_to([], []) }

// An improvement takes one entry off the board and puts one on, and leaves the others alone.
pub proof fn an_improvement_adds_up(
  records: [Record],
  board: [Entry],
  previous: Entry?,
  next: Entry,
) {
  require add_up_to(records, board)
  require if previous is some(current) { board.has(current) }
  require every record in records { record.entry.turn != next.turn }
  claim if entries.replacement(previous, next) returns added {
    add_up_to(records + added, with_entry(board.filter(entry => entry != previous), next))
  }

  others = board.filter(entry => entry != previous)
  improved = with_entry(others, next)
  prove is_in_place_order(board) and have_own_turns(board)
  prove every at in 0..board.size { mentions(records, board[at]) } by {
    live_entries_were_added(records, board, at)
  }

  prove is_in_place_order(others)
  prove every entry in others { entry.turn != next.turn }
  prove is_in_place_order(improved)
  prove copies(records, :addition, next) == 0 and copies(records, :cancellation, next) == 0
  prove every entry: Entry {
    others.count_of(entry) == board.count_of(entry) - Int(entry == previous)
  } by {
    prove balance(records, entry) == board.count_of(entry)
  }

  prove every entry: Entry {
    improved.count_of(entry) == others.count_of(entry) + Int(entry == next)
  }
}

// A ban or a removal takes one entry off the board, and the others close up in the same order.
pub proof fn a_cancellation_adds_up(records: [Record], board: [Entry], gone: Entry) {
  require add_up_to(records, board), board.has(gone)
  claim add_up_to(
    records + [Record { kind: :cancellation, entry: gone }],
    board.filter(entry => entry != gone),
  )

  prove balance(records, gone) == board.count_of(gone)
}

// An unban puts an entry back in the place that its score and its turn give it. Merges may have
// dropped its records, but no live entry has taken its turn.
pub proof fn an_unban_adds_up(records: [Record], board: [Entry], held: Entry) {
  require add_up_to(records, board), not board.has(held)
  require every entry in board { entry.turn != held.turn }
  claim add_up_to(records + [Record { kind: :addition, entry: held }], with_entry(board, held))

  restored = with_entry(board, held)
  prove is_in_place_order(board) and have_own_turns(board)
  prove is_in_place_order(restored)
}

// A rename leaves every place with the score that it had, and all but one with the same name.
pub proof fn a_rename_adds_up(records: [Record], board: [Entry], previous: Entry, next: Entry) {
  require add_up_to(records, board), board.has(previous)
  require next == Entry { ..previous, player: next.player }
  claim if entries.replacement(previous, next) returns added {
    add_up_to(records + added, board.map(entry => if entry == previous { next } else { entry }))
  }
}

// Puts an entry in its place.
pub spec fn with_entry(board: [Entry], entry: Entry) -> [Entry] {
  board.filter(other => other.is_ahead_of(entry))
    + [entry]
    + board.filter(other => not other.is_ahead_of(entry))
}

// A merge leaves the same board. `each_survivor` claims what's required of `merged`.
pub proof fn a_merge_adds_up(kept: [Record], sources: [Record], merged: [Record], board: [Entry]) {
  require add_up_to(kept + sources, board)
  require every entry: Entry { balance(merged, entry) == balance(sources, entry) }
  require every record: Record { merged.count_of(record) <= sources.count_of(record) }
  claim add_up_to(kept + merged, board)
}

// Everything that's behind the holder of a place has a greater rank, and nothing else does.
pub proof fn rank_grows_behind(board: [Entry], place: Int, entry: Entry) {
  require is_in_place_order(board), 1 <= place <= board.size
  claim (board.count(other => other.is_ahead_of(entry)) >= place)
    == board[place - 1].is_ahead_of(entry)
}

pub proof fn live_entries_were_added(records: [Record], board: [Entry], at: Int) {
  require add_up_to(records, board), 0 <= at < board.size
  claim records.has(Record { kind: :addition, entry: board[at] })
}

spec fn entries_of(records: [Record], kind: Kind) -> [Entry] {
  claim every entry: Entry { result.count_of(entry) == copies(records, kind, entry) }

  last = records.last() else return []
  entries_of(records[..records.size - 1], kind) + if last.kind == kind { [last.entry] } else { [] }
}

proof fn counts_by_kind(records: [Record], is_counted: fn(Entry) -> Bool) {
  claim signed_count_where(records, is_counted)
    == entries_of(records, :addition).count(is_counted)
      - entries_of(records, :cancellation).count(is_counted)
}

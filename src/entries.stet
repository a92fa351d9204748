// What a leaderboard is made of, and the rules for who is ahead and which score counts.
import bytes { Bytes }
import ./formats { Features }

// A file may start with this, and it's then no part of the first name there.
pub const byte_order_mark = "\u{feff}"

// A name has to fit in one column of a line of output, and be recognizable there.
pub type Player = Text
  where is_player(it), "can't be empty, start or end with a space, or have a control character",
    not it.starts_with(byte_order_mark), "can't start with a byte-order mark"

// A name that a score can be saved under, which any command line can hold. Earlier releases had no
// limit, so a board may have longer ones.
pub type NewName = Player where it.size <= 1000, "can't be longer than 1,000 bytes"

pub fn is_player(name: Str) -> Bool {
  not name.is_empty()
    and name.trim().size == name.size
    and not name.chars.any(char => char.is_unsafe_to_print())
}

// A score that a player achieved. `turn` numbers the scores in the order that the board got them.
pub data Entry { player: Text, score: Int, turn: Int }

pub table Kind | sign: Int {
  addition     | 1
  cancellation | -1
}

// An entry is live if it has been added, and not canceled since. It can be added again after that.
pub data Record { kind: Kind, entry: Entry }

pub Record is Bytes

// Records that are saved together: those of listed entries, of entries that a ban holds aside, and
// of the bans themselves.
pub data Changes {
  listed: List<Record> = [],
  held: List<Record> = [],
  banned: List<Record> = [],
  features: Features = Features {},
}

pub fn Changes.size(self) -> Int { @listed.size + @held.size + @banned.size }

pub fn Changes.is_empty(self) -> Bool { @size() == 0 }

pub fn Changes.append(edit self, take later: Changes) {
  @features = @features.union(later.features)
  @listed.append(take later.listed)
  @held.append(take later.held)
  @banned.append(take later.banned)
}

// Returns the records that belong in one of a run's trees.
pub fn Changes.records(self, tree: Tree) -> [Record] {
  match tree {
    :by_place | :by_player => @listed
    :held => @held
    :banned => @banned
  }
}

// Two entries only share a turn if a rename made one from the other, and at most one of them is
// live. So names never decide a place. They just keep each entry's records together in a merge.
pub fn Entry.is_ahead_of(self, other: Entry) -> Bool {
  claim if @score != other.score { result == (@score > other.score) }
  claim if @score == other.score and @turn != other.turn { result == (@turn < other.turn) }

  if @score != other.score { return @score > other.score }
  if @turn != other.turn { @turn < other.turn } else { @player < other.player }
}

// No two entries share a place, and "ahead" never goes in a circle.
pub proof fn places_are_ordered(a: Entry, b: Entry, c: Entry) {
  claim not a.is_ahead_of(a)
  claim if a != b { a.is_ahead_of(b) != b.is_ahead_of(a) }
  claim if a.is_ahead_of(b) and b.is_ahead_of(c) { a.is_ahead_of(c) }
}

// The places that are strictly between two entries. A missing bound is that end of the board.
pub data Gap { above: Entry? = none, below: Entry? = none }

pub fn Gap.starts_after(self, entry: Entry) -> Bool {
  @above is some(bound) and not bound.is_ahead_of(entry)
}

pub fn Gap.ends_before(self, entry: Entry) -> Bool {
  @below is some(bound) and not entry.is_ahead_of(bound)
}

pub fn Gap.has(self, entry: Entry) -> Bool { not @starts_after(entry) and not @ends_before(entry) }

pub spec fn Gap.misses(self, records: [Record]) -> Bool {
  every record in records { not @has(record.entry) }
}

// Returns the middle one of these entries that's in the gap. They have to be sorted by place.
pub fn Gap.middle_of(self, entries: [Entry]) -> Entry? {
  claim if result is some(middle) { @has(middle) and entries.has(middle) }

  from = entries.partition_point(entry => @starts_after(entry))
  to = entries.partition_point(entry => not @ends_before(entry))
  middle = try entries.get((from + to) / 2)
  if @has(middle) { middle } else { none }
}

// The additions less the cancellations.
pub spec fn signed_count(records: [Record]) -> Int { records.sum(record => record.kind.sign) }

// What these records add to the number of live entries that are ahead of `entry`.
pub spec fn signed_count_ahead(records: [Record], entry: Entry) -> Int {
  records.sum(record => if record.entry.is_ahead_of(entry) { record.kind.sign } else { 0 })
}

// Returns the entry that a player has after an attempt.
pub fn best_after(best: Entry?, attempt: Entry) -> Entry {
  claim if best is some(current) and attempt.score <= current.score {
    result == current
  } else {
    result == attempt
  }

  // Playing again never sets a player back behind anyone.
  claim every rival: Entry {
    if best is some(current) and current.is_ahead_of(rival) { result.is_ahead_of(rival) }
  }

  if best is some(current) and current.score >= attempt.score { current } else { attempt }
}

// Returns the records that take a player from one entry to another, either of which may be none.
// They must be saved together.
pub fn replacement(previous: Entry?, next: Entry?) -> List<Record> {
  // Only a new player makes the board longer, and only one who is left with none makes it shorter.
  claim result.sum(record => record.kind.sign) == Int(next is not none) - Int(previous is not none)

  // In everyone's rank, the new entry starts to count and the previous one stops.
  claim every rival: Entry {
    signed_count_ahead(result, rival)
      == Int(next is some(added) and added.is_ahead_of(rival))
        - Int(previous is some(canceled) and canceled.is_ahead_of(rival))
  }

  if previous == next { return [] }
  var records = List<Record>()
  if previous is some(entry) { records.push(Record { kind: :cancellation, entry }) }
  if next is some(entry) { records.push(Record { kind: :addition, entry }) }
  records
}

// The four trees that a run has. It holds the records of listed entries twice: by place for
// ranks, and by player to find someone's entry. The records of the entries that bans hold aside,
// and those of the bans themselves, are only needed by player.
pub type Tree = by_place | by_player | held | banned

// The order that this tree keeps its records in.
pub fn Tree.is_before(self, a: Entry, b: Entry) -> Bool {
  match self {
    :by_place => a.is_ahead_of(b)
    :by_player | :held | :banned => (a.player[..], a.turn) < (b.player[..], b.turn)
  }
}

pub spec fn Tree.sorts(self, records: [Record]) -> Bool {
  every j in 0..records.size {
    every i in 0..j { not @is_before(records[j].entry, records[i].entry) }
  }
}

pub spec fn Tree.is_first(self, record: Record, records: [Record]) -> Bool {
  every other in records { not @is_before(other.entry, record.entry) }
}

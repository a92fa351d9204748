// Answers questions about a board from its runs, without scanning the players above.
import ./cursors { Cursor }
import ./entries { Entry, Gap }
import ./merging { Merge }
import ./runs { Run }

// After this many canceled entries in a row, a page finds its next place by narrowing in, which
// costs about as much as reading that many.
const longest_gap = 2000

// `runs` goes from oldest to newest, and each has a cursor in both lists.
pub type Ranking { runs: [Run], by_place: List<Cursor>, by_player: List<Cursor> }

pub fn Ranking.new(runs: [Run]) -> Ranking {
  Ranking {
    runs,
    by_place: runs.map(run => Cursor.new(run, :by_place)),
    by_player: runs.map(run => Cursor.new(run, :by_player)),
  }
}

// Returns the player's live entry, which is their latest one in the newest run that has any. That
// can't be a cancellation, since one is always in the same run as a later addition.
pub fn Ranking.entry_of(edit self, player: Str) -> Entry? {
  for at in reverse 0..@by_player.size {
    edit cursor = @by_player[at]
    cursor.seek(entry => entry.player <= player)
    if cursor.last_passed() is some(entry) and entry.player == player { return entry }
  }

  none
}

// Returns one more than the number of live entries that are ahead. `entry` needn't be live.
pub fn Ranking.rank_of(edit self, entry: Entry) -> Int {
  1 + @count_live(other => other.is_ahead_of(entry))
}

pub fn Ranking.player_count(edit self) -> Int { @count_live(_ => true) }

// A canceled entry adds 1 in one run and -1 in another, so only the live ones are left in the sum.
fn Ranking.count_live(edit self, is_passed: fn(Entry) -> Bool) -> Int {
  var count = 0
  for edit cursor in @by_place {
    cursor.seek(is_passed)
    count += cursor.count_before()
  }

  count
}

// Returns the entry that holds a place, if there are that many players.
//
// One run's counts rise and fall, so they can't be searched. But their sum, the rank, never falls
// on the way down the board, and everything that's behind the holder of a place has a greater one.
// So the holder is the last entry in any run whose rank is at most `place`. Each run is searched
// for that in turn, and only in the gap that the earlier searches left.
pub fn Ranking.entry_at(edit self, place: Int) -> Entry? {
  if not (1 <= place <= @player_count()) { return none }

  var gap = Gap {}
  for at in 0..@by_place.size {
    while @by_place[at].find_in(gap) is some(entry) {
      if @rank_of(entry) <= place { gap.above = entry } else { gap.below = entry }
    }
  }

  gap.above
}

// Gives the places from `first` to `last` that have a holder, and who holds each.
pub fn Ranking.each_place<E>(edit self, first: Int, last: Int, visit: fn(Int, Entry) fails E) {
  require first >= 1

  var place = first
  while place <= last and @entry_at(place) is some(start) {
    var merge = Merge.after(@runs, :by_place, entry => entry.is_ahead_of(start)), gap = 0
    while place <= last and gap < longest_gap {
      step = merge.step() else return
      match step {
        :canceled_pair => gap += 1
        :survivor(record) => {
          if record.kind is :cancellation { panic("every cancellation has its addition") }
          visit(place, record.entry)
          (place, gap) = (place + 1, 0)
        }
      }
    }
  }
}

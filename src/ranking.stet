// Answers questions about a board from its runs, without scanning the players above.
part proofs/ranking

import ./cursors { Cursor, are_on, comes_first, cursors_on }
import ./entries { Entry, Gap, Record }
import ./layouts { Files }
import ./lookups { Lookup }
import ./merging { Merge }
import ./runs { Run, all_records, are_whole, reads_match }
import ./standings { add_up_to, balance, mentions, signed_count_where }

// After this many canceled entries in a row, a page finds its next place by narrowing in, which
// costs about as much as reading that many.
const longest_gap = 2000

// `runs` goes from oldest to newest, and each has a cursor in `by_place`.
pub type Ranking { pub readonly runs: [Run], by_place: List<Cursor>, by_player: Lookup }

// Whether the blocks that the ranking holds are the ones that `files` describes.
pub spec fn Ranking.fits(self, files: Files) -> Bool {
  are_on(@by_place, @runs, :by_place, files)
    and @by_player.fits(files)
    and identical(@by_player.runs, @runs)
    and @by_player.tree == :by_player
}

// Whether the runs' live entries are those of `board`, which goes from first place to last.
pub spec fn Ranking.shows(self, files: Files, board: [Entry]) -> Bool {
  add_up_to(all_records(@runs, files, :by_place), board)
}

pub fn Ranking.new(runs: [Run]) -> Ranking {
  claim if succeeds { identical(result.runs, runs) }
  claim every files: Files {
    if succeeds and are_whole(runs, files) and reads_match(files) { result.fits(files) }
  }

  Ranking { runs, by_place: cursors_on(runs, :by_place), by_player: Lookup.new(runs, :by_player) }
}

// Returns the player's live entry.
pub fn Ranking.entry_of(edit self, player: Str) -> Entry? {
  claim if succeeds and result is some(entry) { entry.player == player }
  claim every files: Files {
    if succeeds and (old self).fits(files) and reads_match(files) {
      @fits(files) and lookups.finds(result, player, @runs, :by_player, files)
    }
  }

  @by_player.entry_of(player)
}

// Returns one more than the number of live entries that are ahead. `entry` needn't be live.
pub fn Ranking.rank_of(edit self, entry: Entry) -> Int {
  claim every files: Files {
    if succeeds and (old self).fits(files) and reads_match(files) {
      @fits(files) and every board: List<Entry> {
        if @shows(files, board) { result == 1 + board.count(other => other.is_ahead_of(entry)) }
      }
    }
  }

  1 + @count_live(other => other.is_ahead_of(entry))
}

pub fn Ranking.player_count(edit self) -> Int {
  claim every files: Files {
    if succeeds and (old self).fits(files) and reads_match(files) {
      @fits(files) and every board: List<Entry> {
        if @shows(files, board) { result == board.size }
      }
    }
  }

  @count_live(_ => true)
}

// A canceled entry adds 1 in one run and -1 in another, so only the live ones are left in the sum.
fn Ranking.count_live(edit self, is_passed: fn(Entry) -> Bool) -> Int {
  proved require passes_the_top(is_passed)
  claim @by_place.size == old @by_place.size
  claim every files: Files {
    if succeeds and (old self).fits(files) and reads_match(files) {
      @fits(files) and every board: List<Entry> {
        if @shows(files, board) { result == board.count(is_passed) }
      }
    }
  }

  var count = 0
  for at in 0..@by_place.size {
    invariant every files: Files {
      if (old self).fits(files) and reads_match(files) {
        @fits(files)
          and count == signed_count_where(all_records(@runs[..at], files, :by_place), is_passed)
      }
    }

    prove every files: Files {
      if @fits(files) {
        comes_first(@by_place[at].records(files), is_passed)
          and all_records(@runs[..at + 1], files, :by_place)
            == all_records(@runs[..at], files, :by_place) + @by_place[at].records(files)
      }
    }

    count += @by_place[at].count_passed(is_passed)
  }

  prove every files: Files {
    every board: List<Entry> {
      if @shows(files, board) {
        signed_count_where(all_records(@runs, files, :by_place), is_passed)
          == board.count(is_passed)
      }
    }
  } by {
    standings.only_live_entries_count(all_records(@runs, files, :by_place), board, is_passed)
  }

  count
}

// Whether this accepts the board's entries down to some place, and none below that.
pub spec fn passes_the_top(is_passed: fn(Entry) -> Bool) -> Bool {
  every a: Entry {
    every b: Entry { b.is_ahead_of(a) or is_passed(a) or not is_passed(b) }
  }
}

// Returns the entry that holds a place, if there are that many players.
//
// One run's counts rise and fall, so they can't be searched. But their sum, the rank, never falls
// on the way down the board, and everything that's behind the holder of a place has a greater one.
// So the holder is the last entry in any run whose rank is at most `place`. Each run is searched
// for that, one after another, and only in the gap that the earlier searches left.
pub fn Ranking.entry_at(edit self, place: Int) -> Entry? {
  claim every files: Files {
    if succeeds and (old self).fits(files) and reads_match(files) {
      @fits(files) and every board: List<Entry> {
        if @shows(files, board) {
          result == if 1 <= place <= board.size { board[place - 1] } else { none }
        }
      }
    }
  }

  if not (1 <= place <= @player_count()) { return none }

  var gap = Gap {}
  for at in 0..@by_place.size {
    while @find_in(at, gap) is some(entry) {
      invariant every files: Files {
        if (old self).fits(files) and reads_match(files) {
          @fits(files) and closes_in(gap, place, @runs, at, files)
        }
      }

      spec (wider, probe) = (gap, entry)
      rank = @rank_of(entry)
      if rank <= place { gap.above = entry } else { gap.below = entry }
      prove every files: Files {
        if (old self).fits(files) and reads_match(files) { closes_in(gap, place, @runs, at, files) }
      } by {
        a_probe_narrows(wider, gap, place, @runs, at, files, probe, rank)
      }
    }
  }

  prove every files: Files {
    every board: List<Entry> {
      if closes_in(gap, place, @runs, @runs.size, files) and @shows(files, board) {
        place <= board.size and gap.above == board[place - 1]
      }
    }
  } by {
    the_holder_is_above(gap, place, @runs, files, board)
  }

  gap.above
}

fn Ranking.find_in(edit self, at: Size, gap: Gap) -> Entry? {
  require at < @by_place.size
  claim @by_place.size == old @by_place.size
  claim if succeeds and result is some(entry) { gap.has(entry) }
  claim every files: Files {
    if succeeds and (old self).fits(files) and reads_match(files) {
      @fits(files) and match result {
        some(entry) => mentions(@runs[at].records(files, :by_place), entry)
        none => gap.misses(@runs[at].records(files, :by_place))
      }
    }
  }

  @by_place[at].find_in(gap)
}

// Gives the places from `first` to `last` that have a holder, and who holds each.
pub fn Ranking.each_place<E>(edit self, first: Int, last: Int, visit: fn(Int, Entry) fails E) {
  require first >= 1

  // Every row is right, even if a later block can't be read, and none is skipped or repeated.
  claim before give(place, _, _) { place == first + give.calls.size and place <= last }
  claim before give(place, entry, _) {
    every files: Files {
      every board: List<Entry> {
        if (old self).fits(files) and (old self).shows(files, board) and reads_match(files) {
          1 <= place <= board.size and entry == board[place - 1]
        }
      }
    }
  }

  // The rows only stop at the last place that was asked for, or at the end of the board.
  claim every files: Files {
    every board: List<Entry> {
      if succeeds and (old self).fits(files) and @shows(files, board) and reads_match(files) {
        first + give.calls.size > min(last, board.size)
      }
    }
  }

  var place = first
  while place <= last and @entry_at(place) is some(start) {
    invariant place == first + give.calls.size
    invariant every files: Files {
      if (old self).fits(files) and reads_match(files) { @fits(files) }
    }

    var merge = Merge.after(@runs, :by_place, entry => entry.is_ahead_of(start)), gap = 0
    prove every files: Files {
      if @fits(files) {
        merging.can_start(@runs, files, :by_place, entry => entry.is_ahead_of(start))
      }
    }

    prove every files: Files {
      every board: List<Entry> {
        if (old self).fits(files) and @shows(files, board) and reads_match(files) {
          is_at(place, merge.remaining(files), board)
        }
      }
    } by {
      a_page_starts_at_its_place(
        all_records(@runs, files, :by_place),
        merge.remaining(files),
        board,
        place,
        start,
      )
    }

    while place <= last and gap < longest_gap {
      invariant place == first + give.calls.size and merge.tree == :by_place
      invariant every files: Files {
        if (old self).fits(files) and reads_match(files) {
          @fits(files) and merge.fits(files) and every board: List<Entry> {
            if @shows(files, board) { is_at(place, merge.remaining(files), board) }
          }
        }
      }

      spec before = merge
      step = merge.step()
      prove every files: Files {
        every board: List<Entry> {
          if (old self).fits(files) and @shows(files, board) and reads_match(files) {
            moves_on(step, place, merge.remaining(files), board)
          }
        }
      } by {
        a_page_moves_on(step, place, before.remaining(files), merge.remaining(files), board)
      }

      some(next) = step else return
      if next.balance == 0 {
        gap += 1
      } else {
        if next.balance != 1 { panic("an entry's additions and cancellations alternate") }
        give(place, next.entry, visit)
        (place, gap) = (place + 1, 0)
      }
    }
  }
}

// Claims can name this call, and not one of `visit` itself.
fn give<E>(place: Int, entry: Entry, visit: fn(Int, Entry) fails E) { visit(place, entry) }

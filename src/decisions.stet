// Works out what each command that changes a board has to save, and what it has to answer. Each
// `on_` function looks its players up in a snapshot and applies the rules to them, and writes
// nothing.
part proofs/decisions

import ./bans { Bans }
import ./entries { Changes, Entry, NewName, Player, Record, Tree }
import ./formats { Features }
import ./ranking { Ranking }
import ./renames
import ./rosters { Roster }
import ./snapshots { Snapshot }
import ./standings { balance }
import ./statuses { Action, Status }

pub data Submission { player: NewName, score: Int }

// What came of a submission. The number is the player's best score from before it.
pub type Outcome = joined | improved(Int) | kept(Int) | refused

// Returns the records to save, and each submission's outcome. Players are looked up in the order
// of their names, so that a batch reads each block at most once.
pub fn on_scores(snapshot: Snapshot, submissions: [Submission]) -> (Changes, List<Outcome>) {
  claim if succeeds { result.0 == Changes { listed: result.0.listed } }

  // No score is accepted from anyone who wasn't found to be free of a ban.
  claim if succeeds {
    every record in result.0.listed { Bans.has(player: record.entry.player) returned false }
  }

  // All the others in the batch are looked up, and left with their best. Nobody else's entry is
  // touched.
  claim if succeeds {
    every submission in submissions { was_looked_up(submission.player) }
  }

  claim if succeeds {
    every Ranking.entry_of(_, player) returned saved {
      leave_best(
        records_of(player, result.0.listed),
        player,
        saved,
        submissions,
        snapshot.log.next_turn(),
      )
    }
  }

  claim if succeeds {
    every record in result.0.listed {
      any submission in submissions { submission.player == record.entry.player }
    }
  }

  var roster = Roster.new(snapshot.runs)
  var records = List<Record>()
  var outcomes = List.filled(submissions.size, Outcome.joined)
  first_turn = snapshot.log.next_turn()

  positions = sorted_by_player(submissions)
  groups = group_by_player(positions, submissions)
  for done, attempts in groups {
    invariant every group in groups[..done] { was_looked_up(submissions[group[0]].player) }
    invariant every record in records { is_among(record.entry.player, groups[..done], submissions) }
    invariant every Ranking.entry_of(_, player) returned saved {
      is_among(player, groups[..done], submissions)
        and leave_best(records_of(player, records), player, saved, submissions, first_turn)
    }

    player = submissions[attempts[0]].player[..]
    if roster.is_banned(player) {
      for at in attempts { outcomes[at] = :refused }
      continue
    }

    proof a_group_has_all_attempts(groups, done, positions, submissions)
    prove records_of(player, records) == []
    saved = roster.entry_of(player)
    added = keep_best(player, saved, attempts, submissions, first_turn, edit outcomes)
    records.append(added)
  }

  (Changes { listed: records }, outcomes)
}

spec fn was_looked_up(player: Str) -> Bool {
  Bans.has(player: player) returned true or Ranking.entry_of(player: player) returned _
}

// Returns the submissions' positions, with each player's in the order that they came.
fn sorted_by_player(submissions: [Submission]) -> List<Int> {
  claim are_by_player(result, submissions)
  claim every at in 0..submissions.size { result.has(at) }

  var positions = List.filled_by(submissions.size, at => at)
  positions.sort_by(at => player_at(submissions, at))
  positions
}

fn group_by_player(positions: [Int], submissions: [Submission]) -> List<[Int]> {
  proved require are_by_player(positions, submissions)
  claim are_groups(result, positions, submissions)

  proof chunks_are_groups(positions, submissions)
  positions.chunks_by(at => player_at(submissions, at))
}

fn player_at(submissions: [Submission], at: Int) -> Str { submissions[at].player }

// Returns one player's records, and fills in their outcomes. `attempts` are their positions.
fn keep_best(
  player: Str,
  saved: Entry?,
  attempts: [Int],
  submissions: [Submission],
  first_turn: Int,
  edit outcomes: List<Outcome>,
) -> List<Record> {
  proved require are_attempts_of(player, attempts, submissions)
  proved require if saved is some(current) { current.player == player }
  claim leave_best(result, player, saved, submissions, first_turn)
  claim every record in result { record.entry.player == player }

  var best = saved
  for done, at in attempts {
    invariant if best is some(current) {
      (every earlier in attempts[..done] { submissions[earlier].score <= current.score })
        and (best == saved
          or (beats(current, saved)
            and is_first_attempt_at(current, player, submissions, first_turn)))
    } else {
      done == 0 and saved is none
    }

    attempt = Entry { player, score: submissions[at].score, turn: first_turn + at }
    next = entries.best_after(best, attempt)
    if best is some(current) {
      outcomes[at] = if next == current { :kept(current.score) } else { :improved(current.score) }
    }

    best = next
  }

  entries.replacement(saved, best else panic("each player has an attempt"))
}

spec fn records_of(player: Str, records: [Record]) -> [Record] {
  records.filter(record => record.entry.player == player)
}

// Whether these records leave a player who had `saved` with one live entry, which is their best.
// Either they change nothing, or they cancel `saved` and add an attempt that beats it.
spec fn leave_best(
  records: [Record],
  player: Str,
  saved: Entry?,
  submissions: [Submission],
  first_turn: Int,
) -> Bool {
  added =
    records.last() else return saved is some(current) and is_unbeaten(current, player, submissions)
  canceled = if saved is some(entry) { [Record { kind: :cancellation, entry }] } else { [] }
  records == canceled + [Record { kind: :addition, entry: added.entry }]
    and beats(added.entry, saved)
    and is_unbeaten(added.entry, player, submissions)
    and is_first_attempt_at(added.entry, player, submissions, first_turn)
}

spec fn beats(entry: Entry, saved: Entry?) -> Bool {
  not (saved is some(current) and current.score >= entry.score)
}

spec fn is_unbeaten(entry: Entry, player: Str, submissions: [Submission]) -> Bool {
  every submission in submissions {
    submission.player != player or submission.score <= entry.score
  }
}

// Whether the entry is the first submission that got the player so far, at that submission's turn.
spec fn is_first_attempt_at(
  entry: Entry,
  player: Str,
  submissions: [Submission],
  first_turn: Int,
) -> Bool {
  at = entry.turn - first_turn
  0 <= at < submissions.size
    and entry.player == player
    and submissions[at].player == player
    and submissions[at].score == entry.score
    and every earlier in submissions[..at] {
      earlier.player != player or earlier.score < entry.score
    }
}

// Returns the records to save, and each player's status in the snapshot. They're looked up in the
// order of their names, so that each block is read at most once.
pub fn on_action(
  snapshot: Snapshot,
  action: Action,
  players: [Player],
) -> (Changes, Map<Text, Status>) {
  claim if succeeds { result.0.features.is_moderated }

  // Just the named players are looked up. The action is done once to each, and to nobody else.
  claim if succeeds {
    are_statuses_of(result.1, players) and carries_out(result.0, action, result.1)
  }

  var roster = Roster.new(snapshot.runs)
  var changes = Changes { features: Features { is_moderated: true } }, found = Map<Text, Status>()
  in_order = players.sorted()
  for done, player in in_order {
    invariant changes.features.is_moderated
    invariant are_statuses_of(found, in_order[..done])
    invariant carries_out(changes, action, found)

    if found.has(player) { continue }
    status = roster.status_of(player)
    changes.append(status.changes_for(action))
    found[player] = status
  }

  (changes, found)
}

spec fn are_statuses_of(found: Map<Text, Status>, players: [Player]) -> Bool {
  (every player in players { found.has(player) }) and every player, status in found {
    (any named in players { named == player })
      and any Roster.status_of(_, name) returned answer { name == player and answer == status }
  }
}

spec fn carries_out(changes: Changes, action: Action, found: Map<Text, Status>) -> Bool {
  every tree: Tree {
    every entry: Entry {
      balance(changes.records(tree), entry)
        == if found.get(entry.player) is some(status) {
          status.shift(action, tree, entry)
        } else {
          0
        }
    }
  }
}

// Returns the records to save, which are none if the rename is refused, and its outcome.
pub fn on_rename(snapshot: Snapshot, old_name: Str, new_name: Str) -> (Changes, renames.Outcome) {
  claim if succeeds {
    last renames.decide(from, to) returned decided
      and result == decided
      and is_status_of(old_name, from)
      and is_status_of(new_name, to)
  }

  var roster = Roster.new(snapshot.runs)
  from = roster.status_of(old_name)
  to = roster.status_of(new_name)
  renames.decide(from, to)
}

spec fn is_status_of(player: Str, status: Status) -> Bool {
  any Roster.status_of(_, name) returned answer { name == player and answer == status }
}

// Everything that changes a board's folder. Writers take turns by a lock on the folder.
part proofs/board

import file_trees
import io
import ./bans { Bans }
import ./drafts
import ./entries { Changes, Entry, NewName, Order, Player, Record }
import ./frames { Damaged }
import ./links
import ./log { Manifest, Settings }
import ./marks { Mark }
import ./merging
import ./queueing
import ./ranking { Ranking }
import ./renames
import ./runs { Run }
import ./snapshots { Snapshot }
import ./standings { balance }
import ./statuses { Action, Status }

pub data Submission { player: NewName, score: Int }

// What came of a submission. The number is the player's best score from before it.
pub type Outcome = joined | improved(Int) | kept(Int) | refused

pub data NotEmpty { folder: Text }

pub NotEmpty is Shown {
  fn text(self) -> Text { "{@folder} isn't empty" }
}

// The folder has to be empty, since a board takes the files in it for its own.
pub fn create(folder: io.Folder, settings: Settings) {
  claim before io.Folder.list_names(_, _) { has_locked_out_writers() }

  _lock = queueing.lock(folder)
  if not folder.list_names().all(name => is_half_made(folder, name)) {
    fail NotEmpty { folder: folder.name }
  }

  marks.start(folder, marks.blank)
  start_log(folder, Manifest { settings, is_marked: true })
}

// Returns whether this file could be left by a `create` that was stopped before it saved the log.
fn is_half_made(folder: io.Folder, name: Str) -> Bool {
  if name != marks.file_name { return file_trees.is_unfinished(name) }
  mark = marks.read(folder) catch Damaged(_) { return false }
  mark == marks.blank
}

// Applies the submissions in order, all or none, and returns their outcomes once they're durable.
pub fn submit(folder: io.Folder, submissions: [Submission]) -> List<Outcome> {
  claim if succeeds { save returned _ }
  claim before Snapshot.open(_) { has_locked_out_writers() }

  // What's saved is what was judged.
  claim before save(_, _, changes) {
    last judge returned (judged, _) and changes == Changes { listed: judged }
  }

  _lock = queueing.lock(folder)
  snapshot = Snapshot.open(folder)
  (records, outcomes) = judge(snapshot, submissions)
  save(folder, snapshot, Changes { listed: records })
  outcomes
}

// Does this to each player in order, to all or none. Once that's durable, it returns the status
// that each had just before.
pub fn moderate(folder: io.Folder, action: Action, players: [Player]) -> List<Status> {
  claim if succeeds { save returned _ }
  claim before Snapshot.open(_) { has_locked_out_writers() }
  claim before save(_, _, changes) { last decide returned (decided, _) and changes == decided }

  _lock = queueing.lock(folder)
  snapshot = Snapshot.open(folder)
  var (changes, found) = decide(snapshot, action, players)
  save(folder, snapshot, changes)

  // A name that comes again meets what its first mention left.
  players.map(player => {
    edit status = found.get(player) else panic("each player was looked up")
    replace(edit status, status.after(action))
  })
}

// Returns the records to save, and each player's status in the snapshot. They're looked up in the
// order of their names, so that each block is read at most once.
fn decide(snapshot: Snapshot, action: Action, players: [Player]) -> (Changes, Map<Text, Status>) {
  claim if succeeds { result.0.is_moderated }

  // Just the named players are looked up. The action is done once to each, and to nobody else.
  claim if succeeds {
    are_statuses_of(result.1, players) and carries_out(result.0, action, result.1)
  }

  var ranking = Ranking.new(snapshot.runs), bans = Bans.new(snapshot.runs)
  var changes = Changes { is_moderated: true }, found = Map<Text, Status>()
  in_order = players.sorted()
  for done, player in in_order {
    invariant changes.is_moderated
    invariant are_statuses_of(found, in_order[..done])
    invariant carries_out(changes, action, found)

    if found.has(player) { continue }
    status = bans.status_of(player, edit ranking)
    changes.append(status.changes_for(action))
    found[player] = status
  }

  (changes, found)
}

spec fn are_statuses_of(found: Map<Text, Status>, players: [Player]) -> Bool {
  (every player in players { found.has(player) }) and every player, status in found {
    (any named in players { named == player })
      and any Bans.status_of(_, name, _) returned answer { name == player and answer == status }
  }
}

spec fn carries_out(changes: Changes, action: Action, found: Map<Text, Status>) -> Bool {
  every order: Order {
    every entry: Entry {
      balance(changes.records(order), entry)
        == if found.get(entry.player) is some(status) {
          status.shift(action, order, entry)
        } else {
          0
        }
    }
  }
}

// Moves a listed score to a name that's free, and returns once that's durable.
pub fn rename(folder: io.Folder, old_name: Player, new_name: NewName) -> renames.Outcome {
  claim if succeeds and result is :renamed(_) { save returned _ }
  claim before Snapshot.open(_) { has_locked_out_writers() }

  // What's saved and answered is what was decided for these names, and a refusal saves nothing.
  claim if succeeds {
    last decide_rename(_, from, to) returned (_, decided)
      and from == old_name
      and to == new_name
      and result == decided
  }

  claim before save(_, _, changes) {
    last decide_rename returned (decided, outcome) and changes == decided and outcome is :renamed(_)
  }

  _lock = queueing.lock(folder)
  snapshot = Snapshot.open(folder)
  (changes, outcome) = decide_rename(snapshot, old_name, new_name)
  if outcome is :renamed(_) {
    save(folder, snapshot, changes)
  } else {
    // A refusal writes nothing. But it may be due to an earlier try that was killed before it could
    // sync, and a power cut shouldn't undo that now.
    var appender = folder.open_appender(log.file_name)
    appender.sync()
  }

  outcome
}

fn decide_rename(snapshot: Snapshot, old_name: Str, new_name: Str) -> (Changes, renames.Outcome) {
  claim if succeeds {
    last renames.decide(from, to) returned decided
      and result == decided
      and is_status_of(old_name, from)
      and is_status_of(new_name, to)
  }

  var ranking = Ranking.new(snapshot.runs), bans = Bans.new(snapshot.runs)
  from = bans.status_of(old_name, edit ranking)
  to = bans.status_of(new_name, edit ranking)
  renames.decide(from, to)
}

spec fn is_status_of(player: Str, status: Status) -> Bool {
  any Bans.status_of(_, name, _) returned answer { name == player and answer == status }
}

// Makes the changes durable, along with the snapshot that they were decided on.
fn save(folder: io.Folder, take snapshot: Snapshot, take changes: Changes) {
  claim if succeeds { append returned _ or flush returned _ }
  claim before io.Folder.remove(_, path, _) {
    path == drafts.file_name or start_log returned _ or append returned _
  }

  // Nobody is answered until the mark is saved, and the mark is never ahead of the durable log.
  claim if succeeds { marks.write returned _ }
  claim before marks.write(_, mark) { has_saved_log_at(mark) }

  // These changes are the ones that are saved, and an interrupted writer's log is never relied on.
  claim before flush(_, _, flushed, _) { flushed == changes }
  claim before append(_, _, appended) { appended == changes and not snapshot.log.was_interrupted }

  manifest = snapshot.log.manifest
  unflushed = snapshot.log.changes.size() + changes.size()

  // What an interrupted writer left may read back without being on the disk, even after a sync. So
  // it isn't added to, but copied into a run.
  if unflushed <= manifest.settings.log_limit and not snapshot.log.was_interrupted {
    marks.write(folder, append(folder, snapshot.log, changes))
    remove_unused_runs(folder, manifest)
  } else {
    sizes = manifest.runs.map(summary => summary.record_count)
    flush(folder, snapshot, changes, kept: merging.runs_to_keep(sizes, unflushed))
  }
}

// Merges the log and every run into one run, which then has only the live entries and bans.
pub fn compact(folder: io.Folder) {
  claim before Snapshot.open(_) { has_locked_out_writers() }
  claim before io.Folder.remove(_, path, _) { path == drafts.file_name or start_log returned _ }

  _lock = queueing.lock(folder)
  flush(folder, Snapshot.open(folder), Changes {}, kept: 0)

  // What a killed writer had partly written may have the name of a player who was removed since.
  for file in folder.list() {
    if file.stat.kind is :file and file_trees.is_unfinished(file.name) { folder.remove(file.name) }
  }
}

spec fn has_saved_log_at(mark: Mark) -> Bool {
  (last append returned reached and reached == mark) or any drafts.save(_, path, head) returned _ {
    path == log.file_name and mark == Mark.at_start(mark.generation, head)
  }
}

// That the lock is then held to the end is only tested.
spec fn has_locked_out_writers() -> Bool {
  any io.Folder.lock(_, _, is_shared) returned _ { not is_shared }
}

// Returns the records to save, and each submission's outcome. Players are looked up in the order
// of their names, so that a batch reads each block at most once.
fn judge(snapshot: Snapshot, submissions: [Submission]) -> (List<Record>, List<Outcome>) {
  // No score is accepted from anyone who wasn't found to be free of a ban.
  claim if succeeds {
    every record in result.0 { Bans.has(player: record.entry.player) returned false }
  }

  // All the others in the batch are looked up, and left with their best. Nobody else's entry is
  // touched.
  claim if succeeds {
    every submission in submissions { was_looked_up(submission.player) }
  }

  claim if succeeds {
    every Ranking.entry_of(_, player) returned saved {
      leave_best(records_of(player, result.0), player, saved, submissions, snapshot.log.next_turn())
    }
  }

  claim if succeeds {
    every record in result.0 {
      any submission in submissions { submission.player == record.entry.player }
    }
  }

  var ranking = Ranking.new(snapshot.runs), bans = Bans.new(snapshot.runs)
  var records = List<Record>()
  var outcomes = List.filled(submissions.size, Outcome.joined)
  first_turn = snapshot.log.next_turn()

  positions = sorted_by_player(submissions)
  groups = group_by_player(positions, submissions)
  for done, attempts in groups {
    invariant every group in groups[..done] { was_looked_up(submissions[group[0]].player) }
    invariant every record in records { is_among(record.entry.player, groups[..done], submissions) }
    invariant every Ranking.entry_of(_, player) returned saved {
      is_among(player, groups[..done], submissions)
        and leave_best(records_of(player, records), player, saved, submissions, first_turn)
    }

    player = submissions[attempts[0]].player[..]
    if bans.has(player) {
      for at in attempts { outcomes[at] = :refused }
      continue
    }

    proof a_group_has_all_attempts(groups, done, positions, submissions)
    prove records_of(player, records) == []
    saved = ranking.entry_of(player)
    added = judge_player(player, saved, attempts, submissions, first_turn, edit outcomes)
    records.append(added)
  }

  (records, outcomes)
}

spec fn was_looked_up(player: Str) -> Bool {
  Bans.has(player: player) returned true or Ranking.entry_of(player: player) returned _
}

// Returns the submissions' positions, with each player's in the order that they came.
fn sorted_by_player(submissions: [Submission]) -> List<Int> {
  claim are_by_player(result, submissions)
  claim every at in 0..submissions.size { result.has(at) }

  var positions = List.filled_by(submissions.size, at => at)
  positions.sort_by(at => player_at(submissions, at))
  positions
}

fn group_by_player(positions: [Int], submissions: [Submission]) -> List<[Int]> {
  proved require are_by_player(positions, submissions)
  claim are_groups(result, positions, submissions)

  proof chunks_are_groups(positions, submissions)
  positions.chunks_by(at => player_at(submissions, at))
}

fn player_at(submissions: [Submission], at: Int) -> Str { submissions[at].player }

// Returns one player's records, and fills in their outcomes. `attempts` are their positions.
fn judge_player(
  player: Str,
  saved: Entry?,
  attempts: [Int],
  submissions: [Submission],
  first_turn: Int,
  edit outcomes: List<Outcome>,
) -> List<Record> {
  proved require are_attempts_of(player, attempts, submissions)
  proved require if saved is some(held) { held.player == player }
  claim leave_best(result, player, saved, submissions, first_turn)
  claim every record in result { record.entry.player == player }

  var best = saved
  for done, at in attempts {
    invariant if best is some(held) {
      (every earlier in attempts[..done] { submissions[earlier].score <= held.score })
        and (best == saved
          or (beats(held, saved) and is_first_attempt_at(held, player, submissions, first_turn)))
    } else {
      done == 0 and saved is none
    }

    attempt = Entry { player, score: submissions[at].score, turn: first_turn + at }
    next = entries.best_after(best, attempt)
    if best is some(held) {
      outcomes[at] = if next == held { :kept(held.score) } else { :improved(held.score) }
    }

    best = next
  }

  entries.replacement(saved, best else panic("each player has an attempt"))
}

spec fn records_of(player: Str, records: [Record]) -> [Record] {
  records.filter(record => record.entry.player == player)
}

// Whether these records leave a player who had `saved` with one live entry, which is their best.
// Either they change nothing, or they cancel `saved` and add an attempt that beats it.
spec fn leave_best(
  records: [Record],
  player: Str,
  saved: Entry?,
  submissions: [Submission],
  first_turn: Int,
) -> Bool {
  added = records.last() else return saved is some(held) and is_unbeaten(held, player, submissions)
  canceled = if saved is some(entry) { [Record { kind: :cancellation, entry }] } else { [] }
  records == canceled + [Record { kind: :addition, entry: added.entry }]
    and beats(added.entry, saved)
    and is_unbeaten(added.entry, player, submissions)
    and is_first_attempt_at(added.entry, player, submissions, first_turn)
}

spec fn beats(entry: Entry, saved: Entry?) -> Bool {
  not (saved is some(held) and held.score >= entry.score)
}

spec fn is_unbeaten(entry: Entry, player: Str, submissions: [Submission]) -> Bool {
  every submission in submissions {
    submission.player != player or submission.score <= entry.score
  }
}

// Whether the entry is the first submission that got the player so far, at that submission's turn.
spec fn is_first_attempt_at(
  entry: Entry,
  player: Str,
  submissions: [Submission],
  first_turn: Int,
) -> Bool {
  at = entry.turn - first_turn
  0 <= at < submissions.size
    and entry.player == player
    and submissions[at].player == player
    and submissions[at].score == entry.score
    and every earlier in submissions[..at] {
      earlier.player != player or earlier.score < entry.score
    }
}

// Returns how far the log is now durable.
fn append(folder: io.Folder, contents: log.Contents, changes: Changes) -> Mark {
  claim if succeeds { io.Appender.sync returned _ }
  claim if succeeds and not changes.is_empty() { io.Appender.add returned _ }
  claim if succeeds {
    after io.Appender.add(_, _) returned _ { io.Appender.sync returned _ }
  }

  claim before io.Appender.add(_, _) { io.Appender.sync returned _ }

  // A receipt is never written until its batch is durable.
  claim before io.Appender.add(_, _) {
    after io.Appender.add(_, _) returned _ { io.Appender.sync returned _ }
  }

  manifest = contents.manifest
  if not changes.is_empty() and needs_copy(folder.open(log.file_name), manifest) {
    drafts.save(folder, log.file_name, folder.read(log.file_name))
  }

  var appender = folder.open_appender(log.file_name)

  // The last writer may have been killed just before it synced its receipt, or the log's name. That
  // has to be durable before anything is added after it, or a score is refused because of it.
  appender.sync()
  if changes.is_empty() { return contents.last_mark() }
  batch = manifest.batch_frame(changes, appender.size)
  appender.add(batch)
  appender.sync()
  appender.add(manifest.receipt_frame(appender.size))
  appender.sync()
  contents.last_mark().after_batch(batch)
}

fn needs_copy(log_file: io.File, manifest: Manifest) -> Bool {
  links.is_shared(log_file) or not manifest.is_safe_to_extend(log_file.size())
}

// Writes one run in place of the log's records, the new ones, and all but the `kept` oldest runs.
// Nothing counts until the new log is saved. Before that the run is a stray file, which the next
// writer removes or writes over.
fn flush(folder: io.Folder, take snapshot: Snapshot, take changes: Changes, kept: Size) {
  claim if succeeds { start_log returned _ }
  claim before drafts.save(_, _, _) { runs.write returned _ }
  claim before io.Folder.remove(_, path, _) { path == drafts.file_name or start_log returned _ }

  // Turns never go back, and go on after every record that leaves the log or joins it in the run.
  claim before log.start(saved) {
    saved.next_turn >= snapshot.log.manifest.next_turn
      and every record in snapshot.log.changes.listed + changes.listed {
        record.entry.turn < saved.next_turn
      }
  }

  // Nor does a board become readable to a release that doesn't know of bans and removals.
  claim before log.start(saved) {
    saved.is_moderated
      == (snapshot.log.manifest.is_moderated
        or snapshot.log.changes.is_moderated
        or changes.is_moderated)
  }

  // Or to one that doesn't know of renames.
  claim before log.start(saved) {
    saved.has_renames
      == (snapshot.log.manifest.has_renames
        or snapshot.log.changes.has_renames
        or changes.has_renames)
  }

  previous = copy snapshot.log.manifest
  generation = previous.generation + 1
  next_turn = log.turn_after(changes.listed, snapshot.log.next_turn())
  is_moderated = previous.is_moderated or snapshot.log.changes.is_moderated or changes.is_moderated
  has_renames = previous.has_renames or snapshot.log.changes.has_renames or changes.has_renames
  var sources = snapshot.into_runs().split_off(kept)
  sources.push(Run.of(changes))
  summary = runs.write(folder, generation, previous.settings.block_size, (order, add) => {
    merging.each_survivor(sources, order, add)
  })

  if not folder.exists(marks.file_name) { marks.start(folder, marks.blank) }
  summaries = previous.runs[..kept] + [summary]
  manifest = Manifest {
    ..previous,
    generation,
    next_turn,
    runs: summaries,
    is_marked: true,
    is_moderated,
    has_renames,
  }

  start_log(folder, manifest)
  remove_unused_runs(folder, manifest)
}

// The mark's file has to be durable by now, since the new log is damaged without it.
fn start_log(folder: io.Folder, manifest: Manifest) {
  claim if succeeds {
    any drafts.save(_, path, _) returned _ { path == log.file_name }
  }

  head = log.start(manifest)
  drafts.save(folder, log.file_name, head)
  marks.write(folder, Mark.at_start(manifest.generation, head))
}

// This includes any that a killed writer left. `manifest` has to be durable by now.
fn remove_unused_runs(folder: io.Folder, manifest: Manifest) {
  for name in folder.list_names() {
    generation = runs.generation_of(name) else continue
    if manifest.runs.all(summary => summary.generation != generation) { folder.remove(name) }
  }
}

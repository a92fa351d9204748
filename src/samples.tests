// Made-up histories, and a plain model of the spec that shares nothing with the engine's code.
import ./entries { Changes, Entry, Record }
import ./runs { Run }

// There are few names and scores, so that players come back and scores tie.
pub type Name = Int where 0 <= it < 12
pub type Score = Int where -2 <= it <= 5
pub data Play { name: Name, score: Score, ends_batch: Bool }

pub fn Play.player(self) -> Text { "p{@name}" }

// A play, or else something that the studio does to its player.
pub data Event { play: Play, deed: Deed? = none }

pub type Deed = ban | unban | remove | rename(Name)

// The board, as a list from first place to last. An entry is put behind all those that it doesn't
// beat, so the earlier of two equal scores stays ahead. A banned player keeps their spot in it, as
// if they'd never been banned, and is only left out of `listed`.
pub data Model { board: List<Entry> = [], turns: Int = 0, banned: List<Text> = [] }

pub fn Model.listed(self) -> List<Entry> { @board.filter(entry => not @banned.has(entry.player)) }

pub fn Model.is_listed(self, player: Str) -> Bool { @listed().any(entry => entry.player == player) }

pub fn Model.entry_of(self, player: Str) -> Entry? {
  @board.first_where(entry => entry.player == player)
}

// Returns the records that the play should append.
pub fn Model.submit(edit self, player: Str, score: Int) -> List<Record> {
  if @banned.has(player) { return [] }
  entry = Entry { player, score, turn: @turns }
  @turns += 1
  var records = List<Record>()
  if @board.find_where(other => other.player == player) is some(at) {
    if @board[at].score >= score { return [] }
    records.push(Record { kind: :cancellation, entry: @board.remove(at) })
  }

  @board.insert(@board.count(other => other.score >= score), entry)
  records + [Record { kind: :addition, entry }]
}

// Returns the records that the deed should append, to change who is listed.
pub fn Model.apply(edit self, deed: Deed, player: Str) -> List<Record> {
  before = @listed()
  match deed {
    :ban => _ = @banned.push_unique(player)
    :unban => @banned.retain(name => name != player)
    :remove => @board.retain(entry => entry.player != player)
    :rename(name) => if @is_listed(player)
        and not @is_listed("p{name}")
        and not @banned.has("p{name}") {
      for edit entry in @board {
        if entry.player == player { entry.player = "p{name}" }
      }
    }
  }

  after = @listed()
  before.filter(entry => not after.has(entry)).map(entry => Record { kind: :cancellation, entry })
    + after.filter(entry => not before.has(entry)).map(entry => Record { kind: :addition, entry })
}

pub fn listing(take records: List<Record>) -> Run { Run.of(Changes { listed: records }) }

// Returns a run for each batch of plays and then of events, and the board that they add up to.
pub fn history(plays: [Play], events: [Event] = []) -> (List<Run>, List<Entry>) {
  var model = Model {}, batches = List<Run>(), records = List<Record>()
  for Event { play, deed } in plays.map(each_play => Event { play: each_play }) + events {
    records += match deed {
      some(done) => model.apply(done, play.player())
      none => model.submit(play.player(), play.score)
    }

    if play.ends_batch { batches.push(listing(replace(edit records, []))) }
  }

  batches.push(listing(records))
  (batches, model.listed())
}

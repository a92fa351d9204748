// Made-up histories, and a plain model of the spec that shares nothing with the engine's code.
import ./entries { Entry, Record }
import ./runs { Run }

// There are few names and scores, so that players come back and scores tie.
pub type Name = Int where 0 <= it < 12
pub type Score = Int where -2 <= it <= 5
pub data Play { name: Name, score: Score, ends_batch: Bool }

pub fn Play.player(self) -> Text { "p{@name}" }

// The board, as a list from first place to last. An entry is put behind all those that it doesn't
// beat, so the earlier of two equal scores stays ahead.
pub data Model { board: List<Entry> = [], turns: Int = 0 }

// Returns the records that the play should append.
pub fn Model.submit(edit self, player: Str, score: Int) -> List<Record> {
  entry = Entry { player, score, turn: @turns }
  @turns += 1
  var records = List<Record>()
  if @board.find_where(held => held.player == player) is some(at) {
    if @board[at].score >= score { return [] }
    records.push(Record { kind: :cancellation, entry: @board.remove(at) })
  }

  @board.insert(@board.count(other => other.score >= score), entry)
  records + [Record { kind: :addition, entry }]
}

// Returns a run for each batch of plays, oldest first, and the board that they add up to.
pub fn history(plays: [Play]) -> (List<Run>, List<Entry>) {
  var model = Model {}, batches = List<Run>(), records = List<Record>()
  for play in plays {
    records += model.submit(play.player(), play.score)
    if play.ends_batch { batches.push(Run.of(replace(edit records, []))) }
  }

  batches.push(Run.of(records))
  (batches, model.board)
}

import system { FakeDisk }
import ./samples { Model, Play }

with Fs, Disk, FileInfo, FileControl = FakeDisk.new()

type SmallLimit = Int where 0 <= it <= 6

fn listed() -> List<(Text, Int)> {
  snapshot = Snapshot.open("board")
  var ranking = Ranking.new(snapshot.runs), rows = List<(Text, Int)>()
  ranking.each_place(1, Int.max_value(), (place, entry) => {
    rows.push((entry.player, entry.score))
    expect place == rows.size
  })

  rows
}

fn Model.rows(self) -> List<(Text, Int)> { @board.map(entry => (copy entry.player, entry.score)) }

fn Model.outcome(self, play: Play) -> Outcome {
  held = @board.first_where(entry => entry.player == play.player()) else return :joined
  if play.score > held.score { :improved(held.score) } else { :kept(held.score) }
}

test "batches of scores match the model" (plays: List<Play>, log_limit: SmallLimit) {
  create("board", Settings { log_limit, block_size: 2 })
  var model = Model {}, batch = List<Submission>(), outcomes = List<Outcome>()
  for at, play in plays {
    batch.push(Submission { player: play.player(), score: play.score })
    outcomes.push(model.outcome(play))
    _ = model.submit(play.player(), play.score)
    if play.ends_batch or at == plays.size - 1 {
      expect submit("board", replace(edit batch, [])) == replace(edit outcomes, [])
      expect listed() == model.rows()
    }
  }
}

test "the next writer cuts off a torn end" {
  create("board", Settings { log_limit: 9, block_size: 2 })
  _ = submit("board", [Submission { player: "ann", score: 1 }])
  io.save("board/log", io.read("board/log") + List.filled(500, u8(7)))
  expect listed() == [("ann", 1)]
  _ = submit("board", [Submission { player: "bob", score: 2 }])
  expect listed() == [("bob", 2), ("ann", 1)]
  expect Snapshot.open("board").log.end == io.read("board/log").size
}

test "a folder that has other files doesn't become a board" {
  Fs.files["board/run-000001"] = [1]
  expect create("board", Settings { log_limit: 9, block_size: 2 }) fails NotEmpty { .. }
  expect submit(each("board", "nowhere"), []) fails NoBoard { .. }
  expect Fs.files.keys() == ["board/run-000001"]
}

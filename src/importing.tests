import system { FakeDisk }
import unix { FakeProcess }
import ./entries { Player }
import ./log { Settings }
import ./ranking { Ranking }
import ./samples { Model, Score }
import ./snapshots { Snapshot }

with Fs, Disk, FileInfo, FileControl = FakeDisk.new(), Process = FakeProcess.new()

// Names are made of what a reader of lines might take for something else.
table Letter      | spelling: Str {
  plain           | "a"
  digit           | "7"
  dash            | "-"
  space           | " "
  wide_space      | "\u{3000}"
  tab             | "\t"
  carriage_return | "\r"
  mark            | "\u{feff}"
}

type Letters = List<Letter> where 1 <= it.size <= 3

data Export { has_mark: Bool, starts_blank: Bool, has_crlf: Bool, scores: List<(Letters, Score)> }

test "a name that submit accepts is the same player in an import, however its files are joined" (
  exports: List<Export>,
) {
  var model = Model {}, input = ""
  for file in exports {
    line_end = if file.has_crlf { "\r\n" } else { "\n" }
    if file.has_mark { input += Letter.mark.spelling }
    if file.starts_blank { input += line_end }
    for (letters, score) in file.scores {
      player = Player.of(letters.map(letter => letter.spelling).join("")) else continue
      _ = model.submit(player, score)
      input += "{player} {score}{line_end}"
    }
  }

  io.save("input", input)
  folder = io.Folder.open_or_create("board")
  board.create(folder, Settings { log_limit: 9, block_size: 2 })
  _ = submit_lines(folder, io.reader("input"), 100)

  snapshot = Snapshot.open(folder)
  var ranking = Ranking.new(snapshot.runs), rows = List<(Text, Int)>()
  ranking.each_place(1, Int.max_value(), (_, entry) => rows.push((entry.player, entry.score)))
  expect rows == model.board.map(entry => (copy entry.player, entry.score))
}

// A name may end in a number, and a cell may be empty or hold more than a score.
const name_cells: List<Text> = ["", "ann", "7", "Player 2", "Ann Lee -3"]
const score_cells: List<Text> = ["", "5", "-12", "7 5", "x 5", "7\t5", "x"]

test "a row's player is its first cell, and its score is all the rest, or else it's bad" {
  for name in name_cells {
    for score in score_cells {
      right = if Player.of(name) is some(player) and score.to_int() is some(number) {
        some(Submission { player, score: number })
      } else {
        none
      }

      for spaces in ["", "  "] {
        for before_score in ["", " ", "\t", " \t "] {
          for after_score in ["", " ", "\t", " \t ", "\r", "\t\r"] {
            row = "{spaces}{name}{spaces}\t{before_score}{score}{after_score}"
            expect (row, parse_line(row)) == (row, right)
          }
        }
      }
    }
  }
}

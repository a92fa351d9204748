// Submits many scores, from lines such as "Ann Lee 50".
import io
import ./board { Submission }
import ./entries { Player, byte_order_mark }

const padding = ascii_set(" \t")

pub type BatchSize = Int where it >= 1

pub data Tally { joined: Size = 0, improved: Size = 0, kept: Size = 0 }

pub data BadLine { number: Int }

pub BadLine is Shown {
  fn text(self) -> Text {
    "line {@number} isn't a player and a whole number. Only the lines before it were submitted"
  }
}

// Saves the lines in order, a batch at a time. The board isn't locked while input is awaited.
pub fn submit_lines(folder: io.Folder, take input: io.Reader, batch_size: BatchSize) -> Tally {
  claim if succeeds { last io.Reader.read_line returned none }

  // Every score that was read has been saved, even if the report is that a later line was bad.
  claim if succeeds or fails BadLine(_) { has_saved_all_but([]) }

  var tally = Tally {}, batch = List<Submission>(), number = 0
  while input.read_line() is some(line) {
    invariant has_saved_all_but(batch)

    number += 1
    submission = parse_line(line) else {
      if is_blank(line) { continue }
      tally.add(board.submit(folder, batch))
      fail BadLine { number }
    }

    batch.push(submission)
    if batch.size == batch_size {
      tally.add(board.submit(folder, batch))
      batch.clear()
    }
  }

  tally.add(board.submit(folder, batch))
  tally
}

spec fn has_saved_all_but(waiting: [Submission]) -> Bool {
  after io.Reader.read_line(_, _) returned some(line) {
    if parse_line(line) returns some(submission) {
      waiting.has(submission) or any board.submit(_, batch) returned _ { batch.has(submission) }
    }
  }
}

fn parse_line(line: [u8]) -> Submission? {
  (name, score) = try split_line(try without_marks(line).utf8())
  Submission { player: try Player.of(name.trim()), score: try score.to_int() }
}

// The name ends at the first tab, or else at the last space. A line isn't trimmed until it's known
// to have no tab, since that could drop an empty cell.
fn split_line(line: Str) -> (Str, Str)? {
  if line.cut('\t') is (name, some(rest)) { return (name, rest.trim_end().trim_chars(padding)) }
  (name, score) = line.trim().cut_last(' ')
  (name, try score)
}

fn is_blank(line: [u8]) -> Bool { without_marks(line).trim().is_empty() }

// Where files were joined, any line can start with their byte-order marks.
fn without_marks(line: [u8]) -> [u8] {
  var rest = line
  while rest.strip_prefix(byte_order_mark) is some(after_mark) { rest = after_mark }
  rest
}

fn Tally.add(edit self, outcomes: [board.Outcome]) {
  for outcome in outcomes {
    match outcome {
      :joined => @joined += 1
      :improved(_) => @improved += 1
      :kept(_) => @kept += 1
    }
  }
}

expect parse_line("ann 5") == Submission { player: "ann", score: 5 }
expect parse_line("\u{feff}\u{feff}ann 5") == Submission { player: "ann", score: 5 }
expect is_blank(each("\u{feff}", " \t \t", "\r"))
expect parse_line(" Ann 2 \t-5 ") == Submission { player: "Ann 2", score: -5 }
expect parse_line(" Ann 2  -5 ") == Submission { player: "Ann 2", score: -5 }
expect parse_line(each("ann", " 5", "ann 5.0", "1\tann\t5", "ann 9223372036854775808")) is none
expect parse_line([0xff, ' ', '5']) is none

// Submits many scores, from lines such as "Ann Lee 50".
import io
import ./board
import ./decisions { Outcome, Submission }
import ./entries { NewName, byte_order_mark }
import ./queueing

const padding = ascii_set(" \t")

pub type BatchSize = Int where it >= 1

pub data Tally { joined: Size = 0, improved: Size = 0, kept: Size = 0, refused: Size = 0 }

// `is_whole` means that the line had its line feed.
data Line { text: List<u8>, is_whole: Bool }

pub data BadLine { number: Int, is_whole: Bool }

pub BadLine is Shown {
  fn text(self) -> Text {
    problem = if @is_whole {
      "isn't a player and a whole number"
    } else {
      "is missing its line end"
    }

    "line {@number} {problem}. Only the lines before it were submitted"
  }
}

// Saves the lines in order, a batch at a time. The board isn't locked while input is awaited, and
// other writers get in between batches.
pub fn submit_lines(folder: io.Folder, take input: io.Reader, batch_size: BatchSize) -> Tally {
  claim if succeeds { last next_line returned none }

  // Every score that was read has been saved, even if the report is that a later line was bad.
  claim if succeeds or fails BadLine(_) { has_saved_all_but([]) }

  // Nothing is submitted that wasn't sent on a whole line.
  claim before board.submit(_, submissions) { were_sent(submissions) }

  var tally = Tally {}, batch = List<Submission>(), number = 0
  var pacer = queueing.BatchPacer.new()
  while next_line(edit input) is some(line) {
    invariant has_saved_all_but(batch) and were_sent(batch)

    number += 1
    submission = line.submission() else {
      if is_blank(line.text) { continue }
      tally.add(board.submit(folder, batch))
      fail BadLine { number, is_whole: line.is_whole }
    }

    batch.push(submission)
    if batch.size == batch_size {
      tally.add(board.submit(folder, batch))
      batch.clear()
      pacer.give_way(folder)
    }
  }

  tally.add(board.submit(folder, batch))
  tally
}

spec fn has_saved_all_but(waiting: [Submission]) -> Bool {
  after next_line(_) returned some(line) {
    if line.is_whole and parse_line(line.text) returns some(submission) {
      waiting.has(submission) or any board.submit(_, batch) returned _ { batch.has(submission) }
    }
  }
}

spec fn were_sent(submissions: [Submission]) -> Bool {
  every submission in submissions {
    any next_line(_) returned found {
      found is some(line) and line.is_whole and parse_line(line.text) == submission
    }
  }
}

fn next_line(edit input: io.Reader) -> Line? {
  claim if succeeds {
    (result is none) == (last io.Reader.read_until returned none)
  }

  start = input.position()
  text = try input.read_until('\n')
  Line { is_whole: input.position() - start > text.size, text }
}

// A line that was cut short may still look like a score, but not the one that was meant.
fn Line.submission(self) -> Submission? {
  if @is_whole { parse_line(@text) } else { none }
}

fn parse_line(line: [u8]) -> Submission? {
  (name, score) = try split_line(try without_marks(line).utf8())
  Submission { player: try NewName.of(name.trim()), score: try score.to_int() }
}

// The name ends at the first tab, or else at the last space. A line isn't trimmed until it's known
// to have no tab, since that could drop an empty cell.
fn split_line(line: Str) -> (Str, Str)? {
  if line.cut('\t') is (name, some(rest)) { return (name, rest.trim_end().trim_chars(padding)) }
  (name, score) = line.trim().cut_last(' ')
  (name, try score)
}

fn is_blank(line: [u8]) -> Bool { without_marks(line).trim().is_empty() }

// Where files were joined, any line can start with their byte-order marks.
fn without_marks(line: [u8]) -> [u8] {
  var rest = line
  while rest.strip_prefix(byte_order_mark) is some(after_mark) { rest = after_mark }
  rest
}

fn Tally.add(edit self, outcomes: [Outcome]) {
  for outcome in outcomes {
    match outcome {
      :joined => @joined += 1
      :improved(_) => @improved += 1
      :kept(_) => @kept += 1
      :refused => @refused += 1
    }
  }
}

expect parse_line("ann 5") == Submission { player: "ann", score: 5 }
expect parse_line("\u{feff}\u{feff}ann 5") == Submission { player: "ann", score: 5 }
expect is_blank(each("\u{feff}", " \t \t", "\r"))
expect parse_line(" Ann 2 \t-5 ") == Submission { player: "Ann 2", score: -5 }
expect parse_line(" Ann 2  -5 ") == Submission { player: "Ann 2", score: -5 }
expect parse_line(each("ann", " 5", "ann 5.0", "1\tann\t5", "ann 9223372036854775808")) is none
expect parse_line([0xff, ' ', '5']) is none

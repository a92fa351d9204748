// Submits many scores, from lines such as "Ann Lee 50".
import io
import ./board { Submission }
import ./entries { Player, byte_order_mark }

pub type BatchSize = Int where it >= 1

pub data Tally { joined: Size = 0, improved: Size = 0, kept: Size = 0 }

pub data BadLine { number: Int }

pub BadLine is Shown {
  fn text(self) -> Text {
    "line {@number} isn't a player and a whole number. Only the lines before it were submitted"
  }
}

// Saves the lines in order, a batch at a time. The board isn't locked while input is awaited.
pub fn submit_lines(folder: io.Folder, take input: io.Reader, batch_size: BatchSize) -> Tally {
  claim if succeeds { last io.Reader.read_line returned none }

  // Every score that was read has been saved, even if the report is that a later line was bad.
  claim if succeeds or fails BadLine(_) { has_saved_all_but([]) }

  var tally = Tally {}, batch = List<Submission>(), number = 0
  while input.read_line() is some(line) {
    invariant has_saved_all_but(batch)

    number += 1
    submission = parse_line(line) else {
      if content_of(line).is_empty() { continue }
      tally.add(board.submit(folder, batch))
      fail BadLine { number }
    }

    batch.push(submission)
    if batch.size == batch_size {
      tally.add(board.submit(folder, batch))
      batch.clear()
    }
  }

  tally.add(board.submit(folder, batch))
  tally
}

spec fn has_saved_all_but(waiting: [Submission]) -> Bool {
  after io.Reader.read_line(_, _) returned some(line) {
    if parse_line(line) returns some(submission) {
      waiting.has(submission) or any board.submit(_, batch) returned _ { batch.has(submission) }
    }
  }
}

// The score is what follows the last space or tab.
fn parse_line(line: [u8]) -> Submission? {
  text = try content_of(line).utf8()
  gap = try text.bytes.find_last_where(byte => byte is ' ' | '\t')
  Submission { player: try Player.of(text[..gap].trim()), score: try text[gap + 1..].to_int() }
}

// Where files were joined, any line can start with their byte-order marks.
fn content_of(line: [u8]) -> [u8] {
  var rest = line
  while rest.strip_prefix(byte_order_mark) is some(after_mark) { rest = after_mark }
  rest.trim()
}

fn Tally.add(edit self, outcomes: [board.Outcome]) {
  for outcome in outcomes {
    match outcome {
      :joined => @joined += 1
      :improved(_) => @improved += 1
      :kept(_) => @kept += 1
    }
  }
}

expect parse_line("ann 5") == Submission { player: "ann", score: 5 }
expect parse_line("\u{feff}\u{feff}ann 5") == Submission { player: "ann", score: 5 }
expect content_of("\u{feff}").is_empty()
expect parse_line(" Ann 2 \t-5 ") == Submission { player: "Ann 2", score: -5 }
expect parse_line(each("ann", " 5", "ann 5.0", "1\tann\t5", "ann 9223372036854775808")) is none
expect parse_line([0xff, ' ', '5']) is none

// Reading scores from standard input.
import server/scenarios { power_loss, run_command }
import ../samples { Model, Play }
import ./helpers { busy_board, output_of, refusal, with_board }

fn Model.page(self) -> Text {
  var text = ""
  for ahead, entry in @listed() { text += "{ahead + 1}\t{entry.player}\t{entry.score}\n" }
  text
}

test "an import matches the model, and a second one changes nothing" (plays: List<Play>, batch: u8)
    with scenarios {
  var model = Model {}
  for play in plays { _ = model.submit(play.player(), play.score) }
  input = plays.map(play => "{play.player()} {play.score}\n").join("")
  with_board([], () => {
    _ = output_of("import --batch {batch % 9 + 1}", input)
    expect output_of("page --count 99") == model.page()
    expect output_of("import", input) == "0 joined, 0 improved, {plays.size} kept\n"
    expect output_of("page --count 99") == model.page()
  })
}

test "an import counts its outcomes, and stops at a bad line" with scenarios {
  with_board([], () => {
    expect output_of("import", "ann 1\r\n\nbob\t2\nann 2\nann 2\n")
      == "2 joined, 1 improved, 1 kept\n"
    expect run_command("board import", input: "cy 9\n\ndi\nel 8\n") == refusal(
      2,
      "line 3 isn't a player and a whole number. Only the lines before it were submitted",
    )
    expect output_of("page") == "1\tcy\t9\n2\tbob\t2\n3\tann\t2\n"
    expect run_command("bored import") == refusal(2, "there's no leaderboard in bored")
  })
}

test "a line that was cut short isn't imported" with scenarios {
  with_board([], () => {
    expect run_command("board import", input: "ann -1300\nbob -1250\nann -12")
      == refusal(2, "line 3 is missing its line end. Only the lines before it were submitted")
    expect output_of("page") == "1\tbob\t-1250\n2\tann\t-1300\n"
  })
}

test "wherever an import's input is cut off, only its whole lines are submitted" with scenarios {
  // Each line has its score, or none if it's blank, and the length of its blank start.
  lines: List<(Text, (Text, Int)?, Int)> = [
    ("\u{feff}ann -1234\n", ("ann", -1234), 3),
    (" \t\r\n", none, 3),
    ("  Player 2\t-10\t\r\n", ("Player 2", -10), 2),
    ("李 7 15 \n", ("李 7", 15), 0),
    ("ann -123\n", ("ann", -123), 0),
  ]

  whole = each(0..lines.size)
  (cut_line, _, blank_size) = lines[whole]
  cut = each(0..cut_line.size)
  var model = Model {}, input = List<u8>()
  for (line, sent, _) in lines[..whole] {
    input.extend(line)
    if sent is some((player, score)) { _ = model.submit(player, score) }
  }

  input.extend(cut_line.bytes[..cut])
  with_board([], () => {
    outcome = run_command("board import --batch {each(1, 3)}", input: input)
    expect output_of("page") == model.page()
    if cut <= blank_size and input.utf8() is not none {
      expect outcome.exit_code == 0
    } else {
      expect outcome == refusal(
        2,
        "line {whole + 1} is missing its line end. Only the lines before it were submitted",
      )
    }
  })
}

test "an empty cell doesn't make a score of the number that a name ends in" with scenarios {
  with_board([], () => {
    expect run_command("board import", input: "cy\t-1250\nPlayer 2\t\ndee\t-5\n") == refusal(
      2,
      "line 2 isn't a player and a whole number. Only the lines before it were submitted",
    )
    expect output_of("page") == "1\tcy\t-1250\n"
  })
}

test "rows with tabs and lines without them can be mixed, and the last may be blank"
    with scenarios {
  with_board(["ann -1300", "bob -1250", "cy -1250"], () => {
    input = "Player 2\t-1100\r\n \t\nAnn Lee \t -1400\t\neve -1250\nann\t\t-1234\n  "
    expect output_of("import", input) == "3 joined, 1 improved, 0 kept\n"
    expect run_command("board import", input: "Ann Lee\t7 5\n") == refusal(
      2,
      "line 1 isn't a player and a whole number. Only the lines before it were submitted",
    )
    expect output_of("page")
      == "1\tPlayer 2\t-1100\n2\tann\t-1234\n3\tbob\t-1250\n"
        + "4\tcy\t-1250\n5\teve\t-1250\n6\tAnn Lee\t-1400\n"
  })
}

test "an export that starts with a byte-order mark can be imported twice over" with scenarios {
  with_board([], () => {
    file = "\u{feff}ann 50\r\nbob 40\r\n"
    expect output_of("import", file + file) == "2 joined, 0 improved, 2 kept\n"
    expect output_of("page") == "1\tann\t50\n2\tbob\t40\n"
  })
}

test "an interrupted import has saved whole batches, and a second run finishes it" with scenarios {
  lines = ["b 7", "f 7", "c 7", "b 8", "g 7", "f 7"]
  var model = Model {}, pages = List<Text>()
  for at, line in busy_board + lines.map(line => "{line}") {
    if at >= busy_board.size and at % 2 == 0 { pages.push(model.page()) }
    _ = model.submit(line[..1], line[2..].to_int() else panic("a score"))
  }

  with_board(busy_board, () => {
    input = lines.join("\n") + "\n"
    outcome = simulate(() => run_command("board import --batch 2", input: input))
    power_loss()
    page = output_of("page")
    expect page == model.page() or (outcome.exit_code != 0 and pages.has(page))
    _ = output_of("import", input)
    expect output_of("page") == model.page()
  })
}

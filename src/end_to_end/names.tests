// Names that look like a call for help, or are too long.
import server/scenarios { CommandResult, run_command }
import ./helpers { copy_by_bytes, files_of, output_of, refusal, with_board, with_long_name }

fn expect_usage_refusal(command: Str) {
  before = files_of("board")
  outcome = run_command("board {command}")
  expect outcome == CommandResult { exit_code: 2, stderr: outcome.stderr }
  expect outcome.stderr.contains("usage: leaderboard FOLDER {command.cut(' ').0} ")
  expect files_of("board") == before
}

test "a name of -h or --help doesn't pass for a job that's done" with scenarios {
  with_board(["ann 50"], () => {
    for command in ["ban ann -h", "rename ann -h", "submit --help 50", "unban -h"] {
      expect_usage_refusal(command)
    }
  })
}

// NAME stands for where a player's name goes.
const naming_commands: List<Text> = [
  "submit NAME 50", "rank NAME", "rename NAME cy", "rename ann NAME", "ban NAME",
  "ban ann NAME bob", "unban NAME ann", "remove ann NAME",
]

const helpful_names: List<Text> = [
  "-h", "--help", "-hh", "-help", "-hx", "--help=1", "--h", "help", "-?", "--version",
  "--completions",
]

test "whatever a name looks like, a command does its job or else exits with 2" with scenarios {
  (template, name) = (each(naming_commands), each(helpful_names))
  (verb, some(operands)) = template.cut(' ') else panic("it has operands")
  with_board(["ann 5", "bob 6"], () => {
    if each(false, true) { _ = output_of("submit -- '{name}' 7") }
    for twin in ["dashed", "plain"] { copy_by_bytes(twin) }
    before = files_of("board")

    // After `--`, it's treated as any other name is.
    _ = run_command("plain rename -- '{name}' zed")
    plain = run_command("plain {template.replace("NAME", "zed")}")
    right = run_command("dashed {verb} -- {operands.replace("NAME", "'{name}'")}")
    expect (right.exit_code, right.stdout) == (plain.exit_code, plain.stdout.replace("zed", name))

    outcome = run_command("board {template.replace("NAME", "'{name}'")}")
    if name.starts_with("-") {
      expect outcome == CommandResult { exit_code: 2, stderr: outcome.stderr }
      expect files_of("board") == before
    } else {
      expect outcome == right and files_of("board") == files_of("dashed")
    }
  })
}

test "among names, a call for help gets the usage and 2, whatever else is there" with scenarios {
  with_board(["ann 5"], () => {
    for verb in ["submit", "rank", "rename", "ban", "unban", "remove"] {
      for words in ["H", "ann H", "H 5", "ann 5 6 H", "H -- ann", "'' H", "-x H", "ann --ahead H"] {
        for help in ["-h", "--help"] { expect_usage_refusal("{verb} {words.replace("H", help)}") }
      }
    }
  })
}

test "anywhere else, a call for help is answered, with 0" with scenarios {
  with_board([], () => {
    elsewhere = [
      "-h", "ban -h", "--help ban ann", "board -h ban ann", "board help", "board help ban",
    ]
    nameless = ["create", "import", "page", "bans", "stats", "compact", "verify"]
    for words in elsewhere.map(line => copy line) + nameless.map(verb => "board {verb} --help") {
      outcome = run_command(words)
      expect outcome == CommandResult { stdout: outcome.stdout }
      expect outcome.stdout.starts_with("usage: leaderboard FOLDER ")
    }
  })
}

test "a name that's too long for a command line isn't imported" with scenarios {
  with_board([], () => {
    outcome = run_command("board import", input: "ann 5\n{"x".repeat(140_000)} 9\nbob 7\n")
    expect outcome == refusal(
      2,
      "line 2 isn't a player and a whole number. Only the lines before it were submitted",
    )
    expect output_of("page") == "1\tann\t5\n"
  })
}

table Entrance | command: Str | input: Str = "" {
  submit       | "submit NAME 9"
  rename       | "rename ann NAME"
  line         | "import"     | "NAME 9\n"
  padded_line  | "import"     | "\u{feff}   NAME   9 \r\n"
  padded_row   | "import"     | "  NAME \t\t 9\t\n"
}

test "however a name gets on the board, it's taken just if it has at most 1,000 bytes"
    with scenarios {
  entrance = each(Entrance.all)
  (letter, size) = (each("x", "é", "李", "😀"), each(999, 1000, 1001, 4000))
  name = letter.repeat(size / letter.size) + "y".repeat(size % letter.size)
  with_board(["ann 9"], () => {
    before = output_of("page")
    outcome = run_command(
      "board {entrance.command.replace("NAME", name)}",
      input: entrance.input.replace("NAME", name),
    )

    if size <= 1000 {
      expect outcome.exit_code == 0 and output_of("page").ends_with("\t{name}\t9\n")
    } else {
      expect outcome == CommandResult { exit_code: 2, stderr: outcome.stderr }
      expect output_of("page") == before
    }
  })
}

test "a longer name that's already on a board is listed, and can be dealt with" with scenarios {
  name = "x".repeat(each(1001, 20_000))
  with_long_name(name, () => {
    if each(false, true) { _ = output_of("compact") }
    expect output_of("page") == "1\t{name}\t1\n" and output_of("rank {name}") == output_of("page")
    expect output_of("verify") == "ok: 1 player\n"
    expect output_of("ban {name}") == "{name}\tbanned with 1\n"
    expect output_of("bans") == "{name}\t1\n"
    expect output_of("unban {name}") == "{name}\tunbanned with 1\n"
    if each(false, true) {
      expect output_of("remove {name}") + output_of("page") == "{name}\tremoved 1\n"
    } else {
      expect output_of("rename {name} ann") + output_of("page") == "renamed with 1\n1\tann\t1\n"
    }
  })
}

test "a name that's too long, or is -h after --, can be banned before it ever has a score"
    with scenarios {
  (longest, too_long) = ("é".repeat(500), "é".repeat(500) + "x")
  with_board([], () => {
    input = "ann 50\nbob 70\n  {longest} \t10\n{too_long}\t90\ncy 30\n"
    expect run_command("board import", input: input) == refusal(
      2,
      "line 4 isn't a player and a whole number. Only the lines before it were submitted",
    )
    for command in ["ban ann -h", "submit --help 50"] { expect_usage_refusal(command) }
    expect output_of("ban -- -h bob {too_long}")
      == "-h\tbanned with no score\nbob\tbanned with 70\n{too_long}\tbanned with no score\n"
    expect run_command("board rename -- ann -h") == refusal(5, "-h is banned")
    expect run_command("board rename ann {"y".repeat(1001)}")
      == refusal(2, "NEW: can't be longer than 1,000 bytes (see --help)")
    expect output_of("page") == "1\tann\t50\n2\t{longest}\t10\n"
  })
}

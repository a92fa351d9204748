// Boards whose runs or logs are damaged, lost or out of date.
import server/scenarios {
  CommandResult, main_host, read_file_bytes, remove_file, run_command, write_file,
}
import ../frames
import ../main { with_machine }
import ../samples { Play }
import ./helpers {
  Use, busy_board, copy_by_bytes, expect_damage, files_of, log_bytes, numbered_players, output_of,
  refusal, with_bans, with_board, write_files,
}

test "a lost run isn't read as a board with fewer players" with scenarios {
  with_board(["ann 5"], log_limit: 0, () => {
    remove_file("board/run-000001")
    expect run_command("board {each("page", "submit ann 1", "compact")}")
      == refusal(4, "board is damaged: board/run-000001 is missing")
  })
}

test "a run from a copy of the board that went another way isn't read as its own" with scenarios {
  with_board(["ann 5"], log_limit: 0, () => {
    expect run_command("copy create --block-size 2 --log-limit 0") == CommandResult {}
    expect run_command("copy submit bob 5").exit_code == 0
    write_file("board/run-000001", read_file_bytes("copy/run-000001") else panic("there's no run"))
    outcome = run_command("board {each("page", "rank ann", "submit ann 1", "compact", "verify")}")
    expect outcome == refusal(4, "board/run-000001 is damaged: the block at 0 fails its checksum")
  })
}

test "a file that can't be opened isn't taken for a missing one" with scenarios {
  with_board(["ann 5"], log_limit: 0, () => {
    path = each("board/log", "board/run-000001")
    main_host().edit_disk((edit disk) => disk.denied = [path])
    expect run_command("board {each("page", "submit ann 1")}")
      == refusal(3, "{path}: access is denied")
  })
}

test "verify finds damage anywhere in a run, with or without bans" with scenarios {
  with_board(["ann 1", "bob 2", "cy 3"], log_limit: 2, () => {
    expect output_of("verify") == "ok: 3 players\n"
    run = each("board/run-000001", "board/run-000002")
    if run == "board/run-000002" {
      _ = output_of("ban bob di ed")
      expect output_of("verify") == "ok: 2 players\n"
    }

    contents = read_file_bytes(run) else panic("there's no run")
    for at in 0..contents.size by 7 {
      var damaged = copy contents
      damaged[at] ^= 4
      write_file(run, damaged)
      expect run_command("board verify").exit_code == 4
    }
  })
}

fn flip_a_bit(path: Str, at: Int) {
  var contents = read_file_bytes(path) else panic("there's no such file")
  contents[at] ^= 4
  write_file(path, contents)
}

// Tries a command with each block of the board's one run damaged. `code` is its exit code on the
// sound board. One that `merges` rewrites the run, and so has to meet any damage in it.
fn expect_right_or_damage(command: Str, input: Str = "", code: Int = 0, merges: Bool = false) {
  intact = files_of("board")
  [name] = intact.keys().filter(file => file.starts_with("run-")) else panic("there's one run")
  run = "board/{name}"
  right = run_command("board {command}", input: input)
  right_page = output_of("page")
  expect right.exit_code == code

  var exit_codes = Set<Int>()
  for at in 0..intact[name].contents.size by frames.header_size - 1 {  // This hits every block.
    for added, _ in files_of("board") {
      if not intact.has(added) { remove_file("board/{added}") }
    }

    write_files("board", intact)
    flip_a_bit(run, at)
    damaged = files_of("board")
    outcome = run_command("board {command}", input: input)
    exit_codes.add(outcome.exit_code)
    if outcome.exit_code == 4 {
      expect outcome.stderr.starts_with("leaderboard: {run} is damaged: ")
      expect right.stdout.starts_with(outcome.stdout)
      expect files_of("board") == damaged
    } else {
      expect outcome == right
      flip_a_bit(run, at)
      expect output_of("page") == right_page
    }
  }

  expect exit_codes == if merges { Set.of([4]) } else { Set.of([code, 4]) }
}

test "on a damaged run, a command is right, or else exits with 4 and changes nothing"
    with scenarios {
  if each(false, true) {
    use = each(Use.all)
    with_board(busy_board, () => {
      expect_right_or_damage(use.command, use.input, merges: use.effect is :merges)
    })
  } else {
    (command, code) = each(
      ("bans", 0),
      ("rank b", 1),
      ("submit b 9", 5),
      ("submit x 9", 5),
      ("ban d", 0),
      ("unban b", 0),
      ("remove b", 0),
      ("rename d c", 0),
      ("rename d x", 5),
      ("rename d e", 6),
    )

    with_bans(() => expect_right_or_damage(command, code: code))
  }
}

test "verify mentions a log that was left unfinished" with scenarios {
  with_board(["ann 1"], () => {
    contents = read_file_bytes("board/log") else panic("there's no log")
    write_file("board/log", contents[..contents.size - 1])
    expect run_command("board verify") == CommandResult {
      stdout: "ok: 1 player\n",
      stderr: "leaderboard: the log ends in an unfinished write, which is normal after a crash\n",
    }
  })
}

test "an older log doesn't destroy newer scores" with scenarios {
  with_board(["a 1"], () => {
    older = log_bytes()
    _ = output_of("import", numbered_players(1000))
    newer = log_bytes()
    write_file("board/log", older)
    expect_damage()
    write_file("board/log", newer)
    expect output_of("verify") == "ok: 1,001 players\n"
  })
}

test "a log that has lost its end doesn't pass for a crash" with scenarios {
  with_board([], log_limit: 2048, () => {
    _ = output_of("import --batch 1", numbered_players(500))
    whole = log_bytes()
    write_file("board/log", whole[..4096])
    expect_damage()

    var zeroed = copy whole[..whole.size / 4096 * 4096]
    zeroed.grow_to(whole.size, 0)
    write_file("board/log", zeroed)
    expect_damage()
  })
}

test "a log that has lost a ban, an unban, a removal or a rename is damaged" with scenarios {
  with_bans(() => {
    older = log_bytes()
    _ = output_of(each("ban y", "ban d e", "unban x", "remove b", "remove d", "rename d z"))
    write_file("board/log", older)
    expect_damage()
  })
}

test "a board that has lost its log isn't taken for no board" with scenarios {
  with_board(["a 1"], () => {
    _ = output_of("import", numbered_players(1000))
    remove_file("board/log")
    expect_damage()
  })
}

test "a run is enough to make a folder a board, and other files aren't" with scenarios {
  with_machine(() => {
    for name in ["notes.txt", "run-1", "run-000001.bak", "run-000002/results"] {
      write_file("board/{name}", "never a board\n")
    }

    expect run_command("board page") == refusal(2, "there's no leaderboard in board")
    write_file("board/run-000001", "all that is left of a board\n")
    expect_damage()
  })
}

type ShortHistory = List<Play> where it.size <= 8

fn expect_page_or_damage(page: Str) {
  if run_command("board page") != (CommandResult { stdout: page }) { expect_damage() }
}

test "whatever is in place of the log, the board has every saved score or is damaged" (
  plays: ShortHistory,
  log_limit: u8,
  cuts: [u16; 3],
) with scenarios {
  set_time_limit(120s)
  with_board([], log_limit: log_limit % 9, () => {
    // The copy gets other scores of the same length, and then goes further.
    copy_by_bytes("copy")
    var logs = List<List<u8>>()
    for at, play in plays {
      logs.push(log_bytes())
      _ = output_of(
        if play.ends_batch and at % 2 == 1 {
          "compact"
        } else {
          "submit {play.player()} {play.score}"
        }
      )
    }

    for play in plays + [Play { name: 0, score: 5, ends_batch: false }] {
      expect run_command("copy submit {play.player()} {play.score + 10}").exit_code == 0
      if not output_of("page").is_empty() {
        logs.push(read_file_bytes("copy/log") else panic("there's no log"))
      }
    }

    (page, latest) = (output_of("page"), log_bytes())
    for cut in cuts {
      var rest = copy latest[..latest.size - 1 - Int(cut) % latest.size]
      logs.push(rest)
      rest.grow_to(latest.size, 0)
      logs.push(rest)
    }

    for wrong in logs {
      write_file("board/log", wrong)
      expect_page_or_damage(page)
    }
  })
}

// A copy that stops partway leaves out some files, and may cut one short.
test "whichever files are lost, the rest have every saved score or are damaged" with scenarios {
  with_board(busy_board[..each(0, 2, busy_board.size)], () => {
    (page, files) = (output_of("page"), files_of("board"))
    for name, _ in files {
      if each(false, true) { remove_file("board/{name}") }
    }

    if read_file_bytes("board/log") is some(contents) {
      write_file("board/log", contents[..contents.size * each(1..=4) / 4])
      expect_page_or_damage(page)
    } else if not files_of("board").is_empty() {
      expect_damage()
    }
  })
}

test "a board whose files are all put back from one moment reads as it was then" with scenarios {
  with_board(busy_board[..each(0, 2, busy_board.size)], () => {
    (page, backup) = (output_of("page"), files_of("board"))
    _ = output_of("import", numbered_players(each(1, 20)))
    write_files("board", backup)
    expect output_of("page") == page
    expect output_of("submit p1 -1") == "joined with -1\n"
    expect output_of("page").starts_with(page)
  })
}

// Bans, unbans and removals, and erasing an account.
import server/scenarios {
  CommandResult, check_all_or_nothing, check_concurrent, power_loss, run_command, start_command,
  write_file,
}
import ./helpers { ban_reads, files_of, ignored_files, output_of, refusal, with_bans, with_board }

test "ban, remove and unban give each name its result, and imports skip the banned" with scenarios {
  with_board([], log_limit: each(0, 3, 2048), () => {
    expect output_of("import", "cy 50\nann 50\nbob 70\nzed 9999\ndee 50\neve 70\nfay 50\n")
      == "7 joined, 0 improved, 0 kept\n"
    expect output_of("ban zed ann 'Mal 2' ann eve")
      == "zed\tbanned with 9999\nann\tbanned with 50\nMal 2\tbanned with no score\n"
        + "ann\talready banned\neve\tbanned with 70\n"
    expect output_of("remove bob zed nobody")
      == "bob\tremoved 70\nzed\tremoved 9999\nnobody\thad no score\n"
    expect output_of("import", "ann 80\nbob 50\nzed 1\ncy 40\nMal 2\t5\ndee 60\n")
      == "1 joined, 1 improved, 1 kept, 3 refused\n"
    expect output_of("unban ann zed cy")
      == "ann\tunbanned with 50\nzed\tunbanned with no score\ncy\tnot banned\n"
    expect output_of("page") == "1\tdee\t60\n2\tcy\t50\n3\tann\t50\n4\tfay\t50\n5\tbob\t50\n"
    expect output_of("bans") == "Mal 2\t-\neve\t70\n"
  })
}

test "a banned player is refused, and isn't ranked or counted" with scenarios {
  with_board(["ann 9", "bob 5", "cy 3"], log_limit: each(0, 2048), () => {
    _ = output_of("ban ann di")
    before = output_of("stats")
    for player in ["ann", "di"] {
      expect run_command("board submit {player} 99") == refusal(5, "{player} is banned")
      expect run_command("board rank {player}") == refusal(1, "{player} is banned")
    }

    expect output_of("stats") == before and before.starts_with("players\t2\n")
    expect output_of("verify") == "ok: 2 players\n"
    expect output_of("rank cy --ahead 9") == "1\tbob\t5\n2\tcy\t3\n"
    expect output_of("unban ann di ann")
      == "ann\tunbanned with 9\ndi\tunbanned with no score\nann\tnot banned\n"
    expect output_of("page") == "1\tann\t9\n2\tbob\t5\n3\tcy\t3\n"
  })
}

test "bans are listed in byte order, with any held score" with scenarios {
  with_board(["ann 0", "Zed {Int.min_value()}"], log_limit: each(0, 2048), () => {
    expect output_of("bans") == ""
    _ = output_of("ban 😀 ann é")
    _ = output_of("ban -- ｚ Zed -x an")
    expect output_of("bans") == "-x\t-\nZed\t{Int.min_value()}\nan\t-\nann\t0\né\t-\nｚ\t-\n😀\t-\n"
  })
}

test "a removed player comes back as a newcomer" with scenarios {
  with_board(["bob 5", "ann 9"], log_limit: each(0, 2048), () => {
    expect output_of("remove ann bob ann") == "ann\tremoved 9\nbob\tremoved 5\nann\thad no score\n"
    if each(false, true) { _ = output_of("compact") }
    expect run_command("board rank ann") == refusal(1, "ann isn't on the board")
    expect output_of("page") == ""
    expect output_of("submit ann 5") == "joined with 5\n"
    expect output_of("submit bob 5") == "joined with 5\n"
    expect output_of("page") == "1\tann\t5\n2\tbob\t5\n"
  })
}

test "no name, or an invalid one, changes nothing" with scenarios {
  with_board(["ann 5", "bob 6"], () => {
    _ = output_of("ban bob")
    before = files_of("board")
    for command in ["ban", "unban", "remove"] {
      for names in ["", "ann bob ''", "ann bob ' cy'", "ann a\u{7}b bob", "ann bob \u{feff}a"] {
        outcome = run_command("board {command} {names}")
        expect outcome == CommandResult { exit_code: 2, stderr: outcome.stderr }
      }
    }

    expect files_of("board") == before
  })
}

test "whatever fails, bans and removals are made whole or not at all" with scenarios {
  set_time_limit(120s)
  command = each("ban d", "ban d e y", "unban b", "unban b x", "remove b d")
  with_bans(
    () => check_all_or_nothing("board {command}", reads: ban_reads, ignored_files: ignored_files)
  )
}

test "whatever fails, a merge keeps the bans and brings back no score" with scenarios {
  set_time_limit(120s)
  with_bans(
    () => check_all_or_nothing("board compact", reads: ban_reads, ignored_files: ignored_files)
  )
}

test "a ban or a removal and another command act as if one ran after the other" with scenarios {
  set_time_limit(120s)
  (one, other) = each(
    ("ban d", "submit d 9"),
    ("ban d e y", "unban d b"),
    ("unban b x", "submit b 9"),
    ("remove b d", "unban b"),
    ("remove b d", "compact"),
    ("ban d e y", "bans"),
    ("unban b x", "rank b"),
    ("ban d", "page"),
  )

  (first, second) = each((one, other), (other, one))
  with_bans(() => check_concurrent("board {first}", "board {second}", ban_reads))
}

test "a ban stops an import that's already running, from the batch that's waiting" with scenarios {
  with_board([], () => {
    running = start_command("board import --batch 2")
    running.type_text("ann 1\nbob 1\nann 2\n")
    expect scenarios.becomes_true(1s, () => output_of("page") != "")
    expect output_of("ban ann") == "ann\tbanned with 1\n"
    running.type_text("bob 2\nann 3\n")
    running.close_input()
    expect running.wait_for_exit(1s) == 0
    expect running.stdout() == "2 joined, 1 improved, 0 kept, 2 refused\n"
    expect output_of("unban ann") == "ann\tunbanned with 1\n"
  })
}

fn is_in_files(name: Str) -> Bool {
  files_of("board").any((_, file) => file.contents.contains(name))
}

test "after a removal and a compact, no file has the name" with scenarios {
  with_board(["leaver 1", "bob 2", "leaver 3", "cheat 9"], log_limit: each(0, 4, 2048), () => {
    was_banned = each(false, true)
    if was_banned { _ = output_of("ban leaver") }
    _ = output_of("ban cheat")
    _ = output_of("remove leaver cheat stranger")
    if was_banned { _ = output_of("unban leaver stranger") }
    _ = output_of("compact")
    expect not is_in_files("leaver") and not is_in_files("stranger")
    expect output_of("bans") + output_of("page") == "cheat\t-\n1\tbob\t2\n"
  })
}

test "after a removal and a compact, no file has any name that the player had" with scenarios {
  with_board(["guest 1", "bob 2"], log_limit: each(0, 4, 2048), () => {
    _ = output_of("rename guest leaver") + output_of("remove leaver") + output_of("compact")
    expect not is_in_files("guest") and not is_in_files("leaver")
  })
}

test "whatever failed before a removal, a compact leaves no file that has the name" with scenarios {
  with_board(["leaver 1", "bob 2"], log_limit: each(1, 4), () => {
    _ = simulate(() => run_command("board compact"))
    _ = output_of("remove leaver")
    _ = output_of("compact")
    power_loss()
    expect not is_in_files("leaver")
  })
}

// A save only clears away what's left from an earlier save of the same name, and may miss that.
test "a compact removes a part-written run that no flush did" with scenarios {
  with_board(["leaver 1", "bob 2"], log_limit: 0, () => {
    write_file("board/.run-000001.54b069f5bedca71e.saving~", "leaver")
    write_file("board/.notes", "")
    _ = output_of("remove leaver")
    _ = output_of("compact")
    expect not is_in_files("leaver") and files_of("board").has(".notes")
  })
}

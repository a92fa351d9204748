// Moving a score to a new name.
import server/scenarios {
  CommandResult, check_all_or_nothing, check_concurrent, power_loss, run_command, start_command,
  write_file,
}
import ./helpers {
  ban_reads, files_of, ignored_files, kill_at_each_operation, log_bytes, output_of, refusal,
  with_bans, with_board,
}

test "a rename takes the score along, and frees the old name for a newcomer" with scenarios {
  with_board([], log_limit: each(0, 4, 2048), () => {
    expect output_of("import", "ann 50\nbob 70\ncy 30\n") == "3 joined, 0 improved, 0 kept\n"
    expect output_of("rename ann 'Ann Lee'") == "renamed with 50\n"
    expect run_command("board rename cy bob") == refusal(6, "the name bob is taken")
    expect run_command("board rename ann bob") == refusal(1, "ann isn't on the board")
    invalid = run_command("board rename bob 'bob '")
    expect invalid == CommandResult { exit_code: 2, stderr: invalid.stderr }
    expect output_of("import", "Ann Lee\t40\nann\t10\n") == "1 joined, 0 improved, 1 kept\n"
    expect output_of("page") == "1\tbob\t70\n2\tAnn Lee\t50\n3\tcy\t30\n4\tann\t10\n"
  })
}

test "a renamed player keeps their place among equal scores, under any name" with scenarios {
  with_board(["cy 5", "ann 5", "bob 5"], log_limit: each(0, 4, 2048), () => {
    var name = "ann"
    for next in ["Ann", "zed", "ann", "-x", "zed", "ann"] {
      expect output_of("rename -- {name} {next}") == "renamed with 5\n"
      expect run_command("board rank -- {name}") == refusal(1, "{name} isn't on the board")
      expect output_of("rank --behind 1 -- {next}") == "1\tcy\t5\n2\t{next}\t5\n3\tbob\t5\n"
      expect output_of("page --from 2 --count 1") == "2\t{next}\t5\n"
      expect output_of("verify") == "ok: 3 players\n"
      name = next
    }
  })
}

test "a name that a later player has left gets just the renamed score" with scenarios {
  with_board(["ann 5", "cy 5", "bob 9"], log_limit: each(0, 4, 2048), () => {
    if each(false, true) { _ = output_of("compact") }
    for command in each("remove bob", "rename bob di;remove di", "ban bob;remove bob;unban bob")
        .split(';') {
      _ = output_of(command)
    }

    expect output_of("rename ann bob") == "renamed with 5\n"
    expect output_of("submit bob 5") == "kept 5\n"
    expect output_of("ban bob") == "bob\tbanned with 5\n"
    expect output_of("unban bob") == "bob\tunbanned with 5\n"
    expect output_of("page") == "1\tbob\t5\n2\tcy\t5\n"
    expect output_of("submit bob 6") == "improved from 5 to 6\n"
    expect output_of("verify") == "ok: 2 players\n"
  })
}

test "a refused rename gives the first reason that applies, and changes no file" with scenarios {
  with_board(["ann 5", "bob 6", "cheat 9"], log_limit: each(0, 2048), () => {
    _ = output_of("ban cheat mal")
    if each(false, true) { write_file("board/log", log_bytes() + [7]) }  // As a crash may leave it.
    before = files_of("board")
    for names in [
      "",
      "ann",
      "ann cy di",
      "'' cy",
      "nobody ' bob'",
      "ann a\u{7}b",
      "ann \u{feff}a",
    ] {
      outcome = run_command("board rename {names}")
      expect outcome == CommandResult { exit_code: 2, stderr: outcome.stderr }
    }

    for new_name in ["cy", "bob", "cheat", "nobody"] {
      expect run_command("board rename nobody {new_name}")
        == refusal(1, "nobody isn't on the board")
      expect run_command("board rename cheat {new_name}") == refusal(1, "cheat is banned")
    }

    for name in ["ann", "bob"] {
      expect run_command("board rename ann {name}") == refusal(6, "the name {name} is taken")
    }

    for name in ["cheat", "mal"] {
      expect run_command("board rename ann {name}") == refusal(5, "{name} is banned")
    }

    expect files_of("board") == before
  })
}

// After the bans, the next rename is appended. If one has been made already, it flushes and merges.
fn with_rename_due(flushes: Bool, scene: fn()) {
  with_bans(() => {
    if flushes { _ = output_of("rename a y") }
    scene()
  })
}

test "whatever fails, a rename is made whole or not at all" with scenarios {
  set_time_limit(120s)

  // If the first try was saved, the second is refused, and so leaves a merged run for the next
  // writer.
  ignored = ignored_files + ["board/run-000003"]
  with_rename_due(each(false, true), () => {
    check_all_or_nothing("board rename d c", reads: ban_reads, ignored_files: ignored)
  })
}

test "wherever a rename is killed, it's saved once a second try has answered" with scenarios {
  with_rename_due(each(false, true), () => {
    renamed = output_of("page").replace("\td\t", "\tz\t")
    kill_at_each_operation("board rename d z")
    was_renamed = output_of("page") == renamed
    expect run_command("board rename d z")
      == if was_renamed {
        refusal(1, "d isn't on the board")
      } else {
        CommandResult { stdout: "renamed with 4\n" }
      }

    power_loss()
    expect output_of("page") == renamed
  })
}

test "a rename and another command act as if one ran after the other" with scenarios {
  set_time_limit(120s)
  other = each("rename d w", "rename e z", "submit d 9", "submit z 1", "ban z", "compact", "page")
  (first, second) = each(("rename d z", other), (other, "rename d z"))
  with_bans(() => check_concurrent("board {first}", "board {second}", ban_reads))
}

test "a running import's waiting lines meet the names as a rename left them" with scenarios {
  with_board([], () => {
    running = start_command("board import --batch 2")
    running.type_text("ann 5\nbob 5\nann 1\n")
    expect scenarios.becomes_true(1s, () => output_of("page") != "")
    expect output_of("rename ann cy") == "renamed with 5\n"
    running.type_text("cy 4\n")
    running.close_input()
    expect running.wait_for_exit(1s) == 0
    expect running.stdout() == "3 joined, 0 improved, 1 kept\n"
    expect output_of("page") == "1\tcy\t5\n2\tbob\t5\n3\tann\t1\n"
  })
}

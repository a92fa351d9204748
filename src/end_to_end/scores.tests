// Submitting scores, and reading ranks and pages.
import server/scenarios {
  check_all_or_nothing, power_loss, read_file_bytes, run_command, write_file,
}
import ../log
import ./helpers {
  busy_board, ignored_files, log_bytes, output_of, reads, refusal, score_writes, with_board,
  with_long_name,
}

test "a score replaces the old one only if it's better" with scenarios {
  with_board([], () => {
    expect output_of("submit ann 50") == "joined with 50\n"
    expect output_of("submit bob 50") == "joined with 50\n"
    expect output_of("submit ann 50") == "kept 50\n"
    expect output_of("submit ann -3") == "kept 50\n"
    expect output_of("page") == "1\tann\t50\n2\tbob\t50\n"
    expect output_of("submit bob 70") == "improved from 50 to 70\n"
    expect output_of("submit ann 70") == "improved from 50 to 70\n"
    expect output_of("page") == "1\tbob\t70\n2\tann\t70\n"
  })
}

test "ties keep their order through an import, an improvement, a rename and a ban" with scenarios {
  with_board([], log_limit: 3, () => {
    expect output_of("import --batch 2", "cy 50\nann 50\nbob 70\ndee 50\neve 10\nfay -3\n")
      == "6 joined, 0 improved, 0 kept\n"
    expect output_of("submit eve 50") == "improved from 10 to 50\n"
    expect output_of("rename ann zoe") == "renamed with 50\n"
    expect output_of("ban cy") == "cy\tbanned with 50\n"
    expect run_command("board rename cy cyrus") == refusal(1, "cy is banned")
    expect output_of("rank --ahead 5 --behind 2 -- zoe")
      == "1\tbob\t70\n2\tzoe\t50\n3\tdee\t50\n4\teve\t50\n"
    expect output_of("verify") == "ok: 5 players\n"
  })
}

test "ranks and pages stop at the ends of the board" with scenarios {
  with_board(["cy 0", "ann {Int.max_value()}", "di {Int.min_value()}", "bob 7"], () => {
    (ann, di) = ("1\tann\t{Int.max_value()}\n", "4\tdi\t{Int.min_value()}\n")
    expect output_of("rank cy") == "2\tbob\t7\n3\tcy\t0\n"
    expect output_of("rank ann") == ann
    expect output_of("rank cy --ahead 0 --behind {1 << 56}") == "3\tcy\t0\n{di}"
    expect output_of("rank bob --ahead {1 << 56}") == "{ann}2\tbob\t7\n"
    expect output_of("page --from 2 --count 1") == "2\tbob\t7\n"
    expect output_of("page --from 4") == di
    expect output_of("page --from 5") == ""
    expect output_of("page --count 0") == ""
    expect output_of("page --from {1 << 56} --count {1 << 56}") == ""
  })
}

test "a flush makes a run, and a merge drops what's canceled" with scenarios {
  with_board(["a 1", "b 2", "c 3", "d 4", "e 5", "a 6"], () => {
    expect output_of("stats") == "players\t5\nrun-000001\t5\nlog\t2\n"
    before = output_of("page")
    expect output_of("compact") == ""
    expect output_of("stats") == "players\t5\nrun-000002\t5\nlog\t0\n"
    expect output_of("page") == before
  })
}

test "whatever fails, a change is made whole or not at all" with scenarios {
  set_time_limit(120s)
  change = each(score_writes)
  with_board(
    busy_board,
    () => check_all_or_nothing(change.line(), change.input, reads, ignored_files: ignored_files),
  )
}

test "whatever fails, a log that has to be copied first loses nothing" with scenarios {
  with_long_name("a".repeat(4017), () => {
    contents = read_file_bytes("board/log") else panic("there's no log")
    expect not log.parse(contents, "log").manifest.is_safe_to_extend(contents.size)
    check_all_or_nothing("board submit b 2", reads: reads, ignored_files: ignored_files)
  })
}

test "whatever fails first, a score can't be lost unnoticed once it's reported" with scenarios {
  set_time_limit(120s)
  with_board(["a 1"], log_limit: each(1, 4), () => {
    older = log_bytes()
    outcome = simulate(() => run_command("board submit b 2"))
    if outcome.exit_code != 0 { _ = output_of("submit b 2") }  // This may find it there already.
    power_loss()
    expect output_of("page") == "1\tb\t2\n2\ta\t1\n"
    write_file("board/log", older)
    expect run_command("board page").exit_code == 4
  })
}

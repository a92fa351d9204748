// Making a board, when that's stopped or meets another command.
import server/scenarios {
  CommandResult, check_all_or_nothing, power_loss, remove_file, run_command, write_file,
}
import ../main { with_machine }
import ./helpers { kill_at_each_operation, output_of, pause_at_each_operation, reads, refusal }

test "whatever fails, a board is created whole or not at all" with scenarios {
  with_machine(() => check_all_or_nothing("board create", reads: reads))
}

test "wherever a create is killed, it leaves a board or a folder that can become one"
    with scenarios {
  with_machine(() => {
    kill_at_each_operation("board create")
    if each(false, true) { power_loss() }
    is_made = run_command("board page").exit_code == 0
    if not is_made {
      expect run_command("board page") == refusal(2, "there's no leaderboard in board")
    }

    expect run_command("board create").exit_code == if is_made { 2 } else { 0 }
    expect output_of("submit ann 5") == "joined with 5\n"
    power_loss()
    expect output_of("page") == "1\tann\t5\n"
  })
}

test "a reader who looks while a board is created and filled sees no damage" with scenarios {
  with_machine(() => {
    write_file("board/notes", "")
    remove_file("board/notes")
    (page, _) = pause_at_each_operation(
      "board page",
      _ => output_of("create --log-limit 0") + output_of("submit ann 5"),
    )

    expect page == refusal(2, "there's no leaderboard in board")
      or page == CommandResult { stdout: "1\tann\t5\n" }
  })
}

test "of two racing creates one is refused, and no score is lost" with scenarios {
  with_machine(() => {
    (first, rival) = pause_at_each_operation(
      "board create",
      _ => (run_command("board create"), output_of("submit ann 5")),
    )

    if rival is some((second, answer)) {
      expect [first.exit_code, second.exit_code].sorted() == [0, 2]
      expect answer == "joined with 5\n" and output_of("page") == "1\tann\t5\n"
    }
  })
}

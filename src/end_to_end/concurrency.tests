// Commands that run at the same time, or while their board is moved aside.
import sim
import tasks
import server/scenarios {
  CommandResult, check_concurrent, main_host, power_loss, run_command, set_disk_fault,
}
import ./helpers {
  Use, busy_board, output_of, pause_at_each_operation, reads, score_writes, with_board,
}

test "two writers at once act as if one ran after the other" with scenarios {
  set_time_limit(120s)
  (first, second) = (each(score_writes), each(Use.improve, Use.merge))
  with_board(busy_board, () => {
    check_concurrent(first.line(), second.line(), reads, [], first.input, second.input)
  })
}

test "a reader sees the board from before a change or after it" with scenarios {
  change = each(Use.improve, Use.merge, Use.compact)
  reader_is_paused = each(true, false)
  with_board(busy_board, () => if reader_is_paused {
    check_concurrent("board page", change.line(), reads, second_input: change.input)
  } else {
    check_concurrent(change.line(), "board page", reads, first_input: change.input)
  })
}

test "a reader never sees a score that a failed sync takes back" with scenarios {
  with_board(busy_board, () => {
    before = output_of("page")

    // An append syncs the log's name and what it found there, and then its batch.
    set_disk_fault(:error_after(2))
    (writer, page) = pause_at_each_operation("board submit f 3", _ => output_of("page"))

    set_disk_fault(:ok)
    expect writer.exit_code == 3 and output_of("page") == before
    if page is some(seen) { expect seen == before }
  })
}

test "through faults and a power cut, racing players are listed once, with what was saved"
    with scenarios {
  set_time_limit(120s)
  with_board(busy_board, () => {
    // Between them, these append, flush and merge.
    attempts = [("b", 2, 7), ("c", 3, 8), ("d", 4, 9)]
    exit_codes = simulate(() => tasks.map(attempts, ((player, _, score)) => {
      run_command("board submit {player} {score}").exit_code
    }))

    _ = output_of("submit e 6")
    power_loss()
    expect output_of("verify") == "ok: 5 players\n"
    page = output_of("page")
    expect page.contains("\te\t6\n")
    for at, (player, previous, score) in attempts {
      is_saved = page.contains("\t{player}\t{score}\n")
      expect is_saved or (exit_codes[at] != 0 and page.contains("\t{player}\t{previous}\n"))
    }
  })
}

fn move_folder(from: Path, to: Path) {
  main_host().edit_disk((edit disk) => with Fs = edit disk {
    expect Fs.rename(:path(from), :path(to)) is :done
  })
}

test "a merge that's under way as a new season starts doesn't touch the new board" with scenarios {
  with_board(busy_board, () => {
    before = output_of("page")
    (merge, answer) = sim.pause_at_file_operation(
      20,
      1s,
      () => run_command("board compact"),
      _ => {
        move_folder("board", "last-season")
        _ = output_of("create")
        output_of("submit ann 5")
      },
    )

    expect answer == "joined with 5\n"
    expect output_of("page") == "1\tann\t5\n"
    expect merge == CommandResult {}
    expect run_command("last-season page") == CommandResult { stdout: before }
  })
}

// What a command printed, and then the pages of the board that was replaced and of the one that
// took its name.
data Ending { outcome: CommandResult, replaced: Text, successor: Text }

// The successor has the same players and files, as a backup might, but not the same scores.
fn with_successor(scene: fn()) {
  with_board(busy_board, () => {
    expect run_command("next create --block-size 2 --log-limit 4") == CommandResult {}
    expect run_command("next import --batch 5", input: "a 5\nb 4\nc 3\nd 2\ne 1\nd 9\n").exit_code
      == 0
    scene()
  })
}

fn replace_board() {
  move_folder("board", "replaced")
  move_folder("next", "board")
}

fn ending(take outcome: CommandResult) -> Ending {
  expect run_command("replaced verify").exit_code == 0
    and run_command("board verify").exit_code == 0
  Ending { outcome, replaced: run_command("replaced page").stdout, successor: output_of("page") }
}

test "a command acts wholly on one board, whenever another takes its name" with scenarios {
  set_time_limit(120s)
  use = each(Use.all)
  command = if use is :small_import { "{use.line()} --batch 1" } else { use.line() }
  var right = List<Ending>()
  with_successor(() => {
    outcome = run_command(command, input: use.input)
    replace_board()
    right.push(ending(outcome))
  })

  with_successor(() => {
    replace_board()
    right.push(ending(run_command(command, input: use.input)))
  })

  var operation = 0, was_paused = true
  while was_paused {
    operation += 1
    with_successor(() => {
      (outcome, swap) = sim.pause_at_file_operation(
        operation,
        1s,
        () => run_command(command, input: use.input),
        _ => replace_board(),
      )

      was_paused = swap is not none
      if was_paused { expect right.has(ending(outcome)) }
    })
  }
}

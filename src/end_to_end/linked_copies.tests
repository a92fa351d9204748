// Copies of a board that are made of hard links.
import server/scenarios { CommandResult, check_all_or_nothing, check_concurrent, run_command }
import ./helpers {
  Use, Write, busy_board, copy_by_bytes, copy_by_links, files_of, ignored_files, output_of,
  pause_at_each_operation, reads, with_board,
}

test "a copy made of hard links is a board of its own" with scenarios {
  with_board(["ann 50"], () => {
    copy_by_links()
    expect output_of("submit bob 70") == "joined with 70\n"
    expect run_command("copy page") == CommandResult { stdout: "1\tann\t50\n" }
    expect run_command("copy compact") == CommandResult {}
    expect output_of("page") == "1\tbob\t70\n2\tann\t50\n"
    expect run_command("copy page") == CommandResult { stdout: "1\tann\t50\n" }
  })
}

type SidedWrites = List<(Bool, Write)> where it.size <= 8

test "a board and its linked copy each go on as a plain copy does, and leave the other's files alone" (
  before: u8,
  writes: SidedWrites,
) with scenarios {
  with_board(busy_board[..Int(before) % (busy_board.size + 1)], () => {
    for twin in ["plain-board", "plain-copy"] { copy_by_bytes(twin) }
    copy_by_links()
    for (is_on_copy, write) in writes {
      (folder, other) = if is_on_copy { ("copy", "board") } else { ("board", "copy") }
      untouched = files_of(other)
      expect write.run_on(folder) == write.run_on("plain-{folder}")
      expect files_of(other) == untouched
      for read in ["page", "bans", "stats", "verify"] {
        expect run_command("{folder} {read}") == run_command("plain-{folder} {read}")
      }
    }
  })
}

fn with_linked_copy(scene: fn()) {
  with_board(busy_board, () => {
    copy_by_links()
    scene()
  })
}

const linked_reads: List<Text> = ["board page", "board verify", "copy page", "copy verify"]

test "whatever fails, a change to a linked board is whole or not at all, and spares the copy"
    with scenarios {
  set_time_limit(120s)
  change = each(Use.improve, Use.keep, Use.merge)
  with_linked_copy(() => {
    untouched = files_of("copy")
    check_all_or_nothing(change.line(), change.input, reads, ignored_files: ignored_files)
    expect files_of("copy") == untouched
  })
}

test "a board and its linked copy can be changed at the same time" with scenarios {
  set_time_limit(120s)
  (first, second) = (each(Use.improve, Use.merge), each("copy submit f 3", "copy compact"))
  with_linked_copy(() => check_concurrent(first.line(), second, linked_reads, [], first.input))
}

// The reader may have opened a file that the board then gives up, and that the copy writes to.
test "a reader sees nothing of a linked copy, whenever the two part" with scenarios {
  with_linked_copy(() => {
    before = output_of("page")
    (page, _) = pause_at_each_operation(
      "board page",
      _ => (output_of("submit b 6"), run_command("copy submit f 3")),
    )

    expect page == CommandResult { stdout: before }
      or page == CommandResult { stdout: output_of("page") }
  })
}

// Exit codes, and paths that aren't boards. Main's other tests are in end_to_end/, by subject.
import server/scenarios { main_host, read_file_bytes, run_command, write_file }
import ./end_to_end/helpers { commands, refusal, with_board }

// Calls `scene` on a machine that has the program, and no files.
pub fn with_machine(scene: fn()) { scenarios.run(main, autostart: false, scene) }

test "each refusal has its exit code" with scenarios {
  with_board(["ann 5"], () => {
    expect run_command("board rank an") == refusal(1, "an isn't on the board")
    expect run_command("board create") == refusal(2, "board isn't empty")
    expect run_command("bored page") == refusal(2, "there's no leaderboard in bored")
    expect run_command("bored submit ann 1") == refusal(2, "there's no leaderboard in bored")
    for wrong in [
      "submit ann 1.5",
      "submit ann",
      "submit a\u{7}b 1",
      "submit \u{feff}a 1",
      "page --from 0",
      "drop",
    ] {
      expect run_command("board {wrong}").exit_code == 2
    }

    var contents = read_file_bytes("board/log") else panic("there's no log")
    contents[20] ^= 1
    write_file("board/log", contents)
    expect run_command("board page")
      == refusal(4, "board/log is damaged: the list of runs fails its checksum")
  })
}

test "a file of scores that's given as the folder is a wrong folder" with scenarios {
  with_board([], () => {
    write_file("scores.txt", "ann 5\n")
    expect run_command("scores.txt import") == refusal(2, "scores.txt isn't a folder")
  })
}

test "every command exits with 2 for a path that can't be a board, and changes nothing"
    with scenarios {
  path = each("notes", "notes/board", "app", "app/log")
  command = each(commands + ["create"])
  with_board([], () => {
    for file in ["notes", "app/log/today"] { write_file(file, "something else") }
    before = main_host().edit_disk(disk => copy disk.files)
    expect run_command("{path} {command}").exit_code == 2
    expect main_host().edit_disk(disk => copy disk.files) == before
  })
}

// These tests run the real main on a simulated machine.
import server/scenarios {
  CommandResult, check_all_or_nothing, check_concurrent, main_host, power_loss, read_file_bytes,
  run_command, write_file,
}
import ./end_to_end/helpers {
  Access, FewWrites, Use, Write, busy_board, commands, copy_by_bytes, copy_by_links, files_of,
  ignored_files, kill_at_each_operation, output_of, pause_at_each_operation, reads, refusal,
  with_board, with_long_name, with_unmarked_board,
}

// Calls `scene` on a machine that has the program, and no files.
pub fn with_machine(scene: fn()) { scenarios.run(main, autostart: false, scene) }

test "each refusal has its exit code" with scenarios {
  with_board(["ann 5"], () => {
    expect run_command("board rank an") == refusal(1, "an isn't on the board")
    expect run_command("board create") == refusal(2, "board isn't empty")
    expect run_command("bored page") == refusal(2, "there's no leaderboard in bored")
    expect run_command("bored submit ann 1") == refusal(2, "there's no leaderboard in bored")
    for wrong in [
      "submit ann 1.5",
      "submit ann",
      "submit a\u{7}b 1",
      "submit \u{feff}a 1",
      "page --from 0",
      "drop",
    ] {
      expect run_command("board {wrong}").exit_code == 2
    }

    var contents = read_file_bytes("board/log") else panic("there's no log")
    contents[20] ^= 1
    write_file("board/log", contents)
    expect run_command("board page")
      == refusal(4, "board/log is damaged: the list of runs fails its checksum")
  })
}

test "a file of scores that's given as the folder is a wrong folder" with scenarios {
  with_board([], () => {
    write_file("scores.txt", "ann 5\n")
    expect run_command("scores.txt import") == refusal(2, "scores.txt isn't a folder")
  })
}

test "every command exits with 2 for a path that can't be a board, and changes nothing"
    with scenarios {
  path = each("notes", "notes/board", "app", "app/log")
  command = each(commands + ["create"])
  with_board([], () => {
    for file in ["notes", "app/log/today"] { write_file(file, "something else") }
    before = main_host().edit_disk(disk => copy disk.files)
    expect run_command("{path} {command}").exit_code == 2
    expect main_host().edit_disk(disk => copy disk.files) == before
  })
}

test "a copy made of hard links is a board of its own" with scenarios {
  with_board(["ann 50"], () => {
    copy_by_links()
    expect output_of("submit bob 70") == "joined with 70\n"
    expect run_command("copy page") == CommandResult { stdout: "1\tann\t50\n" }
    expect run_command("copy compact") == CommandResult {}
    expect output_of("page") == "1\tbob\t70\n2\tann\t50\n"
    expect run_command("copy page") == CommandResult { stdout: "1\tann\t50\n" }
  })
}

type SidedWrites = List<(Bool, Write)> where it.size <= 8

test "a board and its linked copy each go on as a plain copy does, and leave the other's files alone" (
  before: u8,
  writes: SidedWrites,
) with scenarios {
  with_board(busy_board[..Int(before) % (busy_board.size + 1)], () => {
    for twin in ["plain-board", "plain-copy"] { copy_by_bytes(twin) }
    copy_by_links()
    for (is_on_copy, write) in writes {
      (folder, other) = if is_on_copy { ("copy", "board") } else { ("board", "copy") }
      untouched = files_of(other)
      expect write.run_on(folder) == write.run_on("plain-{folder}")
      expect files_of(other) == untouched
      for read in ["page", "bans", "stats", "verify"] {
        expect run_command("{folder} {read}") == run_command("plain-{folder} {read}")
      }
    }
  })
}

fn with_linked_copy(scene: fn()) {
  with_board(busy_board, () => {
    copy_by_links()
    scene()
  })
}

const linked_reads: List<Text> = ["board page", "board verify", "copy page", "copy verify"]

test "whatever fails, a change to a linked board is whole or not at all, and spares the copy"
    with scenarios {
  set_time_limit(120s)
  change = each(Use.improve, Use.keep, Use.merge)
  with_linked_copy(() => {
    untouched = files_of("copy")
    check_all_or_nothing(change.line(), change.input, reads, ignored_files: ignored_files)
    expect files_of("copy") == untouched
  })
}

test "a board and its linked copy can be changed at the same time" with scenarios {
  set_time_limit(120s)
  (first, second) = (each(Use.improve, Use.merge), each("copy submit f 3", "copy compact"))
  with_linked_copy(() => check_concurrent(first.line(), second, linked_reads, [], first.input))
}

// The reader may have opened a file that the board then gives up, and that the copy writes to.
test "a reader sees nothing of a linked copy, whenever the two part" with scenarios {
  with_linked_copy(() => {
    before = output_of("page")
    (page, _) = pause_at_each_operation(
      "board page",
      _ => (output_of("submit b 6"), run_command("copy submit f 3")),
    )

    expect page == CommandResult { stdout: before }
      or page == CommandResult { stdout: output_of("page") }
  })
}

fn expect_usage_refusal(command: Str) {
  before = files_of("board")
  outcome = run_command("board {command}")
  expect outcome == CommandResult { exit_code: 2, stderr: outcome.stderr }
  expect outcome.stderr.contains("usage: leaderboard FOLDER {command.cut(' ').0} ")
  expect files_of("board") == before
}

test "a name of -h or --help doesn't pass for a job that's done" with scenarios {
  with_board(["ann 50"], () => {
    for command in ["ban ann -h", "rename ann -h", "submit --help 50", "unban -h"] {
      expect_usage_refusal(command)
    }
  })
}

// NAME stands for where a player's name goes.
const naming_commands: List<Text> = [
  "submit NAME 50", "rank NAME", "rename NAME cy", "rename ann NAME", "ban NAME",
  "ban ann NAME bob", "unban NAME ann", "remove ann NAME",
]

const helpful_names: List<Text> = [
  "-h", "--help", "-hh", "-help", "-hx", "--help=1", "--h", "help", "-?", "--version",
  "--completions",
]

test "whatever a name looks like, a command does its job or else exits with 2" with scenarios {
  (template, name) = (each(naming_commands), each(helpful_names))
  (verb, some(operands)) = template.cut(' ') else panic("it has operands")
  with_board(["ann 5", "bob 6"], () => {
    if each(false, true) { _ = output_of("submit -- '{name}' 7") }
    for twin in ["dashed", "plain"] { copy_by_bytes(twin) }
    before = files_of("board")

    // After `--`, it's treated as any other name is.
    _ = run_command("plain rename -- '{name}' zed")
    plain = run_command("plain {template.replace("NAME", "zed")}")
    right = run_command("dashed {verb} -- {operands.replace("NAME", "'{name}'")}")
    expect (right.exit_code, right.stdout) == (plain.exit_code, plain.stdout.replace("zed", name))

    outcome = run_command("board {template.replace("NAME", "'{name}'")}")
    if name.starts_with("-") {
      expect outcome == CommandResult { exit_code: 2, stderr: outcome.stderr }
      expect files_of("board") == before
    } else {
      expect outcome == right and files_of("board") == files_of("dashed")
    }
  })
}

test "among names, a call for help gets the usage and 2, whatever else is there" with scenarios {
  with_board(["ann 5"], () => {
    for verb in ["submit", "rank", "rename", "ban", "unban", "remove"] {
      for words in ["H", "ann H", "H 5", "ann 5 6 H", "H -- ann", "'' H", "-x H", "ann --ahead H"] {
        for help in ["-h", "--help"] { expect_usage_refusal("{verb} {words.replace("H", help)}") }
      }
    }
  })
}

test "anywhere else, a call for help is answered, with 0" with scenarios {
  with_board([], () => {
    elsewhere = [
      "-h", "ban -h", "--help ban ann", "board -h ban ann", "board help", "board help ban",
    ]
    nameless = ["create", "import", "page", "bans", "stats", "compact", "verify"]
    for words in elsewhere.map(line => copy line) + nameless.map(verb => "board {verb} --help") {
      outcome = run_command(words)
      expect outcome == CommandResult { stdout: outcome.stdout }
      expect outcome.stdout.starts_with("usage: leaderboard FOLDER ")
    }
  })
}

fn access_to_files() -> List<(Text, Access)> {
  files_of("board").map((name, file) => (copy name, file.access))
}

fn set_access(name: Str, access: Access) {
  main_host().edit_disk((edit disk) => with Fs, Disk, FileInfo, FileControl = edit disk {
    file_details.chown("board/{name}", access.user, access.group)
    file_details.chmod("board/{name}", access.mode)
    expect Disk.sync(io.open("board/{name}").handle, true) is :done
  })
}

fn give_board(access: Access) {
  for (name, _) in access_to_files() { set_access(name, access) }
}

// Later commands are run by this user, who is in no other group.
fn log_in(user: Int, group: Int, umask: Int) {
  main_host().edit_disk((edit disk) => {
    (disk.user, disk.group, disk.default_umask) = (user, group, umask)
  })
}

test "root's compact neither locks a board's owner out nor exposes the board" with scenarios {
  (mode, umask) = each((0o644, 0o077), (0o600, 0o022))
  access = Access { mode, user: 500, group: 50 }
  with_board(["ann 5"], () => {
    give_board(access)
    log_in(0, 0, umask)
    _ = output_of("compact")
    expect access_to_files() == [("log", access), ("log-mark", access), ("run-000001", access)]
  })
}

// Between them, these need each kind of file to be added or replaced.
type Layout = plain | linked | unmarked | has_stray_run

fn with_layout(layout: Layout, access: Access, scene: fn()) {
  if layout is :unmarked {
    return with_unmarked_board(() => {
      give_board(access)
      scene()
    })
  }

  with_board(busy_board, () => {
    give_board(access)
    if layout is :linked { copy_by_links() }
    if layout is :has_stray_run {
      write_file("board/run-000002", "")
      set_access("run-000002", Access { mode: 0o666, user: 7, group: 7 })
    }

    scene()
  })
}

type Bits = Int where 0 <= it <= 0o77

test "whatever the umask, root or the owner leaves every file with the log's mode, owner and group" (
  layout: Layout,
  writes: FewWrites,
  shared_bits: Bits,
  umask: u8,
  is_root: Bool,
) with scenarios {
  access = Access { mode: 0o600 | shared_bits, user: 500, group: 50 }
  with_layout(layout, access, () => {
    if is_root { log_in(0, 0, Int(umask)) } else { log_in(500, 50, Int(umask)) }
    for write in [Write(:join)] + writes {
      expect write.run_on("board").exit_code is 0 | 1
      for (name, found) in access_to_files() { expect (name, found) == (name, access) }
    }
  })
}

test "wherever root is killed, no file is more open than the log, and its owner can go on"
    with scenarios {
  set_time_limit(120s)
  (layout, write) = each((Layout.linked, Use.join), (Layout.unmarked, Use.compact))
  access = Access { mode: 0o640, user: 500, group: 50 }
  with_layout(layout, access, () => {
    log_in(0, 0, 0)
    kill_at_each_operation(write.line())
    if each(false, true) { power_loss() }
    for _, file in files_of("board") {
      expect file.access == access or (file.contents.is_empty() and file.access.mode == 0o600)
    }

    log_in(500, 50, 0)
    _ = output_of("compact")
    expect access_to_files().map(((_, found)) => found) == [access, access, access]
  })
}

// A group that's not the log's gets no more than everyone else did.
table Outsider | log: Access                                  | left: Access {
  colleague    | Access { mode: 0o660, user: 500, group: 60 } | Access { mode: 0o660, user: 600, group: 60 }
  stranger     | Access { mode: 0o666, user: 500, group: 50 } | Access { mode: 0o666, user: 600, group: 60 }
  out_of_group | Access { mode: 0o640, user: 600, group: 50 } | Access { mode: 0o600, user: 600, group: 60 }
}

test "a user who may not give the log's owner or group goes ahead, and opens up nothing"
    with scenarios {
  outsider = each(Outsider.all)
  with_layout(each(Layout.all), outsider.log, () => {
    log_in(600, 60, each(0, 0o077))
    expect each(Use.join, Use.compact).run_on("board").exit_code == 0
    for (_, found) in access_to_files() { expect found == outsider.log or found == outsider.left }
    _ = output_of("compact")
    expect access_to_files().last()?.1 == outsider.left
    expect output_of("verify").starts_with("ok")
  })
}

test "a user who may not write the log can't replace it" with scenarios {
  with_layout(
    each(Layout.plain, Layout.linked),
    Access { mode: 0o444, user: 500, group: 50 },
    () => {
      log_in(500, 50, 0o022)
      before = output_of("stats")
      expect each(Use.join, Use.compact).run_on("board")
        == refusal(3, "board/log: access is denied")
      expect output_of("stats") == before
    },
  )
}

test "a name that's too long for a command line isn't imported" with scenarios {
  with_board([], () => {
    outcome = run_command("board import", input: "ann 5\n{"x".repeat(140_000)} 9\nbob 7\n")
    expect outcome == refusal(
      2,
      "line 2 isn't a player and a whole number. Only the lines before it were submitted",
    )
    expect output_of("page") == "1\tann\t5\n"
  })
}

table Entrance | command: Str | input: Str = "" {
  submit       | "submit NAME 9"
  rename       | "rename ann NAME"
  line         | "import"     | "NAME 9\n"
  padded_line  | "import"     | "\u{feff}   NAME   9 \r\n"
  padded_row   | "import"     | "  NAME \t\t 9\t\n"
}

test "however a name gets on the board, it's taken just if it has at most 1,000 bytes"
    with scenarios {
  entrance = each(Entrance.all)
  (letter, size) = (each("x", "é", "李", "😀"), each(999, 1000, 1001, 4000))
  name = letter.repeat(size / letter.size) + "y".repeat(size % letter.size)
  with_board(["ann 9"], () => {
    before = output_of("page")
    outcome = run_command(
      "board {entrance.command.replace("NAME", name)}",
      input: entrance.input.replace("NAME", name),
    )

    if size <= 1000 {
      expect outcome.exit_code == 0 and output_of("page").ends_with("\t{name}\t9\n")
    } else {
      expect outcome == CommandResult { exit_code: 2, stderr: outcome.stderr }
      expect output_of("page") == before
    }
  })
}

test "a longer name that's already on a board is listed, and can be dealt with" with scenarios {
  name = "x".repeat(each(1001, 20_000))
  with_long_name(name, () => {
    if each(false, true) { _ = output_of("compact") }
    expect output_of("page") == "1\t{name}\t1\n" and output_of("rank {name}") == output_of("page")
    expect output_of("verify") == "ok: 1 player\n"
    expect output_of("ban {name}") == "{name}\tbanned with 1\n"
    expect output_of("bans") == "{name}\t1\n"
    expect output_of("unban {name}") == "{name}\tunbanned with 1\n"
    if each(false, true) {
      expect output_of("remove {name}") + output_of("page") == "{name}\tremoved 1\n"
    } else {
      expect output_of("rename {name} ann") + output_of("page") == "renamed with 1\n1\tann\t1\n"
    }
  })
}

test "long names and a name of -h are handled as in the ticket" with scenarios {
  (longest, too_long) = ("é".repeat(500), "é".repeat(500) + "x")
  with_board([], () => {
    input = "ann 50\nbob 70\n  {longest} \t10\n{too_long}\t90\ncy 30\n"
    expect run_command("board import", input: input) == refusal(
      2,
      "line 4 isn't a player and a whole number. Only the lines before it were submitted",
    )
    for command in ["ban ann -h", "submit --help 50"] { expect_usage_refusal(command) }
    expect output_of("ban -- -h bob {too_long}")
      == "-h\tbanned with no score\nbob\tbanned with 70\n{too_long}\tbanned with no score\n"
    expect run_command("board rename -- ann -h") == refusal(5, "-h is banned")
    expect run_command("board rename ann {"y".repeat(1001)}")
      == refusal(2, "NEW: can't be longer than 1,000 bytes (see --help)")
    expect output_of("page") == "1\tann\t50\n2\t{longest}\t10\n"
  })
}

// Boards that earlier releases saved, and those that they may still read.
import codec
import server/scenarios { check_all_or_nothing, check_concurrent, remove_file, write_file }
import ../formats
import ../log
import ../main { with_machine }
import ./helpers {
  Use, expect_damage, files_of, ignored_files, log_bytes, numbered_players, output_of, reads,
  score_writes, with_board, with_unmarked_board,
}

// The first release saved these for a 1, b 2, c 3 and a 4, with a branch in each tree.
const first_release_log = """
  PAAAAAAAAADurwcubfVeW4Q2BA4TS2cJ9wGCegWifQICA6EENgS2Xkyq+8kBgrgu/26CAsf8+hjMGDMBgrgu/26CAsf8
  +hhNGDIBAyUAAAAAAAAAC70bknidynSBtpKiAlAdUDuDukIxQ5nvAQBBYcDpf4O6QjFDme8EA0FhwH0sBAAAAAAAAAB+
  h3eOWXe4yoG2kmA=
  """

const first_release_run = """
  GQAAAAAAAAChDicPsj4zGYJ64qvtQwABAqIDukIxQ5nvAwJBYwIBQWIUAAAAAAAAAAsZbf4FzfeTgnriq+1CAgOhA7pC
  MUOZ7wEAQWEiAAAAAAAAALk4KsCqaBBVgtEAe66iA7pCMUOZ7wMCQWMBAEFhogICx/z6ABgpGCkYJBkAAAAAAAAAJ3J7
  PVIMqeWCeuKr7UMAAQKiA7pCMUOZ7wEAQWECAUFiFAAAAAAAAABwGF7vNduDSIJ64qvtQgIDoQO6QjFDme8DAkFjIwAA
  AAAAAABcx5w0vqW+coLRAHuuogO6QjFDme8BAEFhAwJBY6ICAsf8+hh/GCkYqBgk
  """

test "a board that the first release saved is still read and merged" with scenarios {
  with_machine(() => {
    for (name, text) in [("log", first_release_log), ("run-000001", first_release_run)] {
      write_file("board/{name}", codec.from_base64(text) else panic("it's base64"))
    }

    expect output_of("page") == "1\ta\t4\n2\tc\t3\n3\tb\t2\n"
    expect output_of("submit b 5") == "improved from 2 to 5\n"
    expect output_of("stats") == "players\t3\nrun-000002\t3\nlog\t0\n"
    expect output_of("page") == "1\tb\t5\n2\ta\t4\n3\tc\t3\n"
  })
}

test "a board that has no mark is protected once it next saves a score" with scenarios {
  change = each(score_writes)
  with_unmarked_board(() => {
    expect output_of("page") == "1\ta\t6\n2\tb\t2\n"
    expect files_of("board").keys() == ["log"]
    older = log_bytes()
    expect change.run_on("board").exit_code == 0
    if each(false, true) {
      remove_file("board/log")
    } else {
      write_file("board/log", if change is :keep { older[..older.size / 2] } else { older })
    }

    expect_damage()
  })
}

test "whatever fails, a board that's getting its first mark stays sound" with scenarios {
  set_time_limit(120s)
  change = each(Use.join, Use.compact)
  with_unmarked_board(() => {
    check_all_or_nothing(change.line(), change.input, reads, ignored_files: ignored_files)
  })
}

test "a reader sees no damage while a board gets its first mark" with scenarios {
  change = each(Use.join, Use.merge)
  reader_is_paused = each(true, false)
  with_unmarked_board(() => if reader_is_paused {
    check_concurrent("board page", change.line(), reads, second_input: change.input)
  } else {
    check_concurrent(change.line(), "board page", reads, first_input: change.input)
  })
}

// The release before `ban` saved this for a 1, b 2, c 3 and a 4. It has its run's checksums.
const plain_log = """
  TQAAAAAAAAAfkQMwKudatYU2BA4TS2fdhwn3AYJ6BaJ9AgIDAaEENgS2Xkyq+8kBgrgu/26Dh6sCx/z6G9L6kxQY2Bg/
  AYK4Lv9ug4erAsf8+hseFnnlGE0YPgEDJQAAAAAAAAALvRuSBoqCOYG2kqICUB1QO4O6QjFDme8BAEFhwOl/g7pCMUOZ
  7wQDQWHAfSwEAAAAAAAAAH6Hd45dj3fpgbaSYA==
  """

// Returns whether the log was written with just the fields that the release before `ban` knows.
fn is_plain(file: [u8]) -> Bool {
  contents = log.parse(file, "log")
  formats.of_manifest(contents.manifest) is :plain and formats.of_batch(contents.changes) is :plain
}

test "a board is saved as the release before `ban` saved it, until it has a ban or a removal"
    with scenarios {
  with_board(["a 1", "b 2", "c 3", "a 4"], log_limit: 2, () => {
    _ = output_of("unban a") + output_of("remove nobody")
    expect log_bytes() == codec.from_base64(plain_log)
    _ = output_of("compact")
    expect is_plain(log_bytes())
    for command in [
      each("remove a", "ban a", "ban z"),
      "unban a z",
      "import",
      "submit d 5",
      "compact",
    ] {
      _ = output_of(command, numbered_players(3))
      expect not is_plain(log_bytes())
    }
  })
}

// The release before `rename` saved this for a 1, b 2, c 3, a ban of b and a removal of c.
const unrenamed_log = """
  fwAAAAAAAADnU9145ciFyoY2BA4TyURLZ92HCfcBgnoFon0CBAEDAaEGNgS2XlKKD6BMqvvJAYK4Lv9ug4erAsf8+hvv
  m3v4GCkYKQCCuC7/boOHqwLH/PobAZrS+Rh2GCQAgrgu/26Dh6sCx/z6G/4r9OMYUhgkAIK4Lv9ug4erAsf8+hsS5hTb
  ABgpAAQgAAAAAAAAAHAeKOMHWIachMlEUoq2kg+gAWChAlAdUDuDukIxQ5nvAwJBY8Dpf2AEAAAAAAAAAH6Hd46LrN9I
  gbaSYA==
  """

test "a board that has bans is saved as the release before `rename` saved it" with scenarios {
  with_board(["a 1", "b 2", "c 3"], () => {
    _ = output_of("ban b") + output_of("remove c")
    expect log_bytes() == codec.from_base64(unrenamed_log)
  })
}

test "once a rename has changed a board, its log always has what earlier releases refuse"
    with scenarios {
  with_board(["a 1", "b 2"], log_limit: each(0, 4), () => {
    for command in ["rename a z", "submit c 3", "import", "ban b", "rename z a", "compact"] {
      _ = output_of(command, numbered_players(5))
      contents = log.parse(log_bytes(), "log")
      expect formats.of_manifest(contents.manifest) is :full
        or formats.of_batch(contents.changes) is :full
    }
  })
}

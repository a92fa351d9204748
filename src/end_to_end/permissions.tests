// The mode, owner and group of the files that commands leave.
import file_details
import io
import server/scenarios { main_host, power_loss, write_file }
import ./helpers {
  Access, FewWrites, Use, Write, busy_board, copy_by_links, files_of, kill_at_each_operation,
  output_of, refusal, with_board, with_unmarked_board,
}

fn access_to_files() -> List<(Text, Access)> {
  files_of("board").map((name, file) => (copy name, file.access))
}

fn set_access(name: Str, access: Access) {
  main_host().edit_disk((edit disk) => with Fs, Disk, FileInfo, FileControl = edit disk {
    file_details.chown("board/{name}", access.user, access.group)
    file_details.chmod("board/{name}", access.mode)
    expect Disk.sync(io.open("board/{name}").handle, true) is :done
  })
}

fn give_board(access: Access) {
  for (name, _) in access_to_files() { set_access(name, access) }
}

// Later commands are run by this user, who is in no other group.
fn log_in(user: Int, group: Int, umask: Int) {
  main_host().edit_disk((edit disk) => {
    (disk.user, disk.group, disk.default_umask) = (user, group, umask)
  })
}

test "root's compact neither locks a board's owner out nor exposes the board" with scenarios {
  (mode, umask) = each((0o644, 0o077), (0o600, 0o022))
  access = Access { mode, user: 500, group: 50 }
  with_board(["ann 5"], () => {
    give_board(access)
    log_in(0, 0, umask)
    _ = output_of("compact")
    expect access_to_files() == [("log", access), ("log-mark", access), ("run-000001", access)]
  })
}

// Between them, these need each kind of file to be added or replaced.
type Layout = plain | linked | unmarked | has_stray_run

fn with_layout(layout: Layout, access: Access, scene: fn()) {
  if layout is :unmarked {
    return with_unmarked_board(() => {
      give_board(access)
      scene()
    })
  }

  with_board(busy_board, () => {
    give_board(access)
    if layout is :linked { copy_by_links() }
    if layout is :has_stray_run {
      write_file("board/run-000002", "")
      set_access("run-000002", Access { mode: 0o666, user: 7, group: 7 })
    }

    scene()
  })
}

type Bits = Int where 0 <= it <= 0o77

test "whatever the umask, root or the owner leaves every file with the log's mode, owner and group" (
  layout: Layout,
  writes: FewWrites,
  shared_bits: Bits,
  umask: u8,
  is_root: Bool,
) with scenarios {
  access = Access { mode: 0o600 | shared_bits, user: 500, group: 50 }
  with_layout(layout, access, () => {
    if is_root { log_in(0, 0, Int(umask)) } else { log_in(500, 50, Int(umask)) }
    for write in [Write(:join)] + writes {
      expect write.run_on("board").exit_code is 0 | 1
      for (name, found) in access_to_files() { expect (name, found) == (name, access) }
    }
  })
}

test "wherever root is killed, no file is more open than the log, and its owner can go on"
    with scenarios {
  set_time_limit(120s)
  (layout, write) = each((Layout.linked, Use.join), (Layout.unmarked, Use.compact))
  access = Access { mode: 0o640, user: 500, group: 50 }
  with_layout(layout, access, () => {
    log_in(0, 0, 0)
    kill_at_each_operation(write.line())
    if each(false, true) { power_loss() }
    for _, file in files_of("board") {
      expect file.access == access or (file.contents.is_empty() and file.access.mode == 0o600)
    }

    log_in(500, 50, 0)
    _ = output_of("compact")
    expect access_to_files().map(((_, found)) => found) == [access, access, access]
  })
}

// A group that's not the log's gets no more than everyone else did.
table Outsider | log: Access                                  | left: Access {
  colleague    | Access { mode: 0o660, user: 500, group: 60 } | Access { mode: 0o660, user: 600, group: 60 }
  stranger     | Access { mode: 0o666, user: 500, group: 50 } | Access { mode: 0o666, user: 600, group: 60 }
  out_of_group | Access { mode: 0o640, user: 600, group: 50 } | Access { mode: 0o600, user: 600, group: 60 }
}

test "a user who may not give the log's owner or group goes ahead, and opens up nothing"
    with scenarios {
  outsider = each(Outsider.all)
  with_layout(each(Layout.all), outsider.log, () => {
    log_in(600, 60, each(0, 0o077))
    expect each(Use.join, Use.compact).run_on("board").exit_code == 0
    for (_, found) in access_to_files() { expect found == outsider.log or found == outsider.left }
    _ = output_of("compact")
    expect access_to_files().last()?.1 == outsider.left
    expect output_of("verify").starts_with("ok")
  })
}

test "a user who may not write the log can't replace it" with scenarios {
  with_layout(
    each(Layout.plain, Layout.linked),
    Access { mode: 0o444, user: 500, group: 50 },
    () => {
      log_in(500, 50, 0o022)
      before = output_of("stats")
      expect each(Use.join, Use.compact).run_on("board")
        == refusal(3, "board/log: access is denied")
      expect output_of("stats") == before
    },
  )
}

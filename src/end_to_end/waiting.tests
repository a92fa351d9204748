// How long writers and an import wait for each other.
import tasks
import server/scenarios { HostProcess, set_disk_fault, start_command }
import ./helpers { FewWrites, busy_board, numbered_players, output_of, with_board }

// Calls `scene` during an import that has more to do than any test waits for.
fn with_busy_import(batch: Int, sync_time: Duration, scene: fn(HostProcess)) {
  with_board(busy_board, log_limit: 40, () => {
    set_disk_fault(:slow(sync_time))
    input = numbered_players(1000 * batch)
    running = start_command("board import --batch {batch}", piped_input: input.bytes)
    scene(running)
    expect running.exit_code() is none
    running.signal(:kill)
  })
}

test "a busy import doesn't keep a ban waiting" with scenarios {
  with_busy_import(
    10,
    5ms,
    _ => for name in ["mal", "zed", "eve"] {
      scenarios.wait(100ms)
      ban = start_command("board ban {name}")
      expect ban.wait_for_exit(1s) == 0
    },
  )
}

type SmallBatch = Int where 1 <= it <= 12

// A batch or another change makes five syncs, or a couple more if it flushes.
test "beside an import, any writers get the lock within a second or three batches" (
  writes: FewWrites,
  batch: SmallBatch,
  arrival: u8,
  is_disk_slow: Bool,
) with scenarios {
  set_time_limit(120s)
  sync_time = if is_disk_slow { 400ms } else { 5ms }
  with_busy_import(batch, sync_time, _ => {
    scenarios.wait(sync_time * Int(arrival) / 16)
    deadline = Clock.monotonic() + max(1s, sync_time * 5 * 3) + sync_time * 7 * writes.size
    writers = writes.map(write => { start_command(write.line(), piped_input: write.input.bytes) })

    // A second rename is refused.
    for writer in writers {
      expect writer.wait_for_exit(deadline - Clock.monotonic()) is 0 | 1
    }
  })
}

// A reader has to find the log between appends, so this takes a while.
fn player_count() -> Int {
  output_of("stats").lines()[0].trim_prefix("players\t").to_int() else panic("it's a number")
}

test "an import goes on while other writers keep coming" with scenarios {
  with_busy_import(1, 5ms, _ => {
    _ = tasks.map(
      [1, 2, 3],
      server => for score in 7..17 { _ = output_of("submit a {score}{server}") },
    )
    expect player_count() >= 5 + 5
  })
}

test "a writer that's suspended or killed while it waits doesn't halt an import" with scenarios {
  with_busy_import(1, 50ms, _ => {
    scenarios.wait(100ms)
    ban = start_command("board ban mal")
    scenarios.wait(20ms)
    is_killed = each(false, true)
    ban.signal(if is_killed { :kill } else { :stop })
    scenarios.wait(10s)
    expect player_count() >= 5 + if is_killed { 35 } else { 13 }
    if not is_killed {
      ban.signal(:cont)
      expect ban.wait_for_exit(1s + 50ms * 7) == 0
    }
  })
}

test "an import that has the board to itself waits for nothing but the disk" with scenarios {
  with_board([], log_limit: 2048, () => {
    set_disk_fault(:slow(5ms))
    start = Clock.monotonic()
    _ = output_of("submit a 1")
    halfway = Clock.monotonic()
    _ = output_of("import --batch 1", numbered_players(60))
    expect Clock.monotonic() - halfway <= (halfway - start) * 61
  })
}

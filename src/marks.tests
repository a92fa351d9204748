import system { FakeDisk }

with Fs, Disk, FileInfo, FileControl = FakeDisk.new()

const path: Path = "board/log-mark"

fn board_folder() -> io.Folder { io.Folder.open_to_edit("board") }

// Later marks have smaller checksums, and a flush starts the count of batches again.
fn nth_mark(n: Size) -> Mark {
  Mark { generation: n / 3, batch_count: n % 3, checksum: u64(99 - n) }
}

fn write_up_to(last: Size) {
  io.make_folders("board")
  for n in 0..=last { write(board_folder(), nth_mark(n)) }
}

test "the latest mark reads back" {
  expect read(io.Folder.open_or_create("board")) is none
  last = each(0..8)
  write_up_to(last)
  expect read(board_folder()) == nth_mark(last)
}

test "power cuts that garble one write after another leave the latest mark that was finished" {
  Fs.garbles_torn_writes = true
  last = each(0..3)
  write_up_to(last)
  var finished = nth_mark(last)
  for n in last + 1..=last + 2 {
    Disk.power_loss_after = 1
    expect write(board_folder(), nth_mark(n)) fails io.Error { .. }
    Disk.restart(each(0..8))
    found = read(board_folder()) else panic("there's no mark")
    expect found == finished or found == nth_mark(n)
    finished = found
  }
}

test "a mark isn't trusted to be on the disk just because it reads back" {
  write_up_to(each(0..3))
  Fs.failing_syncs = 1
  expect write(board_folder(), nth_mark(5)) fails io.Error { .. }
  write(board_folder(), nth_mark(5))
  Disk.restart(0)
  expect read(board_folder()) == nth_mark(5)
}

// Does what a writer does if it's killed before its sync.
fn write_unsynced(mark: Mark, index: Int) {
  io.open_to_write(path, create: false).write_at(index * sector_size, sector(mark, index))
}

test "a power cut that garbles both slots isn't damage" {
  Fs.garbles_torn_writes = true
  write_up_to(1)
  write_unsynced(nth_mark(2), 2)
  write_unsynced(nth_mark(3), 0)
  Disk.restart(each(0..40))
  expect read(board_folder()) is some(found) and found <= nth_mark(3)
}

test "damage that no crash could do is reported" {
  write_up_to(2)
  intact = io.read(path)
  var zeroed = copy intact[..sector_size]
  zeroed.grow_to(file_size, 0)
  io.save(path, each(zeroed, copy intact[..file_size - 1], [], intact + intact))
  expect read(board_folder()) fails Damaged { .. }
}

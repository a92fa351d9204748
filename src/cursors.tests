import io
import io
import system { FakeDisk }
import ./frames { Damaged }
import ./runs { BlockSize }
import ./samples { listing }

with Fs, Disk, FileInfo, FileControl = FakeDisk.new()

fn here() -> io.Folder { io.Folder.open_to_edit(".") }

// These are sorted both by place and by player, and every third is a cancellation.
fn sample(size: Size) -> List<Record> {
  List.filled_by(size, i => Record {
    kind: if i % 3 == 0 { :cancellation } else { :addition },
    entry: Entry { player: "p{i.zero_pad(3)}", score: -(i / 2), turn: i },
  })
}

fn stored(records: [Record], block_size: BlockSize) -> Run {
  summary = runs.write(here(), 1, block_size, (_, add) => for record in records { add(record) })
  expect summary.record_count == 3 * records.size  // They're listed, held and banned.
  Run.open(here(), summary)
}

fn rest(edit cursor: Cursor) -> List<Record> {
  var records = List<Record>()
  while cursor.next() is some(record) { records.push(record) }
  records
}

test "a run reads back, however full its blocks are" {
  records = sample(each(0..30))
  run = stored(records, each(2, 3))
  var cursor = Cursor.new(run, each(Tree.all))
  expect rest(edit cursor) == records
  expect cursor.next() is none
}

test "a search finds the count and the neighbors, from wherever the last one ended" (
  size: u8,
  stops: List<(u8, Bool)>,
  is_stored: Bool,
) {
  records = sample(size % 40)
  run = if is_stored { stored(records, 3) } else { listing(records.reversed()) }
  var cursor = Cursor.new(run, :by_place)
  for (stop, reads_on) in stops {
    at = Int(stop) % (records.size + 1)
    cursor.seek(entry => entry.turn < at)
    expect cursor.count_before() == records[..at].sum(record => record.kind.sign)
    expect cursor.last_passed() == records.get(at - 1)?.entry
    if reads_on { expect rest(edit cursor) == records[at..] }
  }
}

test "an entry is found in a gap if there is one, from wherever the cursor is" {
  records = sample(13)
  run = stored(records, 2)
  (above, below) = (each(-1..13), each(0..14))
  gap = Gap { above: records.get(above)?.entry, below: records.get(below)?.entry }
  for at in 0..=13 {
    var cursor = Cursor.new(run, :by_place)
    cursor.seek(entry => entry.turn < at)
    match cursor.find_in(gap) {
      some(entry) => expect above < entry.turn < below and entry == records[entry.turn].entry
      none => expect below <= above + 1
    }
  }
}

test "a changed or missing byte is reported" {
  summary = runs.write(here(), 1, 2, (_, add) => for record in sample(3) { add(record) })
  var contents = io.read("run-000001")
  at = each(0..contents.size)
  if each(false, true) { contents[at] ^= 1 } else { contents.truncate(at) }
  io.save("run-000001", contents)
  expect read_every_tree(Run.open(here(), summary)) fails Damaged { .. }
}

// The twin has the same name, and its blocks are in the same places.
test "a run is read only if all of it is what was written, and none is from a twin" (
  size: u8,
  changed: u8,
  splice: (u16, u16)?,
) {
  var records = sample(Int(size) % 9 + 1)
  summary = runs.write(here(), 1, 2, (_, add) => for record in records { add(record) })
  original = io.read("run-000001")
  records[Int(changed) % records.size].entry.player = "twin"
  _ = stored(records, 2)
  twin = io.read("run-000001")
  expect twin.size == original.size

  (start, length) = splice else (0, u16.max_value())
  from = Int(start) % twin.size
  to = min(from + Int(length), twin.size)
  mixed = concat([original[..from], twin[from..to], original[to..]])
  io.save("run-000001", mixed)
  run = Run.open(here(), summary)
  if mixed == original { return read_every_tree(run) }
  expect read_every_tree(run) fails Damaged { .. }
}

fn read_every_tree(run: Run) {
  for tree in Tree.all {
    var cursor = Cursor.new(run, tree)
    _ = rest(edit cursor)
  }
}

import ./entries { Entry }

const manifest = Manifest { settings: Settings { log_limit: 9, block_size: 2 }, generation: 4 }
const first = Entry { player: "ann", score: 5, turn: 0 }
const joins = entries.replacement(none, first)
const improves = entries.replacement(first, Entry { player: "ann", score: 8, turn: 1 })

fn log_of(batches: [List<Record>], head: Manifest = manifest) -> List<u8> {
  var file = start(head)
  for batch in batches { file += parse(file, "log").frame_for(batch) }
  file
}

test "a log reads back" (batches: List<List<Record>>, head: Manifest) {
  file = log_of(batches, head)
  expect parse(file, "log")
    == Contents { manifest: head, records: batches.flat_map(batch => copy batch), end: file.size }
}

test "a torn improvement leaves the old entry live" {
  before = log_of([joins])
  after = log_of([joins, improves])
  var torn = copy after[..each(before.size..after.size)]
  if each(false, true) { torn.grow_to(after.size, 0xff) }
  expect parse(torn, "log") == parse(before, "log")
}

test "damage before the last frame isn't taken for a torn end" {
  var file = log_of([joins, improves])
  file[each(0..log_of([joins]).size)] ^= 0x10
  expect parse(file, "log") fails Damaged { .. }
}

test "frames of an earlier log aren't replayed" {
  earlier = log_of([joins, improves], Manifest { ..manifest, generation: 3 })
  head = start(manifest)
  expect parse(head + earlier[head.size..], "log").records.is_empty()
}

test "turns go on from the log's records, or else from the runs'" {
  expect parse(log_of([joins, improves]), "log").next_turn() == 2
  expect parse(start(Manifest { ..manifest, next_turn: 7 }), "log").next_turn() == 7
}

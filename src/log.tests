import ./entries { Entry }

const manifest = Manifest { settings: Settings { log_limit: 9, block_size: 2 }, generation: 4 }
const first = Entry { player: "ann", score: 5, turn: 0 }
const joins = Changes { listed: entries.replacement(none, first) }

const improves = Changes {
  listed: entries.replacement(first, Entry { ..first, score: 8, turn: 1 }),
}

fn log_of(batches: [Changes], head: Manifest = manifest) -> List<u8> {
  var file = start(head)
  for batch in batches {
    file += head.batch_frame(batch, file.size)
    file += head.receipt_frame(file.size)
  }

  file
}

fn marks_of(batches: [Changes], head: Manifest = manifest) -> List<Mark> {
  var mark = Mark.at_start(head.generation, start(head)), all: List<Mark> = [mark]
  for at, batch in batches {
    if batch.is_empty() { continue }
    mark = mark.after_batch(head.batch_frame(batch, log_of(batches[..at], head).size))
    all.push(mark)
  }

  all
}

test "a log reads back" (batches: List<Changes>, head: Manifest) {
  changes = Changes {
    listed: batches.flat_map(batch => copy batch.listed),
    held: batches.flat_map(batch => copy batch.held),
    banned: batches.flat_map(batch => copy batch.banned),
    features: Features {
      is_moderated: batches.any(batch => batch.features.is_moderated),
      has_renames: batches.any(batch => batch.features.has_renames),
    },
  }

  expect parse(log_of(batches, head), "log")
    == Contents { manifest: head, changes, was_interrupted: false, marks: marks_of(batches, head) }
}

test "a torn improvement leaves the old entry live" {
  before = log_of([joins])
  after = before + manifest.batch_frame(improves, before.size)
  var torn = copy after[..each(before.size + 1..after.size)]
  if each(false, true) { torn.grow_to(after.size, 0xff) }
  expect parse(torn, "log")
    == Contents { manifest, changes: joins, was_interrupted: true, marks: marks_of([joins]) }
}

test "a whole improvement counts, even if its receipt is torn or missing" {
  file = log_of([joins, improves])
  lost = each(1..=manifest.receipt_frame(0).size)
  expect parse(file[..file.size - lost], "log") == Contents {
    manifest,
    changes: Changes { listed: joins.listed + improves.listed },
    was_interrupted: true,
    marks: marks_of([joins, improves]),
  }
}

test "damage to a saved score, even the latest, isn't taken for a torn end" {
  var file = log_of([joins, improves])
  file[each(0..file.size - manifest.receipt_frame(0).size)] ^= 0x10
  expect parse(file, "log") fails Damaged { .. }
}

test "damage to a long batch is found, however far off its receipt is" {
  var file = log_of([Changes { listed: List.filled(5000, joins.listed[0]) }])
  batch = start(manifest).size
  file[each(batch, batch + 100, file.size - 100)] ^= 1
  expect parse(file, "log") fails Damaged(damage)
    and damage.problem == "the records at {batch} fail their checksum"
}

test "a log has reached its own marks and an earlier log's, and no others" {
  contents = parse(log_of([joins]), "log")
  for mark in marks_of([joins])
      + marks_of([joins, improves], Manifest { ..manifest, generation: 3 }) {
    expect contents.has_reached(mark)
  }

  expect not contents.has_reached(
    each(
      marks_of([joins, improves])[2],
      marks_of([Changes { listed: entries.replacement(none, Entry { ..first, score: 6 }) }])[1],
      marks_of([], Manifest { ..manifest, next_turn: 1 })[0],
      marks_of([], Manifest { ..manifest, generation: 5 })[0],
    )
  )
}

test "frames of an earlier log aren't replayed" {
  earlier = log_of([joins, improves], Manifest { ..manifest, generation: 3 })
  head = start(manifest)
  expect parse(head + earlier[head.size..], "log").changes.is_empty()
}

test "turns go on from the log's records, or else from the runs'" {
  expect parse(log_of([joins, improves]), "log").next_turn() == 2
  expect parse(start(Manifest { ..manifest, next_turn: 7 }), "log").next_turn() == 7
}

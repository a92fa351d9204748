import bytes

fn added(player: Str, score: Int, turn: Int) -> Record {
  Record { kind: :addition, entry: Entry { player, score, turn } }
}

test "a running count falls at a cancellation, and may go below zero" {
  gone = Record { ..added("bob", 7, 1), kind: :cancellation }
  records: List<Record> = [added("cy", 5, 3), gone, added("bob", 6, 9), added("ann", 5, 2)]
  leaf = Leaf.sorted(records, :by_place)
  expect leaf.entries.map(entry => entry.turn) == [1, 9, 2, 3]
  expect leaf.counts == [0, -1, 0, 1, 2]
  expect Leaf.sorted(records, :by_player).entries.map(entry => entry.turn) == [2, 1, 9, 3]
}

test "a leaf reads back with the same records" (records: List<Record>, count_before: i32) {
  leaf = bytes.try_decode<Leaf>(bytes.encode(Leaf.of(records, count_before))) else panic("no leaf")
  expect List.filled_by(leaf.entries.size, at => leaf.record(at)) == records
  expect leaf.counts[0] == count_before
}

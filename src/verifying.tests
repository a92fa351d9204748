import ./blocks { Leaf }
import ./runs { Leaves }
import ./samples { Event, Play, history, listing }

fn added(player: Str, score: Int, turn: Int) -> Record {
  Record { kind: :addition, entry: Entry { player, score, turn } }
}

fn problem_in(take run: Run) -> Text {
  _ = verify([run], "board") catch Damaged(damage) { return damage.problem }
  "nothing"
}

fn run_of(by_place: Leaf, by_player: Leaf) -> Run {
  empty = Frozen.of(Leaf.of([]))
  :in_memory(Leaves {
    by_place: Frozen.of(by_place),
    by_player: Frozen.of(by_player),
    held: empty,
    banned: empty,
  })
}

test "any real history passes" (plays: List<Play>, events: List<Event>) {
  (runs, board) = history(plays, events)
  expect verify(runs, "board") == board.size
}

test "each kind of inconsistency is found" {
  (ann, bob) = (added("ann", 5, 0), added("bob", 4, 1))
  good = Leaf.of([ann, bob])
  expect problem_in(run_of(good, good)) == "nothing"
  expect problem_in(listing([ann, added("ann", 6, 1)])) == "ann is listed twice"
  expect problem_in(listing([Record { ..ann, kind: :cancellation }]))
    == "ann has a cancellation with no addition"
  expect problem_in(listing([ann, ann])) == "ann is out of order"
  expect problem_in(listing([ann, added("bob", 5, 0)])).ends_with("is out of order")
  expect problem_in(run_of(Leaf.of([ann, bob], each(1, -1)), good)) == "ann has the wrong rank"
  expect problem_in(run_of(good, Leaf.of([ann, added("bob", 3, 1)])))
    == "its places and its players don't match"
}

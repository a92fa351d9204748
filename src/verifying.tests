import ./blocks { Leaf }
import ./entries { Changes }
import ./runs { Leaves }
import ./samples { Event, Play, history, listing }

fn added(player: Str, score: Int, turn: Int) -> Record {
  Record { kind: :addition, entry: Entry { player, score, turn } }
}

fn problem_in(take run: Run) -> Text {
  _ = verify([run], "board") catch Damaged(damage) { return damage.problem }
  "nothing"
}

fn run_of(by_place: Leaf, by_player: Leaf) -> Run {
  empty = Frozen.of(Leaf.of([]))
  :in_memory(Leaves {
    by_place: Frozen.of(by_place),
    by_player: Frozen.of(by_player),
    held: empty,
    banned: empty,
  })
}

test "any real history passes" (plays: List<Play>, events: List<Event>) {
  (runs, board) = history(plays, events)
  expect verify(runs, "board") == board.size
}

test "each kind of inconsistency is found" {
  (ann, bob) = (added("ann", 5, 0), added("bob", 4, 1))
  good = Leaf.of([ann, bob])
  expect problem_in(run_of(good, good)) == "nothing"
  expect problem_in(listing([ann, added("ann", 6, 1)])) == "ann is listed twice"
  expect problem_in(listing([Record { ..ann, kind: :cancellation }]))
    == "ann has a cancellation with no addition"
  expect problem_in(listing([ann, ann])) == "ann is out of order"
  expect problem_in(listing([ann, added("bob", 5, 0)])).ends_with("is out of order")
  expect problem_in(run_of(Leaf.of([ann, bob], each(1, -1)), good)) == "ann has the wrong rank"
  expect problem_in(run_of(good, Leaf.of([ann, added("bob", 3, 1)])))
    == "its places and its players don't match"
}

test "each kind of inconsistency in the bans is found" {
  (ann, ban) = (added("ann", 5, 3), Record { kind: :addition, entry: statuses.ban_of("ann") })
  for (changes, problem) in [
    (Changes { held: [ann], banned: [ban] }, "nothing"),
    (Changes { banned: [ban] }, "nothing"),
    (Changes { listed: [ann], banned: [ban] }, "ann is both banned and listed"),
    (Changes { held: [ann] }, "ann has a held score but no ban"),
    (
      Changes { held: [ann, added("ann", 6, 4)], banned: [ban] },
      "ann has a held score that can't be looked up",
    ),
    (Changes { banned: [ann] }, "ann has a ban that can't be looked up"),
    (Changes { banned: [ban, ban] }, "ann is out of order"),
    (
      Changes { banned: [Record { ..ban, kind: :cancellation }] },
      "ann has a cancellation with no addition",
    ),
  ] {
    expect problem_in(Run.of(changes)) == problem
  }
}

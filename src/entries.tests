const ann = Entry { player: "ann", score: 50, turn: 1 }

test "a higher score is ahead, and then an earlier one" {
  expect Entry { player: "zed", score: 51, turn: 2 }.is_ahead_of(ann)
  expect ann.is_ahead_of(Entry { player: "abe", score: 50, turn: 2 })
  expect ann.is_ahead_of(Entry { player: "abe", score: Int.min_value(), turn: 0 })
}

test "only a better score replaces the old one" {
  attempt = Entry { player: "ann", score: each(49, 50, 51), turn: 2 }
  expect best_after(ann, attempt) == if attempt.score == 51 { attempt } else { ann }
  expect best_after(none, attempt) == attempt
}

test "an improvement is a cancellation and an addition" {
  better = Entry { player: "ann", score: 60, turn: 2 }
  expect replacement(none, ann) == [Record { kind: :addition, entry: ann }]
  expect replacement(ann, ann).is_empty()
  expect replacement(ann, better)
    == [Record { kind: :cancellation, entry: ann }, Record { kind: :addition, entry: better }]
}

test "taking an entry off is just a cancellation" {
  expect replacement(ann, none) == [Record { kind: :cancellation, entry: ann }]
  expect replacement(none, none).is_empty()
}

test "a name fits in a column" {
  expect is_player(each("ann", "Ann Lee", "-x-", "42", "李雷"))
  expect not is_player(each("", " ann", "ann ", "a\tb", "a\nb", "a\rb", "a\u{1b}[2J"))
}

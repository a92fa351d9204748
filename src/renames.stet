// The rules for moving a score from one name to another.
import ./entries { Changes, Entry }
import ./formats { Features }
import ./standings { balance }
import ./statuses { Status }

// What came of a rename. The number is the score that was moved, and all the others are refusals.
pub type Outcome = renamed(Int) | old_not_listed | old_banned | new_taken | new_banned

// Returns the records that carry out the rename, which must be saved together. The entry keeps its
// turn, and so its place among equal scores.
pub fn decide(from: Status, to: Status) -> (Changes, Outcome) {
  claim is_due(result.1, from, to)
  claim if result.1 is :renamed(_) and from.entry is some(entry) {
    result.0 == Changes { listed: result.0.listed, features: Features { has_renames: true } }
      and every other: Entry {
        balance(result.0.listed, other)
          == Int(other == Entry { ..entry, player: to.player }) - Int(other == entry)
      }
  } else {
    result.0 == Changes {}
  }

  if from.is_banned { return (Changes {}, :old_banned) }
  entry = from.entry else return (Changes {}, :old_not_listed)
  if to.is_banned { return (Changes {}, :new_banned) }
  if to.entry is not none { return (Changes {}, :new_taken) }

  listed = entries.replacement(entry, Entry { ..entry, player: to.player })
  (Changes { listed, features: Features { has_renames: true } }, :renamed(entry.score))
}

// Whether this is the first outcome that applies.
pub spec fn is_due(outcome: Outcome, from: Status, to: Status) -> Bool {
  moved = from.entry_in(:by_place)
  match outcome {
    :renamed(score) => moved?.score == score and to == Status { player: to.player }
    :old_not_listed => moved is none and not from.is_banned
    :old_banned => from.is_banned
    :new_taken => moved is not none and to.entry_in(:by_place) is not none
    :new_banned => moved is not none and to.is_banned
  }
}

// A rename is no way around a ban, leaves as many players as it found, and lists nobody twice.
pub proof fn a_rename_does_no_harm(from: Status, to: Status) {
  claim if from.is_banned or to.is_banned or to.entry is not none { decide(from, to).0.is_empty() }
  claim entries.signed_count(decide(from, to).0.listed) == 0

  // Everyone who has another turn is left with the same rank.
  claim every rival: Entry {
    if from.entry?.turn != rival.turn {
      entries.signed_count_ahead(decide(from, to).0.listed, rival) == 0
    }
  }
}

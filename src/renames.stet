// The rules for moving a score from one name to another.
import ./entries { Changes, Entry }
import ./statuses { Status }

// What came of a rename. The number is the score that was moved, and all the others are refusals.
pub type Outcome = renamed(Int) | old_not_listed | old_banned | new_taken | new_banned

// Returns the records that carry out the rename, which must be saved together. The entry keeps its
// turn, and so its place among equal scores.
pub fn decide(from: Status, to: Status) -> (Changes, Outcome) {
  if from.is_banned { return (Changes {}, :old_banned) }
  entry = from.entry else return (Changes {}, :old_not_listed)
  if to.is_banned { return (Changes {}, :new_banned) }
  if to.entry is not none { return (Changes {}, :new_taken) }

  listed = entries.replacement(entry, Entry { ..entry, player: to.player })
  (Changes { listed, has_renames: true }, :renamed(entry.score))
}

// Answers questions about a board's bans, without reading them all.
import ./lookups { Lookup }
import ./merging
import ./ranking { Ranking }
import ./runs { Run }
import ./statuses { Status }

pub type Bans { banned: Lookup, held: Lookup }

pub fn Bans.new(runs: [Run]) -> Bans {
  Bans { banned: Lookup.new(runs, :banned), held: Lookup.new(runs, :held) }
}

pub fn Bans.has(edit self, player: Str) -> Bool { @banned.entry_of(player) is not none }

// `ranking` has to be of the same runs.
pub fn Bans.status_of(edit self, player: Str, edit ranking: Ranking) -> Status {
  claim if succeeds { result.player == player }
  claim if succeeds and result.entry is some(entry) { entry.player == player }

  is_banned = @has(player)
  entry = if is_banned { @held.entry_of(player) } else { ranking.entry_of(player) }
  Status { player, entry, is_banned }
}

// Gives each banned player, in the byte order of their names.
pub fn each_banned<E>(runs: [Run], visit: fn(Status) fails E) {
  var held = Lookup.new(runs, :held)
  merging.each_survivor(runs, :banned, (take record) => {
    if record.kind is :cancellation { panic("every cancellation has its addition") }
    player = record.entry.player
    visit(Status { player, entry: held.entry_of(player), is_banned: true })
  })
}

// Answers questions about a board's bans, without reading them all.
import ./entries { Entry }
import ./lookups { Lookup }
import ./merging
import ./runs { Run }
import ./statuses { Status }

pub type Bans { banned: Lookup, held: Lookup }
  claim @banned.tree == :banned and @held.tree == :held

pub spec fn Bans.are_of(self, runs: [Run]) -> Bool {
  identical(@banned.runs, runs) and identical(@held.runs, runs)
}

pub fn Bans.new(runs: [Run]) -> Bans {
  claim if succeeds { result.are_of(runs) }

  Bans { banned: Lookup.new(runs, :banned), held: Lookup.new(runs, :held) }
}

pub fn Bans.has(edit self, player: Str) -> Bool {
  claim if succeeds {
    last Lookup.entry_of(lookup, name) returned ban
      and lookup.tree == :banned
      and name == player
      and result == (ban is not none)
  }

  @banned.entry_of(player) is not none
}

// Returns the entry that the player's ban holds aside.
pub fn Bans.held_for(edit self, player: Str) -> Entry? { @held.entry_of(player) }

// Gives each banned player, in the byte order of their names.
pub fn each_banned<E>(runs: [Run], visit: fn(Status) fails E) {
  var held = Lookup.new(runs, :held)
  merging.each_survivor(runs, :banned, (take record) => {
    if record.kind is :cancellation { panic("every cancellation has its addition") }
    player = record.entry.player
    visit(Status { player, entry: held.entry_of(player), is_banned: true })
  })
}

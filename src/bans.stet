// Answers questions about a board's bans, without reading them all.
import ./lookups { Lookup }
import ./merging
import ./ranking { Ranking }
import ./runs { Run }
import ./statuses { Status }

pub type Bans { banned: Lookup, held: Lookup }
  claim @banned.order == :banned and @held.order == :held

pub fn Bans.new(runs: [Run]) -> Bans {
  claim if succeeds {
    identical(result.banned.runs, runs) and identical(result.held.runs, runs)
  }

  Bans { banned: Lookup.new(runs, :banned), held: Lookup.new(runs, :held) }
}

pub fn Bans.has(edit self, player: Str) -> Bool {
  claim if succeeds {
    last Lookup.entry_of(lookup, name) returned ban
      and lookup.order == :banned
      and name == player
      and result == (ban is not none)
  }

  @banned.entry_of(player) is not none
}

// `ranking` has to be of the same runs.
pub fn Bans.status_of(edit self, player: Str, edit ranking: Ranking) -> Status {
  claim if succeeds { result.player == player }
  claim if succeeds and result.entry is some(entry) { entry.player == player }
  claim if succeeds {
    last Bans.has(_, name) returned answer and name == player and result.is_banned == answer
  }

  claim if succeeds and result.is_banned {
    last Lookup.entry_of(lookup, name) returned found
      and lookup.order == :held
      and name == player
      and result.entry == found
  }

  claim if succeeds and not result.is_banned {
    last Ranking.entry_of(_, name) returned found and name == player and result.entry == found
  }

  is_banned = @has(player)
  entry = if is_banned { @held.entry_of(player) } else { ranking.entry_of(player) }
  Status { player, entry, is_banned }
}

// Gives each banned player, in the byte order of their names.
pub fn each_banned<E>(runs: [Run], visit: fn(Status) fails E) {
  var held = Lookup.new(runs, :held)
  merging.each_survivor(runs, :banned, (take record) => {
    if record.kind is :cancellation { panic("every cancellation has its addition") }
    player = record.entry.player
    visit(Status { player, entry: held.entry_of(player), is_banned: true })
  })
}

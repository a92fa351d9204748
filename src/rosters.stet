// Looks players up among both the listed and the banned, as they were at one moment.
import ./bans { Bans }
import ./entries { Entry }
import ./lookups { Lookup }
import ./ranking { Ranking }
import ./runs { Run }
import ./statuses { Status }

pub type Roster { ranking: Ranking, bans: Bans }
  claim @bans.are_of(@ranking.runs)

pub fn Roster.new(runs: [Run]) -> Roster {
  claim if succeeds { identical(result.ranking.runs, runs) }

  Roster { ranking: Ranking.new(runs), bans: Bans.new(runs) }
}

pub fn Roster.is_banned(edit self, player: Str) -> Bool { @bans.has(player) }

// Returns the player's listed entry.
pub fn Roster.entry_of(edit self, player: Str) -> Entry? { @ranking.entry_of(player) }

pub fn Roster.rank_of(edit self, entry: Entry) -> Int { @ranking.rank_of(entry) }

pub fn Roster.status_of(edit self, player: Str) -> Status {
  claim if succeeds { result.player == player }
  claim if succeeds and result.entry is some(entry) { entry.player == player }
  claim if succeeds {
    last Bans.has(_, name) returned answer and name == player and result.is_banned == answer
  }

  claim if succeeds and result.is_banned {
    last Lookup.entry_of(lookup, name) returned found
      and lookup.tree == :held
      and name == player
      and result.entry == found
  }

  claim if succeeds and not result.is_banned {
    last Ranking.entry_of(_, name) returned found and name == player and result.entry == found
  }

  is_banned = @bans.has(player)
  entry = if is_banned { @bans.held_for(player) } else { @ranking.entry_of(player) }
  Status { player, entry, is_banned }
}

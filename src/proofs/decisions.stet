// Why sorting a batch's positions by name gives each player one group, with their attempts in
// order.
part of decisions

// Whether these are positions in the batch, sorted by their players and then by themselves.
spec fn are_by_player(positions: [Int], submissions: [Submission]) -> Bool {
  (every at in positions { 0 <= at < submissions.size }) and every j in 0..positions.size {
    every i in 0..j {
      (a, b) = (submissions[positions[i]].player, submissions[positions[j]].player)
      a < b or (a == b and positions[i] < positions[j])
    }
  }
}

// Whether these are all the positions that have this player's submissions, in order.
spec fn are_attempts_of(player: Str, attempts: [Int], submissions: [Submission]) -> Bool {
  is_group(attempts, submissions)
    and submissions[attempts[0]].player == player
    and every at, submission in submissions { submission.player != player or attempts.has(at) }
}

spec fn is_group(group: [Int], submissions: [Submission]) -> Bool {
  group.size > 0
    and (every at in group { 0 <= at < submissions.size })
    and (every at in group { submissions[at].player == submissions[group[0]].player })
    and every j in 0..group.size {
      every i in 0..j { group[i] < group[j] }
    }
}

spec fn are_groups(groups: [[Int]], positions: [Int], submissions: [Submission]) -> Bool {
  opaque

  (every group in groups { is_group(group, submissions) and positions.has(group[0]) })
    and (every at in positions {
      any group in groups { group.has(at) }
    })
    and every j in 0..groups.size {
      every i in 0..j {
        submissions[groups[i][0]].player != submissions[groups[j][0]].player
      }
    }
}

spec fn is_among(player: Str, groups: [[Int]], submissions: [Submission]) -> Bool {
  any group in groups {
    group.first() is some(at) and submissions.get(at) is some(first) and first.player == player
  }
}

proof fn chunks_are_groups(positions: [Int], submissions: [Submission]) {
  require are_by_player(positions, submissions)
  decreases positions.size
  claim are_groups(positions.chunks_by(at => player_at(submissions, at)), positions, submissions)

  groups = positions.chunks_by(at => player_at(submissions, at))
  if positions.size > 0 {
    end = groups[0].size
    rest = positions[end..]
    chunks_are_groups(rest, submissions)
    prove groups == [positions[..end]] + rest.chunks_by(at => player_at(submissions, at))
    prove is_group(positions[..end], submissions)
    prove every at in rest { submissions[at].player != submissions[positions[0]].player }
  }
}

proof fn a_group_has_all_attempts(
  groups: [[Int]],
  index: Int,
  positions: [Int],
  submissions: [Submission],
) {
  require 0 <= index < groups.size, are_groups(groups, positions, submissions)
  require every at in 0..submissions.size { positions.has(at) }
  claim are_attempts_of(submissions[groups[index][0]].player, groups[index], submissions)
}

// Arranges for every team to play every other once.

// Returns the rounds, each with its games, between teams that are numbered from 0. This is the
// circle method: one team stays put while the others turn around it, and opposite teams play. With
// an odd number of teams, the one who stays put is a bye.
pub fn rounds(team_count: Size) -> List<List<(Int, Int)>> {
  if team_count < 2 { return [] }
  turning = if team_count % 2 == 0 { team_count - 1 } else { team_count }
  List.filled_by(turning, round => {
    var games = List<(Int, Int)>()
    if turning < team_count { games.push((round, turning)) }
    for step in 1..=turning / 2 {
      games.push(((round + step) % turning, (round + turning - step) % turning))
    }

    games
  })
}

test "every pair of teams meets once, and no team plays twice in a round" {
  team_count = each(0..=24)
  var pairs = Set<(Int, Int)>()
  for games in rounds(team_count) {
    var playing = Set<Int>()
    for (home, away) in games {
      expect 0 <= home < team_count and 0 <= away < team_count
      expect playing.add(home) and playing.add(away)
      expect pairs.add((min(home, away), max(home, away)))
    }

    expect games.size == team_count / 2
  }

  expect pairs.size == team_count * (team_count - 1) / 2
}

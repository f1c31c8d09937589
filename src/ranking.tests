import random
import ../share/score { Goals, Score }
import ./entrant { Played }
import ./model { Paper }

pub const goals_first: List<Tiebreak> = [:goal_difference, :goals_scored, :head_to_head]
pub const meetings_first: List<Tiebreak> = [:head_to_head, :goal_difference, :goals_scored]

// Reads games such as "A 5 B 3, B 2 C 2".
pub fn games_from(text: Str) -> List<Played> {
  var games = List<Played>()
  for part in text.split(',') {
    [home, home_goals, away, away_goals] = part.words().list() else continue
    games.push(Played {
      home,
      away,
      score: Score { home: goals(home_goals), away: goals(away_goals) },
    })
  }

  games
}

fn goals(text: Str) -> Goals {
  Goals.of(text.to_int() else -1) else panic("not a number of goals")
}

// `names` has spaces between them.
pub fn entrants(names: Str, games: [Played]) -> List<Entrant> {
  names.words().list().map(name => Entrant(name, name, games))
}

fn ranked(order: [Tiebreak], names: Str, games: Str) -> Text {
  rows = standings(order, entrants(names, games_from(games)))
  rows.map(row => "{row.places.best}{row.team.name}").join(" ")
}

expect ranked(goals_first, "", "") == ""
expect ranked(goals_first, "A", "") == "1A"
expect ranked(goals_first, "A B C", "") == "1A 1B 1C"

test "a win is worth more than two ties, and as much as three" {
  expect ranked(goals_first, "A B C", "A 9 C 9, A 9 C 9, B 1 C 0, B 0 C 9") == "1C 2B 3A"
  teams = entrants("A B", games_from("A 1 C 1, C 1 A 1, A 0 C 0, C 0 B 1"))
  expect teams.map(team => team.points()) == [3, 3]
}

test "the director's order decides between teams that are level on points" {
  // A has the best goal difference, B has scored the most, and B beat A.
  games = "B 9 A 8, A 5 C 0, B 9 D 10, D 1 C 0"
  expect ranked(goals_first, "A B C D", games) == "1D 2A 3B 4C"
  expect ranked(meetings_first, "A B C D", games) == "1D 2B 3A 4C"
  expect ranked([:goals_scored, :goal_difference, :head_to_head], "A B C D", games) == "1D 2B 3A 4C"
}

// A, B and C beat each other in a circle. A has the best goal difference. B and C are level on
// that, and C has scored more, but B beat C.
pub const circle = "A 5 B 1, B 3 C 1, C 5 A 4, A 1 D 0, B 2 D 0, C 7 D 6"

test "teams that are still level start the tiebreaks again, and don't go on to the next" {
  expect ranked(meetings_first, "D C B A", circle) == "1A 2B 3C 4D"
  expect ranked(goals_first, "D C B A", circle) == "1A 2C 3B 4D"
}

// A, B, C and D have 6 points. Among themselves, A and B took 6 each, and C and D 3 each.
pub const two_pairs = """
  B 1 A 0, A 1 C 0, A 1 D 0, B 1 C 0, D 1 B 0, C 1 D 0, E 1 A 0, E 1 B 0, C 1 E 0, D 9 E 0, E 1 F 0
  """

test "results among the tied teams are counted afresh for each group that's left" {
  expect ranked(meetings_first, "A B C D E F", two_pairs) == "1E 2B 3A 4C 5D 6F"
}

test "teams that survive every test share their places" {
  rows =
    standings(goals_first, entrants("A B C D", games_from("A 3 B 1, A 3 C 1, B 2 C 2, A 1 D 0")))
  expect rows.map(row => (row.places.best, row.places.worst)) == [(1, 1), (2, 3), (2, 3), (4, 4)]
}

test "the standings match the model's" (seed: u32) {
  var rng = random.new(seed)
  for _ in 0..20 {
    paper = Paper { ..model.random_paper(edit rng), draws: [] }
    rows = standings(paper.order, entrants(paper.names.join(" "), paper.played()))
    expect rows.map(row => (copy row.team.id, row.places)) == paper.places()
  }
}

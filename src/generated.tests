// Saves generated tournaments as rows, and compares what the queries send with the model.
import random
import server/backend
import server/private_rows { Private }
import ../share/listed { Slot, TeamName }
import ../share/score { Score }
import ./model { Paper }
import ./records { Draw, Game, Play, ScoreEntry, Team, Tournament, TrialScore }
import ./standings { Row, Standings }
import ./state { State }
import ./trials

// An id is unlike its team's name, and the ids are in another order.
pub fn team_id(name: Str) -> Text {
  "{name.size}-{name.bytes[2]}-{name.bytes[1]}-{name.bytes[0]}"
}

fn game_id(position: Int) -> Text { "game-{position.zero_pad(3)}" }

// Some games get an earlier score, which was corrected or cleared.
fn save(edit db: State, id: Str, paper: Paper) {
  draws = paper.draws.map(draw => Draw { order: draw.map(name => team_id(name)) })
  play: Play = if paper.is_ended { :ended(draws) } else { :open }
  db.tournaments.insert(id, Tournament { title: "Cup", tiebreaks: paper.order, play })
  for name in paper.names {
    db.teams.insert((id, team_id(name)), Team { name: TeamName.of(name) else panic("it's short") })
  }

  for i, game in paper.games {
    (home, away) = (team_id(game.home), team_id(game.away))
    db.games.insert((id, game_id(i)), Game { home, away, slot: Slot { round: 1 } })
    if i % 3 == 0 { enter(edit db, id, game_id(i), Score { home: 9, away: 0 }) }
    if i % 3 == 0 or game.score is not none { enter(edit db, id, game_id(i), game.score) }
  }
}

fn enter(edit db: State, id: Str, game: Str, score: Score?) {
  db.add_entry(id, game, ScoreEntry { score, official_id: "ola", at: Moment.epoch() })
}

// The tournament's id is "cup".
pub fn saved(paper: Paper) -> State {
  var db = state.empty()
  save(edit db, "cup", paper)
  db
}

// `tried` is the tournament as it should look to Cy, who has tried some scores.
pub data Generated { db: State, official: Paper, tried: Paper }

// Another tournament, beside "cup", has the same ids for its teams and games, and Di has trial
// scores too. Some trials are for games that have been played since.
pub fn generate(edit rng: random.Rng) -> Generated {
  official = model.random_paper(edit rng)
  var db = saved(official), tried = copy official
  save(edit db, "cup-2", model.random_paper(edit rng))
  for i, game in official.games {
    for user in ["cy", "di"] {
      if rng.chance(0.3) { continue }
      score = model.random_score(edit rng, 2)
      db.trials.insert(("cup", game_id(i), user), Private(user, TrialScore { score }))
      if user == "cy" and game.score is none { tried.games[i].score = score }
    }
  }

  Generated { db, official, tried }
}

// Calls `check` on official and trial tables, each with the tournament that it should be of.
pub fn for_tables(seed: u32, check: fn(Standings, Paper)) {
  var rng = random.new(seed)
  for _ in 0..10 {
    Generated { db, official, tried } = generate(edit rng)
    check(standings.official(db, "cup").pools[0].standings, official)
    check(trials.mine(backend.fake_user("cy"), db, "cup").pools[0].standings, tried)
  }
}

pub fn expected_rows(paper: Paper) -> List<Row> {
  paper.places().map(((name, places)) => {
    scores = paper.scores(name, paper.names)
    fits = List.filled_by(
      places.worst - places.best + 1,
      i => (places.best + i) * paper.pool_count <= paper.knockout_size,
    )
    Row {
      id: team_id(name),
      name,
      place: places.best,
      draws_lots: places.worst != places.best,
      going_through: if not fits.has(false) { :yes } else if fits.has(true) { :level } else { :no },
      played: scores.size,
      won: scores.count(((ours, theirs)) => ours > theirs),
      tied: scores.count(((ours, theirs)) => ours == theirs),
      lost: scores.count(((ours, theirs)) => ours < theirs),
      scored: paper.figure("goals_scored", name, []),
      conceded: scores.sum(((_, theirs)) => theirs),
      difference: paper.figure("goal_difference", name, []),
      points: paper.figure("points", name, []),
      reason: none,
    }
  })
}

test "the official and trial tables have the model's places and figures" (seed: u32) {
  for_tables(seed, (table, paper) => {
    expect table.rows.map(row => Row { ..row, reason: none }) == expected_rows(paper)
    expect table.tiebreaks == paper.order
  })
}

test "a coach is shown the official table beside their trial, and their own scores" (seed: u32) {
  var rng = random.new(seed)
  Generated { db, official, tried } = generate(edit rng)
  trial = trials.mine(backend.fake_user("cy"), db, "cup")
  expect trial.pools[0].official_rows == standings.official(db, "cup").pools[0].standings.rows

  positions = List.filled_by(official.games.size, i => i)
  open = positions.filter(i => official.games[i].score is none)
  expect trial.open_games.map(game => (copy game.id, game.score))
    == open.map(i => (game_id(i), tried.games[i].score))

  overtaken = positions.filter(i => not open.has(i) and db.trials.has(("cup", game_id(i), "cy")))
  expect trial.overtaken.map(game => (copy game.id, game.score))
    == overtaken.map(i => (game_id(i), official.games[i].score))
}

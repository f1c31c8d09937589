// A tournament for scenes, whose teams and games go by the teams' names.
import calls { Edit, ExportCall, Seen }
import server/scenarios { TestClient, anonymous }
import ../share/format { Format, Pool }
import ../share/history { SpokenLine }
import ../share/listed { ListedGame, Round, Slot }
import ../share/pairs { TeamIds }
import ../share/score { Goals, Score, Side }
import ../share/stage { Stage }
import ./account { signed_in }
import ./ending
import ./games
import ./knockout { KnockoutGame }
import ./knockout_scores
import ./scores { Sight }
import ./standings { Official, PoolTable }
import ./teams
import ./tournaments
import ./trials

pub data Cup { id: Text, director: TestClient, team_ids: Map<Text, Text> }

pub fn Cup.new(director: TestClient, names: [Str]) -> Cup {
  id = director.send(Server.tournaments.create("Spring Cup"))
  var team_ids = Map<Text, Text>()
  for name in names { team_ids[name] = director.send(Server.teams.add(id, name)) }
  Cup { id, director, team_ids }
}

// Each list of names is a pool.
pub fn Cup.with_pools(director: TestClient, pools: [List<Text>], knockout_size: Int) -> Cup {
  var cup = Cup(director, [])
  _ = director.send(cup.formatting(pools.size, knockout_size))
  for i, names in pools {
    for name in names {
      cup.team_ids[name] = director.send(Server.teams.add(cup.id, name, pool: Pool.all[i]))
    }
  }

  cup
}

pub fn Cup.setup(self) -> tournaments.Setup { @director.send(Server.tournaments.setup(@id)) }

pub fn Cup.formatting(self, pool_count: Int, knockout_size: Int) -> ExportCall<Format> {
  Server.tournaments.set_format(@id, Edit.of(@setup().format, Format { pool_count, knockout_size }))
}

pub fn Cup.moving(self, name: Str, from: Pool, to: Pool) -> ExportCall<Pool> {
  Server.teams.move(@id, @team(name), Edit.of(from, to))
}

pub fn Cup.team(self, name: Str) -> Text { @team_ids.get(name) else panic("no team {name}") }

pub fn Cup.pair(self, home: Str, away: Str) -> TeamIds {
  TeamIds { home: @team(home), away: @team(away) }
}

pub fn Cup.add_game(self, home: Str, away: Str, round: Round = 1) -> Text {
  @director.send(Server.games.add(@id, @team(home), @team(away), Slot { round }))
}

pub fn Cup.games(self) -> List<ListedGame> { anonymous().send(Server.games.list(@id)) }

// Each game's round and teams, as in "1 Owls-Bats".
pub fn Cup.fixtures(self) -> List<Text> {
  @games().map(game => "{game.slot.round} {game.home.name}-{game.away.name}")
}

pub fn Cup.history(self, game_id: Str) -> List<Text> {
  anonymous().send(Server.scores.history(@id, game_id)).map(line => in_short(line.spoken()))
}

// As in "ola: Owls 5, Bats 3" or "ola: cleared". A history has its newest line first.
fn in_short(line: SpokenLine) -> Text { "{line.official}: {line.result else "cleared"}" }

pub fn Cup.game(self, home: Str, away: Str) -> ListedGame {
  @games().first_where(game => game.home.name == home and game.away.name == away)
    else panic("no game between {home} and {away}")
}

pub fn sight_of(game: ListedGame) -> Seen<Sight> {
  Seen.of(Sight { teams: game.team_ids(), revision: game.revision })
}

pub fn Cup.changing_teams(self, game_id: Str, home: Str, away: Str) -> ExportCall<TeamIds> {
  was = anonymous().send(Server.games.one(@id, game_id)).team_ids()
  Server.games.set_teams(@id, game_id, Edit.of(was, @pair(home, away)))
}

pub fn Cup.change_teams(self, game_id: Str, home: Str, away: Str) {
  _ = @director.send(@changing_teams(game_id, home, away))
}

// The call that an official would make from a screen that's up to date now.
pub fn Cup.entering(
  self,
  home: Str,
  home_goals: Goals,
  away: Str,
  away_goals: Goals,
) -> ExportCall<()> {
  game = @game(home, away)
  Server.scores.enter(@id, game.id, sight_of(game), Score { home: home_goals, away: away_goals })
}

pub fn Cup.trying(
  self,
  home: Str,
  home_goals: Goals,
  away: Str,
  away_goals: Goals,
) -> ExportCall<()> {
  score = Score { home: home_goals, away: away_goals }
  Server.trials.try_score(@id, @game(home, away).id, @pair(home, away), score)
}

pub fn Cup.clearing(self, home: Str, away: Str) -> ExportCall<()> {
  game = @game(home, away)
  Server.scores.clear(@id, game.id, sight_of(game))
}

// Also returns the id of its one game, which is Owls against Bats. Foxes have none.
pub fn one_game() -> (Cup, Text) {
  cup = Cup(signed_in("director"), ["Owls", "Bats", "Foxes"])
  id = cup.add_game("Owls", "Bats")
  (cup, id)
}

// Four teams have played every game. Owls, Bats and Cats beat each other in a circle. Owls have the
// best goal difference. Bats and Cats are level on that, and Cats have scored more, but Bats beat
// Cats.
pub fn circle_cup(director: TestClient) -> Cup {
  cup = Cup(director, ["Owls", "Bats", "Cats", "Dogs"])
  cup.add_result("Owls", 5, "Bats", 1)
  cup.add_result("Bats", 3, "Cats", 1)
  cup.add_result("Cats", 5, "Owls", 4)
  cup.add_result("Owls", 1, "Dogs", 0)
  cup.add_result("Dogs", 0, "Bats", 2)
  cup.add_result("Cats", 7, "Dogs", 6)
  cup
}

// Adds a game that has been played.
pub fn Cup.add_result(self, home: Str, home_goals: Goals, away: Str, away_goals: Goals) {
  _ = @add_game(home, away)
  @director.send(@entering(home, home_goals, away, away_goals))
}

// Enters a listed game's score, whichever of its teams is named first.
pub fn Cup.enter(self, team: Str, goals: Goals, other: Str, other_goals: Goals) {
  @director.send(
    if @games().any(game => game.home.name == team and game.away.name == other) {
      @entering(team, goals, other, other_goals)
    } else {
      @entering(other, other_goals, team, goals)
    }
  )
}

pub fn Cup.end_play(self) { @director.send(Server.ending.end_play(@id)) }

pub fn Cup.start_knockout(self) { @director.send(Server.knockout.start(@id)) }
pub fn Cup.cancel_knockout(self) { @director.send(Server.knockout.cancel(@id)) }

pub fn Cup.reopening(self) -> ExportCall<()> {
  Server.ending.reopen_play(@id, Seen.of(@director.send(Server.ending.status(@id))))
}

pub fn Cup.official(self) -> Official { anonymous().send(Server.standings.official(@id)) }

pub fn Cup.table(self, pool: Pool = :a) -> PoolTable { @official().pools[Int(pool)] }

pub fn Cup.address(self, screen: Str = "") -> Text { "/tournaments/{@id}{screen}" }

// ## The knockout's games

pub fn Cup.knockout_game(self, stage: Stage) -> KnockoutGame {
  anonymous().send(Server.knockout.game(@id, stage))
}

pub fn Cup.knockout_history(self, stage: Stage) -> List<Text> {
  anonymous().send(Server.knockout_scores.history(@id, stage)).map(line => in_short(line))
}

fn Cup.sight(self, stage: Stage) -> Seen<Sight> {
  game = @knockout_game(stage)
  teams = TeamIds { home: game.home.team?.id else "", away: game.away.team?.id else "" }
  Seen.of(Sight { teams, revision: game.revision })
}

pub fn Cup.scoring(
  self,
  stage: Stage,
  home: Goals,
  away: Goals,
  extra_throws: Side? = none,
) -> ExportCall<()> {
  Server.knockout_scores.enter(@id, stage, @sight(stage), Score { home, away }, extra_throws)
}

pub fn Cup.unscoring(self, stage: Stage) -> ExportCall<()> {
  Server.knockout_scores.clear(@id, stage, @sight(stage))
}

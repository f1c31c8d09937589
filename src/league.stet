// All that a tournament's tables are worked out from. The official standings and a coach's trial
// differ only in the games that they put here.
import ../share/format { Format, Pool }
import ../share/listed { ListedGame, ListedTeam }
import ../share/tiebreak { TiebreakOrder }
import ./access
import ./entrant { Entrant, Played }
import ./games
import ./records { Play }
import ./state { State }
import ./table_spec { lists_games, lists_teams, results_of }
import ./teams

pub data League {
  tiebreaks: TiebreakOrder,
  teams: List<ListedTeam>,
  games: List<ListedGame>,
  play: Play,
  format: Format,
}

pub fn official(db: State, tournament_id: Str) -> League {
  claim if succeeds {
    lists_teams(db, tournament_id, result.teams) and lists_games(db, tournament_id, result.games)
  }

  claim if succeeds {
    db.tournaments.row(tournament_id) is some(saved)
      and result.tiebreaks == saved.tiebreaks
      and result.play == saved.play
      and result.format == saved.format
  }

  tournament = access.tournament(db, tournament_id)
  League {
    tiebreaks: tournament.tiebreaks,
    teams: teams.in_tournament(db, tournament_id),
    games: games.in_tournament(db, tournament_id),
    play: tournament.play,
    format: tournament.format,
  }
}

// What one pool's table is worked out from. Both of a game's teams are always in the same pool.
pub fn League.in_pool(self, pool: Pool) -> League {
  claim result == League { ..self, teams: result.teams, games: result.games }
  claim result.teams == @teams.filter(team => team.pool == pool)
  claim result.games == @games.filter(game => game.home.pool == pool)

  League {
    tiebreaks: @tiebreaks,
    teams: @teams.filter(team => team.pool == pool),
    games: @games.filter(game => game.home.pool == pool),
    play: @play,
    format: @format,
  }
}

pub fn League.entrants(self) -> List<Entrant> {
  claim result.size == @teams.size
  claim every i, team in result { team.id == @teams[i].id and team.name == @teams[i].name }
  claim every team in result { team.results == results_of(@games, team.id) }
  claim every team in result {
    if any draw in @play.draws() { draw.order.has(team.id) } {
      team.draw.has(team.id) and any draw in @play.draws() { draw.order == team.draw }
    } else {
      team.draw.is_empty()
    }
  }

  played = with_scores(@games)
  prove every team in @teams {
    Entrant(team.id, team.name, played).results == results_of(@games, team.id)
  } by {
    keeps_results(@games, team.id, team.name)
  }

  @teams.map(team => {
    draw = @play.draws().first_where(it => it.order.has(team.id))?.order else []
    Entrant { ..Entrant(team.id, team.name, played), draw }
  })
}

fn with_scores(games: [ListedGame]) -> List<Played> {
  games.filter_map(game => Played { home: game.home.id, away: game.away.id, score: try game.score })
}

proof fn keeps_results(games: [ListedGame], id: Str, name: Str) {
  claim Entrant(id, name, with_scores(games)).results == results_of(games, id)

  if games.size > 0 { keeps_results(games[..games.size - 1], id, name) }
}

pub fn League.played_count(self) -> Int { @games.count(game => game.score is not none) }

pub fn League.progress(self) -> Text {
  if @games.is_empty() { return "No games have been listed yet." }
  if @play is :ended(_) {
    return "Every {if @format.knockout_size > 0 { "pool game" } else { "game" }} has been played."
  }

  if @played_count() == @games.size { return "Every game listed so far has been played." }
  "{@played_count()} of {@games.size.with_noun("game", "games")} played."
}

// What a table has to be worked out from, and what its rows have to show. None of this runs:
// league.stet, standings.stet and trials.stet are proved to agree with it.
import ../share/listed { ListedGame, ListedTeam }
import ./entrant { Result }
import ./ranking { Standing }
import ./ranking_spec { points_for }
import ./records { Team }
import ./standings { Row }
import ./state { State }

// ## From the saved rows

// A team is shown under its own name, and in its own pool.
pub spec fn is_team(db: State, tournament_id: Str, team: ListedTeam) -> Bool {
  db.teams.row((tournament_id, team.id)) == Team { name: team.name, pool: team.pool }
}

// These are all of the tournament's teams, and no others.
pub spec fn lists_teams(db: State, tournament_id: Str, teams: [ListedTeam]) -> Bool {
  teams.size == db.teams.count_in(:under(tournament_id))
    and (every team in teams { is_team(db, tournament_id, team) })
    and every id: Text {
      if db.teams.row((tournament_id, id)) is not none {
        any team in teams { team.id == id }
      }
    }
}

// These are all of the tournament's games, and no others.
pub spec fn lists_games(db: State, tournament_id: Str, games: [ListedGame]) -> Bool {
  games.size == db.games.count_in(:under(tournament_id))
    and (every game in games { is_as_saved(db, tournament_id, game) })
    and every id: Text {
      if db.games.row((tournament_id, id)) is not none {
        any game in games { game.id == id }
      }
    }
}

// A game is shown with its own teams, each under its own name, and with the revision that its score
// belongs to.
pub spec fn is_as_saved(db: State, tournament_id: Str, game: ListedGame) -> Bool {
  db.games.row((tournament_id, game.id)) is some(saved)
    and saved.home == game.home.id
    and saved.away == game.away.id
    and is_team(db, tournament_id, game.home)
    and is_team(db, tournament_id, game.away)
    and game.score == db.last_score((tournament_id, game.id))
    and game.revision == db.history_size((tournament_id, game.id))
}

// ## From the games

// A team's games that have a score, from its own side.
pub spec fn results_of(games: [ListedGame], team_id: Str) -> [Result] {
  games.filter_map(game => match game.score {
    some(score) if game.home.id == team_id =>
      some(Result { opponent: game.away.id, scored: score.home, conceded: score.away })
    some(score) if game.away.id == team_id =>
      some(Result { opponent: game.home.id, scored: score.away, conceded: score.home })
    else => none
  })
}

pub spec fn is_row_of(row: Row, standing: Standing) -> Bool {
  row.id == standing.team.id
    and row.name == standing.team.name
    and row.place == standing.places.best
    and row.draws_lots == (standing.places.worst > standing.places.best)
    and has_figures(row, standing.team.results)
}

pub spec fn has_figures(row: Row, results: [Result]) -> Bool {
  row.played == results.size
    and row.won == results.count(it => it.scored > it.conceded)
    and row.tied == results.count(it => it.scored == it.conceded)
    and row.lost == results.count(it => it.scored < it.conceded)
    and row.scored == results.sum(it => it.scored)
    and row.conceded == results.sum(it => it.conceded)
    and row.difference == row.scored - row.conceded
    and row.points == results.sum(it => points_for(it.scored, it.conceded))
}

// The table as it's shown and read out.
import fields
import ../share/tiebreak { TiebreakOrder }
import ./league { League }
import ./ranking { Standing }
import ./reasons
import ./state { State }
import ./working { Tie }

pub data Row {
  key id: Text,
  name: Text,
  place: Int,
  draws_lots: Bool,
  played: Int,
  won: Int,
  tied: Int,
  lost: Int,
  scored: Int,
  conceded: Int,
  difference: Int,
  points: Int,
  reason: Text?,  // Why it stands above the next team, if there is one.
}

pub Row is fields.Fields

pub data Standings { rows: List<Row>, ties: List<Tie>, tiebreaks: TiebreakOrder }

pub fn of(source: League) -> Standings {
  teams = source.entrants()
  ranked = ranking.standings(source.tiebreaks, teams)
  var rows = List<Row>()
  for i, standing in ranked {
    reason = ranked.get(i + 1).map(next => {
      reasons.why_above(source.tiebreaks, teams, standing.team, next.team)
    })

    rows.push(row(standing, reason))
  }

  Standings { rows, ties: working.ties(source.tiebreaks, teams), tiebreaks: source.tiebreaks }
}

fn row(standing: Standing, reason: Text?) -> Row {
  Standing { team, places } = standing
  Row {
    id: team.id,
    name: team.name,
    place: places.best,
    draws_lots: places.worst > places.best,
    played: team.results.size,
    won: team.results.count(result => result.is_win()),
    tied: team.results.count(result => result.is_tie()),
    lost: team.results.count(result => result.is_loss()),
    scored: team.goals_scored(),
    conceded: team.goals_conceded(),
    difference: team.goal_difference(),
    points: team.points(),
    reason,
  }
}

pub data Official { standings: Standings, progress: Text, is_finished: Bool, latest_result: Text? }

export query official(db: State, tournament_id: Text) -> Official by anyone {
  source = league.official(db, tournament_id)
  Official {
    standings: of(source),
    progress: source.progress(),
    is_finished: source.is_finished(),
    latest_result: latest_result(db, tournament_id, source),
  }
}

// The score that was entered or corrected last.
fn latest_result(db: State, tournament_id: Str, source: League) -> Text? {
  played = source.games.filter(game => game.score is not none)
  game = try played
    .sorted_by(game => db.latest_entry(tournament_id, game.id)?.at else Moment.epoch())
    .pop()
  (try game.score).spoken(game.home.name, game.away.name)
}

// The table as it's shown and read out.
import fields
import ../share/format { Pool }
import ../share/tiebreak { TiebreakOrder }
import ./league { League }
import ./ranking { Places, Standing }
import ./reasons
import ./seeding { Pairing }
import ./state { State }
import ./table_spec { has_figures, is_row_of, results_of }
import ./working { Tie }

// Whether a team is in a place to go through to the knockout. It's `level` if it shares a place
// across the line, and `no` if there's no knockout.
pub type GoingThrough = yes | level | no

pub data Row {
  key id: Text,
  name: Text,
  place: Int,
  draws_lots: Bool,
  going_through: GoingThrough = :no,
  played: Int,
  won: Int,
  tied: Int,
  lost: Int,
  scored: Int,
  conceded: Int,
  difference: Int,
  points: Int,
  reason: Text?,  // Why it stands above the next team, if there is one.
}

pub Row is fields.Fields

pub data Standings { rows: List<Row>, ties: List<Tie>, tiebreaks: TiebreakOrder }

pub fn of(source: League) -> Standings {
  spec order = source.tiebreaks
  spec entrants = source.entrants()
  spec ranked_teams = ranking.standings(order, entrants)

  // The rows are the ranking's, and each has the sentence about it and the row below.
  claim result.rows.size == ranked_teams.size
  claim every i, it in result.rows { is_row_of(it, ranked_teams[i]) }
  claim every i, it in result.rows {
    it.reason == ranked_teams.get(i + 1)
      .map(next => reasons.why_above(order, entrants, ranked_teams[i].team, next.team))
  }

  claim result.ties == working.ties(order, entrants) and result.tiebreaks == order

  // The rest say what a reader relies on, without the ranking. Each team has one row, whose figures
  // come from its games.
  claim is_permutation(result.rows.map(it => it.id), source.teams.map(team => team.id))
  claim every it in result.rows { has_figures(it, results_of(source.games, it.id)) }

  // Further down, places never get better and points never go up.
  claim every i, lower in result.rows {
    every j in 0..i {
      result.rows[j].place <= lower.place and result.rows[j].points >= lower.points
    }
  }

  // A team is marked for drawing lots exactly when it shares its place.
  claim every it in result.rows {
    it.draws_lots == (result.rows.count(other => other.place == it.place) > 1)
  }

  // A team goes through if it would however lots fell, and is level if that depends on them.
  claim every it in result.rows {
    line = source.format.knockout_size / source.format.pool_count
    last_shared = it.place + result.rows.count(other => other.place == it.place) - 1
    (it.going_through is :yes) == (last_shared <= line)
      and (it.going_through is :no) == (it.place > line)
  }

  teams = source.entrants()
  ranked = ranking.standings(source.tiebreaks, teams)
  var rows = List<Row>()
  for i, standing in ranked {
    reason = ranked.get(i + 1).map(next => {
      reasons.why_above(source.tiebreaks, teams, standing.team, next.team)
    })

    rows.push(row(standing, reason, source.format.places_through()))
  }

  prove every i, it in rows {
    it.id == ranked[i].team.id and it.points == ranked[i].team.points()
  }

  prove rows.map(it => it.id) == ranked.map(it => it.team).map(team => team.id)
  prove teams.map(team => team.id) == source.teams.map(team => team.id)
  proof permutation_map(ranked.map(it => it.team), teams, team => team.id)
  prove rows.map(it => it.place) == ranked.map(it => it.places.best)
  prove every i, it in rows {
    rows.count(other => other.place == it.place)
      == ranked.count(other => other.places.best == ranked[i].places.best)
  }

  Standings { rows, ties: working.ties(source.tiebreaks, teams), tiebreaks: source.tiebreaks }
}

fn row(standing: Standing, reason: Text?, places_through: Int) -> Row {
  claim is_row_of(result, standing) and result.reason == reason
  claim result.going_through == going_through(standing.places, places_through)

  Standing { team, places } = standing
  Row {
    id: team.id,
    name: team.name,
    place: places.best,
    draws_lots: places.worst > places.best,
    going_through: going_through(places, places_through),
    played: team.results.size,
    won: team.results.count(result => result.is_win()),
    tied: team.results.count(result => result.is_tie()),
    lost: team.results.count(result => result.is_loss()),
    scored: team.goals_scored(),
    conceded: team.goals_conceded(),
    difference: team.goal_difference(),
    points: team.points(),
    reason,
  }
}

fn going_through(places: Places, places_through: Int) -> GoingThrough {
  if places.worst <= places_through {
    :yes
  } else if places.best <= places_through {
    :level
  } else {
    :no
  }
}

pub data PoolTable {
  key pool: Pool,
  name: Text?,  // The only pool has none.
  standings: Standings,
  progress: Text,
  is_final: Bool,  // Play is ended, and no lots remain to be drawn in this pool.
  latest_result: Text?,
}

pub data Official {
  pools: List<PoolTable>,
  pairings: List<Pairing>,  // There are none once the knockout has started.
  is_ended: Bool,
  has_knockout_started: Bool,
}

export query official(db: State, tournament_id: Text) -> Official by anyone {
  claim succeeds == (league.official(db, tournament_id) succeeds)
  claim if succeeds { result.is_ended == db.is_saved_as_ended(tournament_id) }
  claim if succeeds {
    saved = league.official(db, tournament_id)
    result.pools.size == saved.format.pool_count and every i, table in result.pools {
      Int(table.pool) == i and table.standings == of(saved.in_pool(table.pool))
    }
  }

  claim if succeeds {
    every table in result.pools {
      table.is_final == (result.is_ended and every it in table.standings.rows { not it.draws_lots })
    }
  }

  source = league.official(db, tournament_id)
  has_knockout_started = db.has_knockout_started(tournament_id)
  Official {
    pools: source.format.pools().map(pool => pool_table(db, tournament_id, source, pool)),
    pairings: if has_knockout_started { [] } else { seeding.first_pairings(source) },
    is_ended: source.play is :ended(_),
    has_knockout_started,
  }
}

fn pool_table(db: State, tournament_id: Str, whole: League, pool: Pool) -> PoolTable {
  source = whole.in_pool(pool)
  table = of(source)
  is_final = source.play is :ended(_) and not table.rows.any(it => it.draws_lots)
  PoolTable {
    pool,
    name: source.format.name_of(pool),
    standings: table,
    progress: source.progress(),
    is_final,
    latest_result: latest_result(db, tournament_id, source),
  }
}

// The score that was entered or corrected last.
fn latest_result(db: State, tournament_id: Str, source: League) -> Text? {
  played = source.games.filter(game => game.score is not none)
  game = try played
    .sorted_by(game => db.latest_entry(tournament_id, game.id)?.at else Moment.epoch())
    .pop()
  (try game.score).spoken(game.home.name, game.away.name)
}

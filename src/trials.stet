// Trial scores, which anyone with an account can give to unplayed games. They're in a table of
// their own, which the official standings never read.
import calls
import server/backend { Tx, User }
import server/private_rows { Private }
import ../share/format { Pool }
import ../share/listed { ListedGame }
import ../share/pairs { TeamIds }
import ../share/score { Score }
import ../share/stage { Stage }
import ./access
import ./league { League }
import ./records { TrialScore }
import ./seeding { Pairing }
import ./standings { Row, Standings }
import ./state { State }

// The official games, with the user's trial scores for those that have no score yet.
pub fn league_for(db: State, user: User, tournament_id: Str) -> League {
  // Only the scores of unplayed games differ from the official league's.
  claim if succeeds {
    official = league.official(db, tournament_id)
    result == League { ..official, games: result.games }
      and result.games.size == official.games.size
      and every i, game in official.games {
        score = if game.score is none {
          access.own_trial(db, user, tournament_id, game.id)
        } else {
          game.score
        }

        result.games[i] == ListedGame { ..game, score }
      }
  }

  official = league.official(db, tournament_id)
  with_trials(official, own_trials(db, user, tournament_id, official.games))
}

data Tried { game: ListedGame, trial: Score? }

// privacy.stet can follow the table of trials through a `map`, but not through a loop.
fn own_trials(db: State, user: User, tournament_id: Str, games: [ListedGame]) -> List<Tried> {
  games.map(game => Tried { game, trial: access.own_trial(db, user, tournament_id, game.id) })
}

fn with_trials(official: League, tried: [Tried]) -> League {
  League { ..official, games: tried.map(it => with_trial(it.game, it.trial)) }
}

fn with_trial(game: ListedGame, trial: Score?) -> ListedGame {
  claim if game.score is some(official) { result.score == official } else { result.score == trial }

  if game.score is none { ListedGame { ..game, score: trial } } else { game }
}

pub data TrialTable {
  key pool: Pool,
  name: Text?,  // The only pool has none.
  standings: Standings,
  official_rows: List<Row>,
}

pub data Trial {
  open_games: List<ListedGame>,  // These are unplayed, so any score here is a trial.
  overtaken: List<ListedGame>,   // These have been played since the user tried a score for them.
  pools: List<TrialTable>,
  pairings: List<Pairing>,
}

export query mine(user: User, db: State, tournament_id: Text) -> Trial {
  claim if succeeds {
    (saved, own) = (league.official(db, tournament_id), league_for(db, user, tournament_id))
    result.pools.size == saved.format.pool_count and every i, table in result.pools {
      Int(table.pool) == i
        and table.standings == standings.of(own.in_pool(table.pool))
        and table.official_rows == standings.of(saved.in_pool(table.pool)).rows
    }
  }

  official = league.official(db, tournament_id)
  tried = own_trials(db, user, tournament_id, official.games)
  trial = with_trials(official, tried)
  Trial {
    open_games: tried.filter(it => it.game.score is none).map(it => with_trial(it.game, it.trial)),
    overtaken: tried
      .filter(it => it.game.score is not none and it.trial is not none)
      .map(it => copy it.game),
    pools: trial_tables(official, trial),
    pairings: if db.has_knockout_started(tournament_id) {
      []
    } else {
      seeding.first_pairings(trial)
    },
  }
}

fn trial_tables(official: League, trial: League) -> List<TrialTable> {
  official.format.pools().map(pool => TrialTable {
    pool,
    name: official.format.name_of(pool),
    standings: standings.of(trial.in_pool(pool)),
    official_rows: standings.of(official.in_pool(pool)).rows,
  })
}

export mutation try_score(
  edit db: State,
  edit tx: Tx,
  tournament_id: Text,
  game_id: Text,
  teams: TeamIds,
  score: Score,
) {
  claim if succeeds {
    db.trials.row((tournament_id, game_id, tx.user_id))
        == Private(tx.user_id, TrialScore { score, teams })
      and db.games.row((tournament_id, game_id))?.teams() == teams
  }

  if Stage.from_name(game_id) is not none { fail calls.invalid("A knockout game can't be tried.") }
  access.check_teams(db, tournament_id, access.game(db, tournament_id, game_id).teams(), teams)
  if db.score(tournament_id, game_id) is not none {
    fail calls.invalid("That game has been played now, so its official score counts.")
  }

  trial = TrialScore { score, teams }
  db.trials.put((tournament_id, game_id, tx.user_id), Private(tx.user_id, trial))
}

export mutation forget(edit db: State, edit tx: Tx, tournament_id: Text, game_id: Text) {
  db.trials.remove((tournament_id, game_id, tx.user_id))
}

export mutation forget_all(edit db: State, edit tx: Tx, tournament_id: Text) {
  for key in db.games.all().under(tournament_id).keys() {
    db.trials.remove((tournament_id, key.1, tx.user_id))
  }
}

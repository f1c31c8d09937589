// Trial scores, which anyone with an account can give to unplayed games. They're in a table of
// their own, which the official standings never read.
import calls
import server/backend { Tx, User }
import server/private_rows { Private }
import ../share/score { Score }
import ./access
import ./games { ListedGame }
import ./league { League }
import ./records { TrialScore }
import ./standings { Row, Standings }
import ./state { State }

// The official games, with the user's trial scores for those that have no score yet.
pub fn league_for(db: State, user: User, tournament_id: Str) -> League {
  official = league.official(db, tournament_id)
  games = official.games.map(game => {
    with_trial(game, access.own_trial(db, user, tournament_id, game.id))
  })

  League { ..official, games }
}

fn with_trial(game: ListedGame, trial: Score?) -> ListedGame {
  claim if game.score is some(official) { result.score == official } else { result.score == trial }

  if game.score is none { ListedGame { ..game, score: trial } } else { game }
}

pub data Trial {
  open_games: List<ListedGame>,  // These are unplayed, so any score here is a trial.
  overtaken: List<ListedGame>,   // These have been played since the user tried a score for them.
  standings: Standings,
  official_rows: List<Row>,
}

export query mine(user: User, db: State, tournament_id: Text) -> Trial {
  official = league.official(db, tournament_id)
  var open_games = List<ListedGame>(), overtaken = List<ListedGame>()
  for game in official.games {
    trial = access.own_trial(db, user, tournament_id, game.id)
    if game.score is none {
      open_games.push(with_trial(game, trial))
    } else if trial is not none {
      overtaken.push(game)
    }
  }

  Trial {
    open_games,
    overtaken,
    standings: standings.of(league_for(db, user, tournament_id)),
    official_rows: standings.of(official).rows,
  }
}

export mutation try_score(
  edit db: State,
  edit tx: Tx,
  tournament_id: Text,
  game_id: Text,
  score: Score,
) {
  _ = access.game(db, tournament_id, game_id)
  if db.score(tournament_id, game_id) is not none {
    fail calls.invalid("That game has been played now, so its official score counts.")
  }

  db.trials.put((tournament_id, game_id, tx.user_id), Private(tx.user_id, TrialScore { score }))
}

export mutation forget(edit db: State, edit tx: Tx, tournament_id: Text, game_id: Text) {
  db.trials.remove((tournament_id, game_id, tx.user_id))
}

export mutation forget_all(edit db: State, edit tx: Tx, tournament_id: Text) {
  for key in db.games.all().under(tournament_id).keys() {
    db.trials.remove((tournament_id, key.1, tx.user_id))
  }
}

// Nothing calls this. It's here to be proved: the official table is worked out from the same teams,
// scores and tiebreaks, whatever is in the table of trial scores.
pub fn leave_official_alone(edit db: State, tournament_id: Text, take other: State) -> Bool
    fails nothing {
  claim result

  before: League? = league.official(db, tournament_id) catch _ { none }
  db.trials = other.trials
  after: League? = league.official(db, tournament_id) catch _ { none }
  before == after
}

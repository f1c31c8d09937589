// Official scores. A game's score is the last entry in its history, so saving one only ever adds a
// row, directly after the one that the official saw.
import calls { Seen }
import server/backend { Tx }
import ../share/history { PoolLine }
import ../share/pairs { TeamIds }
import ../share/score { Score }
import ../share/warnings
import ./access
import ./account
import ./games
import ./records { Game, ScoreEntry }
import ./roles { Role }
import ./seeding
import ./state { Key, State }

// The ids of the teams that an official knows a game to have, and the latest revision.
pub data Sight { teams: TeamIds, revision: Int }

export mutation enter(
  edit db: State,
  edit tx: Tx,
  tournament_id: Text,
  game_id: Text,
  seen: Seen<Sight>,
  score: Score,
) {
  // It's refused only if it isn't fair, or if it would move a seed once the knockout has started.
  spec is_fair = may_save(old db, (old tx).role, (tournament_id, game_id), seen.value)
  claim succeeds == (is_fair and seeding.holds(db, tournament_id))
  claim if is_fair { is_saved(old db, db, (tournament_id, game_id), score) }
  claim db.seeds(tournament_id) == (old db).seeds(tournament_id)

  record(edit db, tx, tournament_id, game_id, seen.value, score)
  seeding.check_holds(db, tournament_id)
}

// Makes a game unplayed again, as when a score was entered for the wrong one.
export mutation clear(
  edit db: State,
  edit tx: Tx,
  tournament_id: Text,
  game_id: Text,
  seen: Seen<Sight>,
) {
  claim succeeds
    == (may_save(old db, tx.role, (tournament_id, game_id), seen.value)
      and not (old db).is_saved_as_ended(tournament_id))
  claim if succeeds { is_saved(old db, db, (tournament_id, game_id), none) }

  record(edit db, tx, tournament_id, game_id, seen.value, none)
}

// A save has to be an official's, for a game that exists, from a screen that showed that game's
// teams, the right way round, and every line of its history.
spec fn may_save(db: State, rank: Int, game: Key, seen: Sight) -> Bool {
  rank >= Role.official.rank()
    and db.games.row(game) is some(saved)
    and seen.teams.home == saved.home
    and seen.teams.away == saved.away
    and seen.revision == db.history_size(game)
}

// The game now has this score. If that's a change, its history has grown, so every screen that
// showed another score is now old. No other game's history is touched.
spec fn is_saved(before: State, after: State, game: Key, score: Score?) -> Bool {
  after.last_score(game) == score
    and after.history_size(game)
      == before.history_size(game) + Int(score != before.last_score(game))
    and every key: (Text, Text, Int) {
      if (key.0, key.1) != game { after.scores.row(key) == before.scores.row(key) }
    }
}

// Revisions are compared, and not scores, since a score may have been changed and changed back.
pub fn record(
  edit db: State,
  tx: Tx,
  tournament_id: Str,
  game_id: Str,
  seen: Sight,
  score: Score?,
) {
  // A save succeeds exactly when an official makes it for a game that exists, from its teams and
  // its latest revision, unless it clears a score while play is ended.
  claim succeeds
    == (tx.role >= Role.official.rank()
      and db.games.row((tournament_id, game_id))?.teams() == seen.teams
      and seen.revision == (old db).revision(tournament_id, game_id)
      and (score is not none or not (old db).is_saved_as_ended(tournament_id)))

  // It then follows the revision that they saw, unless it would change nothing.
  claim if succeeds and score != (old db).last_score((tournament_id, game_id)) {
    db.scores.row((tournament_id, game_id, seen.revision + 1)) is some(saved)
      and saved.score == score
  }

  access.permit(tx, :enter_scores)
  game = access.game(db, tournament_id, game_id)
  access.check_teams(db, tournament_id, game.teams(), seen.teams)
  if score is none { access.check_play_open(db, tournament_id) }
  revision = db.revision(tournament_id, game_id)
  if seen.revision != revision {
    latest = db.latest_entry(tournament_id, game_id)
    told = latest.map(entry => line(db, tournament_id, game, revision, entry).spoken())
    fail warnings.score_changed(:pool, told)
  }

  if score == db.score(tournament_id, game_id) { return }

  db.add_entry(tournament_id, game_id, ScoreEntry { score, official_id: tx.user_id, at: tx.now })
}

// Gives the newest first.
export query history(db: State, tournament_id: Text, game_id: Text) -> List<PoolLine> by anyone {
  game = access.game(db, tournament_id, game_id)
  rows = db.scores.all().under((tournament_id, game_id)).reversed().to_list()
  rows.map(((key, entry)) => line(db, tournament_id, game, key.2, entry))
}

fn line(db: State, tournament_id: Str, game: Game, revision: Int, entry: ScoreEntry) -> PoolLine {
  ScoreEntry { score, official_id, at } = entry
  names = games.names_at(db, tournament_id, game, revision)
  PoolLine { revision, score, names, official: account.name_of(db, official_id), at }
}

// Proves that trial scores stay out of what others read. Nothing calls this code. Each proof sends
// a query twice, with different trial scores saved, and compares the replies or the refusals.
import server/backend { User }
import server/private_rows { Private }
import ../share/stage { Stage }
import ./access
import ./ending
import ./games
import ./knockout
import ./knockout_scores
import ./lots
import ./outlook
import ./records { TrialScore }
import ./scores
import ./standings
import ./state { State }
import ./tournaments
import ./trials

// Every query about a tournament, apart from the two below that show a trial. Add any new one here.
pub type OfficialQuery =
  | table
  | games
  | one_game
  | history
  | tournaments
  | title
  | setup
  | lots
  | play
  | has_knockout
  | knockout
  | knockout_game(Stage)
  | knockout_history(Stage)

// No official query gives anything different, whatever trial scores are saved.
pub fn trials_change_nothing_official(
  db: State,
  other: State,
  query: OfficialQuery,
  user: User,
  id: Text,
  game_id: Text,
) -> ProofOnly<Bool> fails nothing {
  claim result

  var changed = copy db

  // allow(lost-edit): This copy is only for comparing.
  changed.trials = copy other.trials
  match query {
    :table => agree(db, changed, it => standings.official(it, id))
    :games => agree(db, changed, it => games.list(it, id))
    :one_game => agree(db, changed, it => games.one(it, id, game_id))
    :history => agree(db, changed, it => scores.history(it, id, game_id))
    :tournaments => agree(db, changed, it => tournaments.list(it))
    :title => agree(db, changed, it => tournaments.title(it, id))
    :setup => agree(db, changed, it => tournaments.setup(user, it, id))
    :lots => agree(db, changed, it => lots.list(user, it, id))
    :play => agree(db, changed, it => ending.status(user, it, id))
    :has_knockout => agree(db, changed, it => tournaments.has_knockout(it, id))
    :knockout => agree(db, changed, it => knockout.follow(it, id))
    :knockout_game(stage) => agree(db, changed, it => knockout.game(it, id, stage))
    :knockout_history(stage) => agree(db, changed, it => knockout_scores.history(it, id, stage))
  }
}

pub type TrialQuery = mine | outlook(team_id: Text)

// Someone else's trial score can be saved, changed or removed, and a user's own trial stays the
// same.
pub fn nobody_sees_anothers_trial(
  db: State,
  query: TrialQuery,
  user: User,
  id: Text,
  key: (Text, Text, Text),
  trial: Private<TrialScore>?,
) -> ProofOnly<Bool> fails nothing {
  claim result

  if key.2 == user.id { return proof_only(true) }
  var changed = copy db

  // allow(lost-edit): This copy is only for comparing.
  if trial is some(row) { changed.trials.put(key, row) } else { changed.trials.remove(key) }
  prove every game_id: Text {
    access.own_trial(db, user, id, game_id) == access.own_trial(changed, user, id, game_id)
  }

  match query {
    :mine => agree(db, changed, it => trials.mine(user, it, id))
    :outlook(team_id) => agree(db, changed, it => outlook.for_team(user, it, id, team_id))
  }
}

pub fn agree<T, E>(first: State, second: State, query: fn(State) -> T fails E) -> ProofOnly<Bool> {
  (before, after) = (outcome(() => query(first)), outcome(() => query(second)))
  proof_only(identical(before, after))
}

type Outcome<T, E> = replied(T) | refused(E)

fn outcome<T, E>(query: fn() -> T fails E) -> Outcome<T, E> {
  :replied(query() catch refusal { return :refused(refusal) })
}

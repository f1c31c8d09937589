// Who may do what. Queries and mutations ask here, and don't test the user themselves. Anyone may
// read what's official, with or without an account.
import calls
import server/backend { Tx, User }
import server/private_rows { Private }
import ../share/format { Pool }
import ../share/pairs { TeamIds, TeamNames }
import ../share/score { Score }
import ../share/stage { Source, Stage }
import ../share/warnings
import ./bracket
import ./records { Game, Team, Tournament, TrialScore }
import ./roles { Role }
import ./state { State }

pub type Action = enter_scores | direct

pub fn may(rank: Int, action: Action) -> Bool {
  match action {
    :enter_scores => rank >= Role.official.rank()
    :direct => rank >= Role.director.rank()
  }
}

table refusal(action: Action) -> Str {
  :enter_scores => "Only an official or a director can change a score."
  :direct       => "Only a director can do that."
}

pub fn permit(tx: Tx, action: Action) {
  if not may(tx.role, action) { fail calls.forbidden(refusal(action)) }
}

// For the queries that only serve a director's screen.
pub fn check_director(user: User) {
  if not may(user.role, :direct) { fail calls.forbidden(refusal(:direct)) }
}

pub fn tournament(db: State, id: Str) -> Tournament {
  db.tournaments.get(id) else fail calls.not_found("That tournament doesn't exist any more.")
}

// For the changes that could leave a game unplayed, or change who takes part.
pub fn check_play_open(db: State, tournament_id: Str) {
  if db.has_play_ended(tournament_id) {
    fail calls.invalid("Play has ended. A director has to reopen play first.")
  }
}

pub fn check_knockout_waits(db: State, tournament_id: Str) {
  if db.has_knockout_started(tournament_id) {
    fail calls.invalid("The knockout has started. A director has to cancel it first.")
  }
}

pub fn check_pool(db: State, tournament_id: Str, pool: Pool) {
  if not tournament(db, tournament_id).format.has(pool) {
    fail calls.invalid("This tournament has no {pool.title}.")
  }
}

pub fn team(db: State, tournament_id: Str, id: Str) -> Team {
  db.teams.get((tournament_id, id)) else fail calls.not_found("That team has been removed.")
}

pub fn team_names(db: State, tournament_id: Str, ids: TeamIds) -> TeamNames {
  TeamNames {
    home: team(db, tournament_id, ids.home).name,
    away: team(db, tournament_id, ids.away).name,
  }
}

pub fn game(db: State, tournament_id: Str, id: Str) -> Game {
  db.games.get((tournament_id, id)) else fail calls.not_found("That game has been removed.")
}

// For a score, which mustn't land on other teams than it was typed for.
pub fn check_teams(db: State, tournament_id: Str, playing: TeamIds, seen: TeamIds) {
  if seen != playing {
    fail warnings.teams_changed(playing, team_names(db, tournament_id, playing))
  }
}

// Returns where a knockout game gets its teams.
pub fn knockout_game(db: State, tournament_id: Str, stage: Stage) -> (Source, Source) {
  _ = tournament(db, tournament_id)
  if not db.has_knockout_started(tournament_id) {
    fail calls.not_found("The knockout hasn't started, or has been canceled.")
  }

  bracket.sources(db, tournament_id, stage)
    else fail calls.not_found("This knockout has no such game.")
}

// A trial score is only for whoever tried it. Not even a director may see it.
pub fn own_trial(db: State, user: User, tournament_id: Str, game_id: Str) -> Score? {
  claim if result is not none {
    db.trials.row((tournament_id, game_id, user.id))?.owner == user.id
  }

  // It's just the score that they saved for this game, as it goes with the game's teams.
  claim every trial: TrialScore {
    if db.trials.row((tournament_id, game_id, user.id)) == Private(user.id, trial) {
      result
        == if db.games.row((tournament_id, game_id)) is some(it) {
          trial.score_in(it)
        } else {
          none
        }
    }
  }

  stored = try db.trials.get((tournament_id, game_id, user.id))
  trial = try stored.read(private_rows.read_as(user.id))
  trial.score_in(try db.games.get((tournament_id, game_id)))
}

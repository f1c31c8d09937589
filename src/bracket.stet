// Who plays in each knockout game. That's never saved, but follows from the seeds and the earlier
// results, so a correction moves the later games' teams at once.
import ../share/pairs { TeamIds }
import ../share/score { KnockoutScore }
import ../share/stage { Source, Stage }
import ./knockout_spec { due_teams, last_score, scores_fit }
import ./state { State }

pub fn sources(db: State, tournament_id: Str, stage: Stage) -> (Source, Source)? {
  stage.sources(db.seeds(tournament_id).size)
}

// This is none until both are known.
pub fn teams(db: State, tournament_id: Str, stage: Stage) -> TeamIds? {
  claim match due_teams(db, tournament_id, stage) {
    (some(home), some(away)) => result == TeamIds { home, away }
    else => result is none
  }

  (home, away) = try sources(db, tournament_id, stage)
  TeamIds {
    home: try team_from(db, tournament_id, home),
    away: try team_from(db, tournament_id, away),
  }
}

pub fn team_from(db: State, tournament_id: Str, source: Source) -> Text? {
  match source {
    :seed(number) => db.seeds(tournament_id).get(number - 1)
    :winner(stage) => outcome(db, tournament_id, stage)?.winner
    :loser(stage) => outcome(db, tournament_id, stage)?.loser
  }
}

pub data Outcome { winner: Text, loser: Text }

pub fn outcome(db: State, tournament_id: Str, stage: Stage) -> Outcome? {
  entry = try db.latest_knockout_entry(tournament_id, stage)
  TeamIds { home, away } = entry.teams
  match (try entry.score).winner() {
    :home => Outcome { winner: home, loser: away }
    :away => Outcome { winner: away, loser: home }
  }
}

pub fn score(db: State, tournament_id: Str, stage: Stage) -> KnockoutScore? {
  claim result == last_score(db, tournament_id, stage)

  (try db.latest_knockout_entry(tournament_id, stage)).score
}

// Whether every score is for the teams that its game now has.
pub fn is_sound(db: State, tournament_id: Str) -> Bool {
  claim result == scores_fit(db, tournament_id)

  Stage.all.all(stage => {
    entry = db.latest_knockout_entry(tournament_id, stage) else return true
    entry.score is none or teams(db, tournament_id, stage) == entry.teams
  })
}

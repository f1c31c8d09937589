// The knockout's official scores. They're saved as a pool game's are, except that a game's teams
// follow from earlier results.
import calls { Seen }
import server/backend { Tx }
import ../share/history { SpokenLine }
import ../share/score { KnockoutScore, Score, Side }
import ../share/stage { Stage }
import ../share/warnings
import ../share/words
import ./access
import ./account
import ./bracket
import ./knockout_spec { due_teams, history_size, last_entry, last_score, scores_fit }
import ./records { KnockoutEntry }
import ./scores { Sight }
import ./state { State }
import ./teams { names_in_history }

export mutation enter(
  edit db: State,
  edit tx: Tx,
  tournament_id: Text,
  stage: Stage,
  seen: Seen<Sight>,
  goals: Score,
  extra_throws: Side?,
) {
  claim if succeeds {
    (goals.home == goals.away) == (extra_throws is not none)
      and is_saved(old db, db, tournament_id, stage, seen.value, KnockoutScore {
        goals,
        extra_throws,
      })
  }

  access.permit(tx, :enter_scores)
  if goals.home == goals.away and extra_throws is none {
    fail calls.invalid("The score is level, so say who won on extra throws.", field: "extra_throws")
  }

  if goals.home != goals.away and extra_throws is not none {
    fail calls.invalid("Only a level score has a winner on extra throws.", field: "extra_throws")
  }

  record(edit db, tx, tournament_id, stage, seen.value, KnockoutScore { goals, extra_throws })
}

export mutation clear(
  edit db: State,
  edit tx: Tx,
  tournament_id: Text,
  stage: Stage,
  seen: Seen<Sight>,
) {
  claim if succeeds { is_saved(old db, db, tournament_id, stage, seen.value, none) }

  record(edit db, tx, tournament_id, stage, seen.value, none)
}

// The official saw the game's teams and every line of its history, and it now has this score. No
// other game's history is touched.
spec fn is_saved(
  before: State,
  after: State,
  id: Str,
  stage: Stage,
  seen: Sight,
  score: KnockoutScore?,
) -> Bool {
  due_teams(before, id, stage) == (some(seen.teams.home), some(seen.teams.away))
    and seen.revision == history_size(before, id, stage)
    and last_score(after, id, stage) == score
    and history_size(after, id, stage)
      == seen.revision + Int(score != last_score(before, id, stage))
    and (score == last_score(before, id, stage)
      or last_entry(after, id, stage)?.teams == seen.teams)
    and every key: (Text, Int, Int) {
      if key.0 != id or key.1 != stage.number {
        after.knockout_scores.row(key) == before.knockout_scores.row(key)
      }
    }
}

pub fn record(
  edit db: State,
  tx: Tx,
  tournament_id: Str,
  stage: Stage,
  seen: Sight,
  score: KnockoutScore?,
) {
  claim if succeeds { is_saved(old db, db, tournament_id, stage, seen, score) }

  // No game that has a score is left with other teams.
  claim if succeeds and scores_fit(old db, tournament_id) { scores_fit(db, tournament_id) }

  access.permit(tx, :enter_scores)
  _ = access.knockout_game(db, tournament_id, stage)
  teams = bracket.teams(db, tournament_id, stage) else fail calls.invalid(words.teams_unknown)
  access.check_teams(db, tournament_id, teams, seen.teams)
  revision = db.knockout_revision(tournament_id, stage)
  if seen.revision != revision {
    latest = db.latest_knockout_entry(tournament_id, stage)
    told = latest.map(entry => line(db, tournament_id, revision, entry))
    fail warnings.score_changed(:knockout, told)
  }

  was = bracket.score(db, tournament_id, stage)
  if score == was { return }
  if score?.winner() != was?.winner() { check_feeds_no_score(db, tournament_id, stage) }

  names = access.team_names(db, tournament_id, teams)
  entry = KnockoutEntry { teams, names, score, official_id: tx.user_id, at: tx.now }
  spec before = db
  spec added = entry
  db.add_knockout_entry(tournament_id, stage, entry)
  prove every other: Stage {
    last_entry(db, tournament_id, other)
      == if other == stage { some(added) } else { last_entry(before, tournament_id, other) }
  }

  prove every other: Stage {
    if other == stage or last_score(before, tournament_id, other) is not none {
      due_teams(db, tournament_id, other) == due_teams(before, tournament_id, other)
        or not scores_fit(before, tournament_id)
    }
  }
}

fn check_feeds_no_score(db: State, tournament_id: Str, stage: Stage) {
  claim succeeds == every later: Stage {
    not stage.feeds(later, db.seeds(tournament_id).size)
      or last_score(db, tournament_id, later) is none
  }

  size = db.seeds(tournament_id).size
  played = Stage.all.filter(
    later => stage.feeds(later, size) and bracket.score(db, tournament_id, later) is not none
  )
  if played.is_empty() { return }
  games = words.list(played.map(later => Text(later.phrase)))
  ending = if played.size == 1 { "has a score. Clear that" } else { "have scores. Clear those" }
  fail calls.invalid("This game's winner can't be changed or cleared while {games} {ending} first.")
}

// Gives the newest first.
export query history(db: State, tournament_id: Text, stage: Stage) -> List<SpokenLine> by anyone {
  _ = access.knockout_game(db, tournament_id, stage)
  rows = db.knockout_scores.all().under((tournament_id, stage.number)).reversed()
  rows.map(row => line(db, tournament_id, row.key().2, row.value()))
}

fn line(db: State, tournament_id: Str, revision: Int, entry: KnockoutEntry) -> SpokenLine {
  result = spoken_result(db, tournament_id, entry)
  SpokenLine { revision, result, official: account.name_of(db, entry.official_id), at: entry.at }
}

// The score as it's said, for the teams that it was entered for.
pub fn spoken_result(db: State, tournament_id: Str, entry: KnockoutEntry) -> Text? {
  score = try entry.score
  names = names_in_history(db, tournament_id, entry.teams, entry.names)
  score.spoken(names.home, names.away)
}

// Three made-up tournaments that a director can load, to see the tiebreaks and a knockout at work.
import time
import server/backend { Tx }
import ../share/format { Format, Pool }
import ../share/listed { Round, Slot, TeamName }
import ../share/pairs { TeamIds }
import ../share/score { KnockoutScore, Score }
import ../share/stage { Stage }
import ../share/tiebreak { usual_order }
import ./access
import ./bracket
import ./ending
import ./games
import ./knockout
import ./knockout_scores
import ./knockout_spec { last_entry, scores_fit }
import ./records { KnockoutSlot, Team, Tournament, When }
import ./roles { Role }
import ./scores { Sight }
import ./seeding
import ./state { State }

// `home` and `away` are positions in the list of teams.
data Fixture { round: Round, home: Int, away: Int, score: Score? = none }

fn played(round: Round, home: Int, away: Int, goals: (Int, Int)) -> Fixture {
  Fixture { round, home, away, score: Score { home: goals.0, away: goals.1 } }
}

const open_teams: List<TeamName> = [
  "Harbor Bells", "Granite City", "Northern Lights", "Riverside Rollers", "Prairie Thunder",
  "Bay Echoes",
]

// With a round to go, three teams are level at the top, and it takes a restart to separate them.
const open_fixtures: List<Fixture> = [
  played(1, 0, 5, (8, 5)), played(1, 1, 4, (8, 3)), played(1, 2, 3, (7, 5)),
  played(2, 0, 4, (7, 3)), played(2, 5, 3, (4, 11)), played(2, 1, 2, (6, 4)),
  played(3, 0, 3, (5, 7)), played(3, 4, 2, (4, 10)), played(3, 5, 1, (2, 9)),
  played(4, 0, 2, (4, 6)), played(4, 3, 1, (5, 4)), played(4, 4, 5, (6, 6)),
  Fixture { round: 5, home: 0, away: 1 },
  Fixture { round: 5, home: 2, away: 5 },
  Fixture { round: 5, home: 3, away: 4 },
]

const youth_teams: List<TeamName> = ["Lakeside", "Maple Hill", "Cedar Park", "Westfield"]

// It's over, and nothing separates the second team from the third.
const youth_fixtures: List<Fixture> = [
  played(1, 0, 3, (9, 1)), played(1, 1, 2, (4, 4)),
  played(2, 0, 1, (6, 2)), played(2, 2, 3, (7, 3)),
  played(3, 2, 0, (2, 6)), played(3, 3, 1, (3, 7)),
]

// The first four are in Pool A.
const national_teams: List<TeamName> = [
  "Capital Chimes", "Eastport", "Highland Hawks", "Southern Stars",
  "Coastal Comets", "Iron Valley", "Midland Foxes", "Western Waves",
]

const national_fixtures: List<Fixture> = [
  played(1, 0, 3, (8, 4)), played(1, 1, 2, (3, 7)), played(1, 4, 7, (5, 5)),
  played(1, 5, 6, (9, 2)), played(2, 0, 2, (6, 5)), played(2, 3, 1, (4, 4)),
  played(2, 4, 6, (6, 1)), played(2, 7, 5, (3, 6)), played(3, 0, 1, (10, 3)),
  played(3, 2, 3, (8, 2)), played(3, 4, 5, (2, 4)), played(3, 6, 7, (4, 7)),
]

export mutation load(edit db: State, edit tx: Tx) {
  // It has no revision from a screen, so it only gives scores to the games that it adds.
  claim if succeeds { leaves_scores_alone(old db, db) }

  // It's too long for the proofs of the store's rules to read, so they go by these.
  claim if succeeds {
    tx.role >= Role.director.rank() and only_adds(old db, db, tx.user_id)
  }

  claim if succeeds {
    every id: Text {
      if not (old db).tournaments.has(id) {
        (not db.is_saved_as_ended(id) or db.has_every_score(id))
          and seeding.holds(db, id)
          and (scores_fit(db, id) or not scores_fit(old db, id))
      }
    }
  }

  access.permit(tx, :direct)
  youth = Tournament { title: "Sample: Youth Festival", tiebreaks: usual_order }
  youth_id = add(edit db, edit tx, youth, youth_teams, youth_fixtures)

  open = Tournament {
    title: "Sample: Regional Open",
    tiebreaks: [:head_to_head, :goal_difference, :goals_scored],
  }

  _ = add(edit db, edit tx, open, open_teams, open_fixtures)

  format = Format { pool_count: 2, knockout_size: 4 }
  national = Tournament { title: "Sample: National Championship", format }
  national_id = add(edit db, edit tx, national, national_teams, national_fixtures)

  // The steps say that each stage leaves the other tournaments as they were.
  prove only_adds(old db, db, tx.user_id)
  prove not (old db).tournaments.has(youth_id) and not (old db).tournaments.has(national_id)
  prove every id: Text {
    if not (old db).tournaments.has(id) and db.tournaments.row(id) is some(it) {
      it.play is :open and it.seeds.is_empty()
    }
  }

  end_play(edit db, edit tx, youth_id)
  end_play(edit db, edit tx, national_id)
  prove only_adds(old db, db, tx.user_id)
  prove every id: Text {
    if not (old db).tournaments.has(id) {
      not db.has_knockout_started(id) and (not db.is_saved_as_ended(id) or db.has_every_score(id))
    }
  }

  prove every id: Text {
    if not (old db).tournaments.has(id) and scores_fit(old db, id) { scores_fit(db, id) }
  }

  spec ended = db
  begin_knockout(edit db, edit tx, national_id)
  prove every id: Text { db.has_every_score(id) == ended.has_every_score(id) }
  prove every id: Text {
    if id != national_id and not (old db).tournaments.has(id) { not db.has_knockout_started(id) }
  }

  prove every id: Text {
    if id != national_id and scores_fit(ended, id) { scores_fit(db, id) }
  }
}

// This only adds the claims that the proof of loading needs.
fn end_play(edit db: State, edit tx: Tx, id: Text) {
  claim if succeeds {
    only_moves_on(old db, db, id) and identical(db.knockout_scores, (old db).knockout_scores)
  }

  claim if succeeds {
    db.has_every_score(id) and db.seeds(id) == (old db).seeds(id)
  }

  ending.end_play(edit db, edit tx, id)
}

// The first semifinal has gone to extra throws, and the medals are decided tomorrow.
fn begin_knockout(edit db: State, edit tx: Tx, id: Text) {
  claim if succeeds {
    only_begins(old db, db, id, tx.user_id) and seeding.holds(db, id)
  }

  claim if succeeds and scores_fit(old db, id) { scores_fit(db, id) }
  claim every other: Text {
    every stage: Stage {
      if succeeds and other != id {
        last_entry(db, other, stage) == last_entry(old db, other, stage)
      }
    }
  }

  knockout.start(edit db, edit tx, id)
  set_time(edit db, tx, id, :semifinal_1, 0, 10)
  set_time(edit db, tx, id, :semifinal_2, 0, 18)
  set_time(edit db, tx, id, :bronze, 1, 13)
  set_time(edit db, tx, id, :final, 1, 15)

  prove if scores_fit(old db, id) { scores_fit(db, id) }
  teams = bracket.teams(db, id, :semifinal_1) else panic("its seeds are settled")
  score = KnockoutScore { goals: Score { home: 5, away: 5 }, extra_throws: :away }
  knockout_scores.record(edit db, tx, id, :semifinal_1, Sight { teams, revision: 0 }, score)
  seeding.check_holds(db, id)
}

fn set_time(edit db: State, tx: Tx, id: Str, stage: Stage, days_ahead: Int, hour: Int) {
  when = When { day: time.date(tx.now).plus_days(days_ahead), time: time.TimeOfDay.of(hour, 0, 0) }
  db.knockout_times.put((id, stage.number), KnockoutSlot { when })
}

fn add(
  edit db: State,
  edit tx: Tx,
  tournament: Tournament,
  names: [TeamName],
  fixtures: [Fixture],
) -> Text {
  claim if succeeds {
    only_adds(old db, db, tx.user_id) and leaves_scores_alone(old db, db)
  }

  claim if succeeds {
    not (old db).tournaments.has(result)
      and db.tournaments.row(result) == tournament
      and db.tournaments.differs_only_at((old db).tournaments, result)
      and identical(db.knockout_scores, (old db).knockout_scores)
  }

  id = tx.new_id()
  db.tournaments.insert(id, tournament)

  var team_ids = List<Text>()
  for i, name in names {
    team_id = tx.new_id()
    pool = Pool.all[i * tournament.format.pool_count / names.size]
    db.teams.insert((id, team_id), Team { name, pool })
    team_ids.push(team_id)
  }

  for i, fixture in fixtures {
    invariant only_adds(old db, db, tx.user_id) and leaves_scores_alone(old db, db)

    // There's a round each day, and the fifth is today.
    day = time.date(tx.now).plus_days(fixture.round - 5)
    start = time.TimeOfDay.of(10 + 2 * (i % (names.size / 2)), 0, 0)
    slot = Slot { round: fixture.round, day, time: start }
    teams = TeamIds { home: team_ids[fixture.home], away: team_ids[fixture.away] }
    game_id = games.insert(edit db, edit tx, id, teams.home, teams.away, slot)
    scores.record(edit db, tx, id, game_id, Sight { teams, revision: 0 }, fixture.score)
  }

  id
}

// Rows are only added, to new tournaments, and any score is in this user's name.
spec fn only_adds(before: State, after: State, user_id: Str) -> Bool {
  only_adds_games(before, after)
    and leaves_tournaments_alone(before, after)
    and identical(after.trials, before.trials)
    and (every key: (Text, Text) {
      if before.teams.has(key) { after.teams.has(key) }
    })
    and (every key: (Text, Text) {
      if before.games.row(key) is none and after.games.row(key) is some(game) {
        after.teams.has((key.0, game.home)) and after.teams.has((key.0, game.away))
      }
    })
    and (every key: (Text, Text, Int) {
      if before.scores.row(key) is none and after.scores.row(key) is some(entry) {
        entry.official_id == user_id
      }
    })
    and every key: (Text, Int, Int) {
      after.knockout_scores.row(key) == before.knockout_scores.row(key)
        or (not before.tournaments.has(key.0)
          and before.knockout_scores.row(key) is none
          and after.knockout_scores.row(key)?.official_id == user_id)
    }
}

spec fn only_adds_games(before: State, after: State) -> Bool {
  (every key: (Text, Text) {
    if before.games.row(key) is some(game) { after.games.row(key) == game }
  })
    and every key: (Text, Text, Int) {
      if before.scores.row(key) is some(entry) { after.scores.row(key) == entry }
    }
}

spec fn leaves_scores_alone(before: State, after: State) -> Bool {
  every key: (Text, Text, Int) {
    if before.games.has((key.0, key.1)) { after.scores.row(key) == before.scores.row(key) }
  }
}

spec fn leaves_tournaments_alone(before: State, after: State) -> Bool {
  (every id: Text {
    if before.tournaments.has(id) { after.tournaments.row(id) == before.tournaments.row(id) }
  })
    and (every key: (Text, Text) {
      if before.tournaments.has(key.0) {
        after.teams.row(key) == before.teams.row(key)
          and after.games.row(key) == before.games.row(key)
      }
    })
    and every key: (Text, Text, Int) {
      if before.tournaments.has(key.0) { after.scores.row(key) == before.scores.row(key) }
    }
}

// Apart from the knockout's tables, only this tournament's own row changes.
spec fn only_moves_on(before: State, after: State, id: Str) -> Bool {
  identical(after.teams, before.teams)
    and identical(after.games, before.games)
    and identical(after.scores, before.scores)
    and identical(after.trials, before.trials)
    and after.tournaments.differs_only_at(before.tournaments, id)
}

// Its play stays as it was, and its knockout's history only grows.
spec fn only_begins(before: State, after: State, id: Str, user_id: Str) -> Bool {
  only_moves_on(before, after, id)
    and before.tournaments.row(id) is some(was)
    and after.tournaments.row(id) is some(now)
    and now.play == was.play
    and every key: (Text, Int, Int) {
      after.knockout_scores.row(key) == before.knockout_scores.row(key)
        or (key.0 == id
          and before.knockout_scores.row(key) is none
          and after.knockout_scores.row(key)?.official_id == user_id)
    }
}

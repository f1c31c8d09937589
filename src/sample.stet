// Loads the tournaments in sample_tournaments.stet. sample_spec.stet defines the claims' words.
import time
import server/backend { Tx }
import ../share/format { Pool }
import ../share/listed { Slot }
import ../share/pairs { TeamIds }
import ../share/score { KnockoutScore }
import ../share/stage { Stage }
import ./access
import ./bracket
import ./ending
import ./games
import ./knockout
import ./knockout_scores
import ./knockout_spec { last_entry, scores_fit }
import ./records { KnockoutSlot, Team, Tournament, When }
import ./roles { Role }
import ./sample_spec {
  adds_new_tournaments, advances_one, are_all_in_play, is_partly_loaded, leaves_scores_alone,
}
import ./sample_tournaments { KnockoutFixture, Progress, Sample, samples }
import ./scores { Sight }
import ./seeding
import ./state { State }

export mutation load(edit db: State, edit tx: Tx) {
  // It has no revision from a screen, so it only gives scores to the games that it adds.
  claim if succeeds { leaves_scores_alone(old db, db) }

  // It's too long for the proofs of the store's rules to read, so they go by these.
  claim if succeeds {
    tx.role >= Role.director.rank() and adds_new_tournaments(old db, db, tx.user_id)
  }

  claim if succeeds {
    every id: Text {
      if not (old db).tournaments.has(id) {
        (not db.is_saved_as_ended(id) or db.has_every_score(id))
          and seeding.holds(db, id)
          and (scores_fit(db, id) or not scores_fit(old db, id))
      }
    }
  }

  access.permit(tx, :direct)

  // Each stage is done for every sample before the next, so that the proof needn't show that adding
  // one sample leaves another's tables and seeds as they were.
  var ids = List<Text>()
  for sample in samples {
    invariant is_partly_loaded(old db, db, ids, tx.user_id) and are_all_in_play(old db, db)

    ids.push(add(edit db, edit tx, sample))
  }

  for i, id in ids {
    invariant is_partly_loaded(old db, db, ids, tx.user_id)

    advance(edit db, edit tx, id, samples[i].progress)
  }

  for id in ids { seeding.check_holds(db, id) }
  prove every id in ids { seeding.holds(db, id) }
  prove every id: Text { db.tournaments.has(id) or not db.has_knockout_started(id) }
}

// Adds a sample with its teams, its pool games and their scores, and returns its id.
fn add(edit db: State, edit tx: Tx, sample: Sample) -> Text {
  claim if succeeds {
    adds_new_tournaments(old db, db, tx.user_id) and leaves_scores_alone(old db, db)
  }

  claim if succeeds {
    not (old db).tournaments.has(result)
      and db.tournaments.differs_only_at((old db).tournaments, result)
      and are_all_in_play(old db, db)
  }

  Sample { title, tiebreaks, format, .. } = sample
  id = tx.new_id()
  db.tournaments.insert(id, Tournament { title, tiebreaks, format })

  var team_ids = List<Text>()
  for i, name in sample.teams {
    team_id = tx.new_id()
    pool = Pool.all[i * format.pool_count / sample.teams.size]
    db.teams.insert((id, team_id), Team { name, pool })
    team_ids.push(team_id)
  }

  for i, fixture in sample.fixtures {
    invariant adds_new_tournaments(old db, db, tx.user_id) and leaves_scores_alone(old db, db)

    day = time.date(tx.now).plus_days(fixture.round - 5)
    start = time.TimeOfDay.of(10 + 2 * (i % (sample.teams.size / 2)), 0, 0)
    slot = Slot { round: fixture.round, day, time: start }
    teams = TeamIds { home: team_ids[fixture.home], away: team_ids[fixture.away] }
    game_id = games.insert(edit db, edit tx, id, teams.home, teams.away, slot)
    scores.record(edit db, tx, id, game_id, Sight { teams, revision: 0 }, fixture.score)
  }

  id
}

// Each move has a function and a claim of its own, which keeps the proofs short.
fn advance(edit db: State, edit tx: Tx, id: Text, progress: Progress) {
  claim if succeeds { advances_one(old db, db, id, tx.user_id) }

  if progress is :in_play { return }
  end_play(edit db, edit tx, id)
  :in_knockout(fixtures) = progress else return
  start_knockout(edit db, edit tx, id)
  for fixture in fixtures {
    invariant advances_one(old db, db, id, tx.user_id)

    set_time(edit db, tx, id, fixture)
    if fixture.score is some(score) { enter_score(edit db, tx, id, fixture.stage, score) }
  }
}

fn end_play(edit db: State, edit tx: Tx, id: Text) {
  claim if succeeds { advances_one(old db, db, id, tx.user_id) }

  ending.end_play(edit db, edit tx, id)
}

fn start_knockout(edit db: State, edit tx: Tx, id: Text) {
  claim if succeeds { advances_one(old db, db, id, tx.user_id) }

  knockout.start(edit db, edit tx, id)
}

fn set_time(edit db: State, tx: Tx, id: Str, fixture: KnockoutFixture) {
  claim if succeeds { advances_one(old db, db, id, tx.user_id) }

  day = time.date(tx.now).plus_days(fixture.days_ahead)
  when = When { day, time: time.TimeOfDay.of(fixture.hour, 0, 0) }
  db.knockout_times.put((id, fixture.stage.number), KnockoutSlot { when })
}

fn enter_score(edit db: State, tx: Tx, id: Str, stage: Stage, score: KnockoutScore) {
  claim if succeeds { advances_one(old db, db, id, tx.user_id) }

  teams = bracket.teams(db, id, stage) else panic("a sample only scores a game that has its teams")
  knockout_scores.record(edit db, tx, id, stage, Sight { teams, revision: 0 }, score)
  prove every other: Text {
    every it: Stage {
      other == id or last_entry(db, other, it) == last_entry(old db, other, it)
    }
  }

  prove every other: Text {
    other == id or scores_fit(db, other) == scores_fit(old db, other)
  }
}

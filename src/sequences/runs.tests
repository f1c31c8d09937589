// Makes long runs of changes through the mutations, and the same changes on paper. After each one,
// the two have to agree on whether it was allowed, and on every table.
import server/backend
import server/saved_state
import ../../share/format { Format, Pool }
import ../cup { sight_of }
import ../games
import ../model { Paper }
import ../records { Team }
import ../roles { Role }
import ../scores
import ../standings
import ../trials
import ./comparing { compare }
import ./knockout_steps
import ./pool_steps
import ./run { Run, team_names }
import ./setup_steps

// Each step is one kind of mutation. The columns say how often it's drawn in pool play, and for the
// rest of an event. Scores and draws come up most, so that pools often end with teams level.
table Step             | in_pool_play: Int | in_event: Int {
  set_format           | 0                 | 1
  order_tiebreaks      | 1                 | 0
  add_team             | 2                 | 0
  move_team            | 0                 | 1
  remove_team          | 1                 | 0
  add_game             | 3                 | 0
  add_round_robin      | 0                 | 1
  remove_game          | 1                 | 0
  set_game_teams       | 0                 | 0  // Only `take_step_among_changes` takes this.
  enter_pool_score     | 7                 | 0
  clear_pool_score     | 1                 | 0
  try_score            | 1                 | 0
  forget_trial         | 1                 | 0
  forget_all_trials    | 1                 | 0
  end_play             | 3                 | 0
  reopen_play          | 1                 | 0
  record_draw          | 4                 | 0
  withdraw_draw        | 1                 | 0
  start_knockout       | 0                 | 1
  cancel_knockout      | 0                 | 1
  enter_knockout_score | 0                 | 1
  clear_knockout_score | 0                 | 1
}

// Whoever takes it, and the game that it's about, are random unless they're given.
fn take_step(edit run: Run, step: Step, by: Role? = none, at: Int? = none) {
  (role, game) = (by else run.random_role(), if at is none { run.random_game() } else { at })
  match step {
    :set_format => setup_steps.set_random_format(edit run, role)
    :order_tiebreaks => setup_steps.order_tiebreaks(edit run, role)
    :add_team => setup_steps.add_team(edit run, role)
    :move_team => setup_steps.move_team(edit run, role)
    :remove_team => setup_steps.remove_team(edit run, role)
    :add_game => setup_steps.add_game(edit run, role)
    :add_round_robin => setup_steps.add_round_robin(edit run, role)
    :remove_game => setup_steps.remove_game(edit run, role, game else return)
    :set_game_teams => setup_steps.set_game_teams(edit run, role, game else return)
    :enter_pool_score => pool_steps.enter_pool_score(edit run, role, game else return)
    :clear_pool_score => pool_steps.clear_pool_score(edit run, role, game else return)
    :try_score => pool_steps.try_score(edit run, role, game else return)
    :forget_trial => pool_steps.forget_trial(edit run, role, game else return)
    :forget_all_trials => pool_steps.forget_all_trials(edit run, role)
    :end_play => pool_steps.end_play(edit run, role)
    :reopen_play => pool_steps.reopen_play(edit run, role)
    :record_draw => pool_steps.record_draw(edit run, role)
    :withdraw_draw => pool_steps.withdraw_draw(edit run, role)
    :start_knockout => knockout_steps.start_knockout(edit run, role)
    :cancel_knockout => knockout_steps.cancel_knockout(edit run, role)
    :enter_knockout_score => knockout_steps.enter_knockout_score(edit run, role)
    :clear_knockout_score => knockout_steps.clear_knockout_score(edit run, role)
  }
}

fn take_one_of(edit run: Run, steps: [Step]) {
  step = steps[run.rng.below(steps.size)]
  take_step(edit run, step)
}

// ## Pool play

const steps_in_pool_play: List<Step> = Step.all.flat_map(it => List.filled(it.in_pool_play, it))

test "a long run of changes is accepted, refused and shown as it is on paper" (seed: u32) {
  var run = Run(seed)
  for _ in 0..200 {
    take_one_of(edit run, steps_in_pool_play)
    compare(run)
  }
}

test "the long runs record draws, which later stop counting" {
  var counting = 0, stale = 0
  for seed in 0..20 {
    var run = Run(u32(seed))
    for _ in 0..200 {
      take_one_of(edit run, steps_in_pool_play)
      if run.paper.draws.is_empty() { continue }
      if run.paper.places() == Paper { ..run.paper, draws: [] }.places() {
        stale += 1
      } else {
        counting += 1
      }
    }
  }

  expect counting > 50 and stale > 50
}

// ## Changing teams

// A game is often tried, scored or cleared just before its teams are changed.
fn take_step_among_changes(edit run: Run) {
  if run.rng.chance(0.6) { return take_one_of(edit run, steps_in_pool_play) }
  at = run.random_game() else return take_one_of(edit run, [:add_team, :add_game])
  for step in [Step.try_score, :enter_pool_score, :clear_pool_score] {
    if run.rng.chance(0.4) { take_step(edit run, step, at: at) }
  }

  take_step(edit run, :set_game_teams, at: at)
}

test "a run in which games keep changing teams is accepted, refused and shown as it is on paper" (
  seed: u32,
) {
  set_time_limit(2m)
  var run = if seed % 2 == 0 { Run(seed) } else { new_event(seed) }
  for _ in 0..200 {
    take_step_among_changes(edit run)
    compare(run)
  }
}

test "the runs that change teams reach games that have a history, or a trial score" {
  var with_history = 0, with_trial = 0
  for seed in 0..20 {
    var run = Run(u32(seed))
    for _ in 0..200 { take_step_among_changes(edit run) }
    for notes in run.notes {
      earlier = run.db.games.get((run.id, notes.id))?.earlier else []
      with_history += earlier.count(it => it.revision > 0)
      with_trial += Int(not earlier.is_empty() and notes.tried.size > 0)
    }
  }

  expect with_history > 10 and with_trial > 10
}

test "after any run, entering the scores that a coach tried gives the table that they saw" (
  seed: u32,
) {
  var run = Run(seed)
  has_changes = each(false, true)
  for _ in 0..200 {
    if has_changes {
      take_step_among_changes(edit run)
    } else {
      take_one_of(edit run, steps_in_pool_play)
    }

    var db = copy run.db, tx = saved_state.fake_tx("coach", Moment.epoch(), Role.coach.rank())
    for game in games.list(db, run.id) {
      if game.score is not none or run.rng.chance(0.2) { continue }
      score = model.random_score(edit run.rng, 1)
      trials.try_score(edit db, edit tx, run.id, game.id, game.team_ids(), score)
    }

    trial = trials.mine(backend.fake_user("coach"), db, run.id)
    tx = saved_state.fake_tx("official", Moment.epoch(), Role.official.rank())
    for game in trial.open_games {
      scores.enter(edit db, edit tx, run.id, game.id, sight_of(game), game.score else continue)
    }

    expect standings.official(db, run.id).pools[0].standings == trial.pools[0].standings
  }
}

// ## A whole event

const steps_in_event: List<Step> = Step.all.flat_map(it => List.filled(it.in_event, it))

// Nine teams are dealt into the pools.
fn new_event(seed: u32) -> Run {
  var run = Run { ..Run(seed), name_count: team_names.size, most_goals: 2 }
  formats = [(1, 2), (1, 8), (2, 2), (2, 4), (2, 8), (4, 4), (4, 8)]
  (pool_count, knockout_size) = formats[run.rng.below(formats.size)]
  setup_steps.set_format(edit run, :director, Format { pool_count, knockout_size })
  for i, name in team_names {
    run.db.teams.insert((run.id, name), Team { name, pool: Pool.all[i % pool_count] })
    run.team_ids[name] = name
    run.paper.names.push(name)
    run.paper.pools[name] = i % pool_count
  }

  run
}

// Most steps move the event on, so that most runs get well into the knockout. The rest are random.
fn take_step_in_event(edit run: Run) {
  if run.rng.chance(0.2) { return take_one_of(edit run, steps_in_pool_play) }
  if run.rng.chance(0.2) { return take_one_of(edit run, steps_in_event) }
  if run.has_knockout_started { return take_step_in_knockout(edit run) }

  if run.paper.games.find_where(game => game.score is none) is some(at) {
    step = if run.rng.chance(0.2) { Step.try_score } else { :enter_pool_score }
    take_step(edit run, step, by: :official, at: at)
  } else if not run.paper.is_ended {
    take_step(edit run, :add_round_robin, by: :director)
    take_step(edit run, :end_play)
  } else {
    take_step(edit run, :record_draw)
    take_step(edit run, :start_knockout, by: :director)
    if not run.has_knockout_started and run.rng.chance(0.2) {
      take_step(edit run, :set_format, by: :director)
    }
  }
}

fn take_step_in_knockout(edit run: Run) {
  if run.rng.chance(0.2) {
    // Each of these could move a seed.
    take_one_of(edit run, [:enter_pool_score, :enter_pool_score, :order_tiebreaks, :withdraw_draw])
  } else if run.rng.chance(0.2) {
    take_step(edit run, :clear_knockout_score)
  } else {
    take_step(edit run, :enter_knockout_score)
  }
}

test "a whole event is accepted, refused and shown as it is on paper" (seed: u32) {
  set_time_limit(2m)
  var run = new_event(seed)
  for _ in 0..150 {
    take_step_in_event(edit run)
    compare(run)
  }
}

test "the runs of whole events often reach the medals, in each size of knockout" {
  var sizes = List<Int>()
  for seed in 0..30 {
    var run = new_event(u32(seed))
    for _ in 0..150 {
      take_step_in_event(edit run)
      if run.paper.knockout_scores.has("final") {
        sizes.push(run.paper.knockout_size)
        break
      }
    }
  }

  expect sizes.size >= 15 and sizes.has(2) and sizes.has(4) and sizes.has(8)
}

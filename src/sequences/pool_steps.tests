// The steps of pool play: official scores, trial scores, the end of play and the drawing of lots.
import calls { Seen }
import ../../share/listed { ListedTeam, TeamName }
import ../../share/score { Score }
import ../access
import ../ending
import ../lots { Deadlock }
import ../model { Fixture, Paper }
import ../roles { Role }
import ../scores { Sight }
import ../trials
import ./run { each_pool, Run }

pub fn enter_pool_score(edit run: Run, role: Role, at: Int) {
  score = model.random_score(edit run.rng, run.most_goals)
  save_score(edit run, role, at, score)
}

pub fn clear_pool_score(edit run: Run, role: Role, at: Int) { save_score(edit run, role, at, none) }

fn save_score(edit run: Run, role: Role, at: Int, score: Score?) {
  // Now and then the screen is a revision behind, or claims to be one ahead.
  revision = run.notes[at].revision + [0, 0, 0, 0, 0, 0, -1, 1][run.rng.below(8)]
  (game_id, seen) = (copy run.notes[at].id, Seen.of(Sight { teams: run.teams_in(at), revision }))
  var changed = copy run.paper
  changed.games[at].score = score
  is_allowed = role is not :coach
    and run.keeps_seeds(changed)
    and revision == run.notes[at].revision
    and (score is not none or not run.paper.is_ended)
  is_saved = run.send(role, is_allowed, (edit db, edit tx, id) => match score {
    some(goals) => scores.enter(edit db, edit tx, id, game_id, seen, goals)
    none => scores.clear(edit db, edit tx, id, game_id, seen)
  })

  if is_saved and score != run.paper.games[at].score {
    game = changed.games[at]
    run.notes[at].revision += 1
    run.notes[at].history.push(score?.spoken(game.home, game.away) else "cleared")
    run.paper = changed
  }
}

// ## Trials

pub fn try_score(edit run: Run, role: Role, at: Int) {
  (game_id, teams) = (copy run.notes[at].id, run.teams_in(at))
  score = model.random_score(edit run.rng, run.most_goals)
  is_allowed = run.paper.games[at].score is none
  if run.send(role, is_allowed, (edit db, edit tx, id) => {
    trials.try_score(edit db, edit tx, id, game_id, teams, score)
  }) {
    run.notes[at].tried[role.name] = Fixture { ..run.paper.games[at], score }
  }
}

pub fn forget_trial(edit run: Run, role: Role, at: Int) {
  game_id = copy run.notes[at].id
  _ = run.send(role, true, (edit db, edit tx, id) => trials.forget(edit db, edit tx, id, game_id))
  _ = run.notes[at].tried.swap_remove(role.name)
}

pub fn forget_all_trials(edit run: Run, role: Role) {
  _ = run.send(role, true, (edit db, edit tx, id) => trials.forget_all(edit db, edit tx, id))
  for edit notes in run.notes { _ = notes.tried.swap_remove(role.name) }
}

// ## The end of play

pub fn end_play(edit run: Run, role: Role) {
  is_allowed = role is :director and run.paper.is_all_played()
  if run.send(role, is_allowed, (edit db, edit tx, id) => ending.end_play(edit db, edit tx, id)) {
    run.paper.is_ended = true
  }
}

pub fn reopen_play(edit run: Run, role: Role) {
  seen = Seen.of(access.tournament(run.db, run.id).play)
  is_allowed = role is :director and not run.has_knockout_started
  if run.send(role, is_allowed, (edit db, edit tx, id) => {
    ending.reopen_play(edit db, edit tx, id, seen)
  }) {
    run.paper.is_ended = false
    run.paper.draws = []
  }
}

// ## Lots

// The groups that only a draw could separate.
fn level_groups(paper: Paper) -> List<List<Text>> {
  each_pool(Paper { ..paper, draws: [] }).flat_map(it => it.blocks()).filter(it => it.size > 1)
}

// Most draws are of teams that are level, and the rest are of any two.
fn random_draw(edit run: Run) -> List<Text>? {
  group = if run.rng.chance(0.8) {
    try run.rng.choice(level_groups(run.paper))
  } else {
    run.rng.sample(run.paper.names, min(2, run.paper.names.size))
  }

  run.rng.sample(group, group.size)
}

pub fn record_draw(edit run: Run, role: Role) {
  names = random_draw(edit run) else return
  order = names.map(name => run.team_id(name))
  is_allowed = role is :director
    and run.paper.is_ended
    and level_groups(run.paper).has(names.sorted())
    and not run.paper.draws.any(draw => draw.sorted() == names.sorted())
  if run.send(
    role,
    is_allowed,
    (edit db, edit tx, id) => lots.record(edit db, edit tx, id, order),
  ) {
    run.paper.draws.retain(draw => not draw.any(name => names.has(name)))
    run.paper.draws.push(names)
  }
}

pub fn withdraw_draw(edit run: Run, role: Role) {
  names = random_draw(edit run) else return
  teams = names.map(name => ListedTeam {
    id: run.team_id(name),
    name: TeamName.of(name) else panic("it's short"),
    pool: :a,
  })

  seen = Seen.of(Deadlock { pool: :a, place: 1, teams, is_drawn: true })
  changed = Paper { ..run.paper, draws: run.paper.draws.filter(draw => draw != names) }
  is_allowed = role is :director and run.paper.draws.has(names) and run.keeps_seeds(changed)
  if run.send(
    role,
    is_allowed,
    (edit db, edit tx, id) => lots.withdraw(edit db, edit tx, id, seen),
  ) {
    run.paper = changed
  }
}

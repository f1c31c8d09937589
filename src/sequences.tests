// Makes a long run of changes through the mutations, and the same changes on paper. After each one,
// the two have to agree on whether it was allowed, and on every table.
import calls { Edit, Seen }
import random
import server/backend { Tx }
import server/saved_state
import ../share/score { Score }
import ../share/tiebreak { TiebreakOrder, usual_order }
import ./access
import ./ending
import ./games
import ./generated
import ./lots
import ./model { Fixture, Paper }
import ./records { Slot, TeamName }
import ./roles { Role }
import ./scores
import ./standings { Row }
import ./state { State }
import ./teams { ListedTeam }
import ./tournaments
import ./trials

type Step =
  | add_team
  | remove_team
  | add_game
  | remove_game
  | reorder
  | enter
  | clear
  | try_score
  | forget
  | forget_all
  | record_draw
  | withdraw_draw
  | end_play
  | reopen_play

// Scores and draws come up most, so that tournaments often finish with teams level.
const likely_steps: List<Step> =
  Step.all + [:enter, :enter, :enter, :enter, :end_play, :record_draw, :record_draw]

const team_names: List<TeamName> = ["Ants", "Bats", "Cats", "Dogs"]

// What's kept of a game beside the paper. `tried` has each person's trial score.
data Extra { id: Text, revision: Int = 0, tried: Map<Text, Score> = Map() }

// Each role has one person, who goes by its name. `extras` is in the order of the paper's games.
type Run {
  db: State,
  id: Text,
  rng: random.Rng,
  paper: Paper = Paper { order: usual_order, names: [] },
  extras: List<Extra> = [],
  team_ids: Map<Text, Text> = Map(),
  seconds: Int = 0,
}

// Sends a mutation as the store would, and expects it to be accepted just when it's allowed.
fn Run.send<E>(
  edit self,
  role: Role,
  is_allowed: Bool,
  mutation: fn(edit State, edit Tx) fails E,
) -> Bool {
  @seconds += 1
  var after = copy @db
  var tx = saved_state.fake_tx(role.name, Moment.epoch() + 1s * @seconds, role.rank())
  mutation(edit after, edit tx) catch _ {
    expect not is_allowed
    return false
  }

  expect is_allowed
  saved_state.run_rules(@db, after, edit tx)
  expect tx.broken_rule is none
  @db = after
  true
}

fn Run.take_step(edit self, step: Step) {
  role: Role = if @rng.chance(0.7) {
    :director
  } else if @rng.chance(0.5) {
    :official
  } else {
    :coach
  }

  match step {
    :add_team | :remove_team | :add_game => @change_teams(step, role)
    :record_draw | :withdraw_draw => @change_draws(step, role)
    :end_play | :reopen_play => @change_play(step, role)
    :reorder => {
      (id, was) = (copy @id, copy @paper.order)
      order = TiebreakOrder.of(@rng.sample(usual_order, 3)) else panic("it has each tiebreak")
      if @send(role, role is :director, (edit db, edit tx) => {
        _ = tournaments.order_tiebreaks(edit db, edit tx, id, Edit.of(was, order))
      }) {
        @paper.order = order
      }
    }
    else => if not @extras.is_empty() { @change_game(step, role, @rng.below(@extras.size)) }
  }
}

fn Run.change_teams(edit self, step: Step, role: Role) {
  (id, name, other) = (copy @id, team_names[@rng.below(4)], team_names[@rng.below(4)])
  (team_id, other_id) =
    (copy @team_ids.get(name) else "gone", copy @team_ids.get(other) else "gone")
  may_list = role is :director and not @paper.is_ended
  may_use = may_list and @paper.names.has(name)
  var new_id = ""
  if step is :add_team {
    is_allowed = may_list and not @paper.names.has(name)
    if @send(role, is_allowed, (edit db, edit tx) => {
      new_id = teams.add(edit db, edit tx, id, name)
    }) {
      @team_ids[name] = new_id
      @paper.names = (@paper.names + [Text(name)]).sorted()
    }
  } else if step is :add_game {
    is_allowed = may_use and @paper.names.has(other) and name != other
    if @send(role, is_allowed, (edit db, edit tx) => {
      new_id = games.add(edit db, edit tx, id, team_id, other_id, Slot { round: 1 })
    }) {
      @paper.games.push(Fixture { home: name, away: other })
      @extras.push(Extra { id: new_id })
    }
  } else {
    seen = Seen.of(ListedTeam { id: team_id, name, pool: :a })
    is_allowed = may_use and @paper.scores(name, @paper.names).is_empty()
    if @send(role, is_allowed, (edit db, edit tx) => teams.remove(edit db, edit tx, id, seen)) {
      @paper.names.retain(it => it != name)
      for i in reverse 0..@extras.size {
        if @paper.games[i].home == name or @paper.games[i].away == name { @drop_game(i) }
      }
    }
  }
}

fn Run.drop_game(edit self, at: Int) { _ = (@paper.games.remove(at), @extras.remove(at)) }

fn Run.change_game(edit self, step: Step, role: Role, at: Int) {
  (id, game_id, was) = (copy @id, copy @extras[at].id, @paper.games[at].score)
  score = model.random_score(edit @rng, 1)
  match step {
    :enter | :clear => {
      // Now and then the screen is a revision behind, or claims to be one ahead.
      seen = @extras[at].revision + [0, 0, 0, 0, 0, 0, -1, 1][@rng.below(8)]
      is_allowed = role is not :coach
        and seen == @extras[at].revision
        and (step is :enter or not @paper.is_ended)
      is_saved = @send(role, is_allowed, (edit db, edit tx) => if step is :enter {
        scores.enter(edit db, edit tx, id, game_id, Seen.of(seen), score)
      } else {
        scores.clear(edit db, edit tx, id, game_id, Seen.of(seen))
      })

      now = if step is :enter { some(score) } else { none }
      if is_saved and now != was {
        @paper.games[at].score = now
        @extras[at].revision += 1
      }
    }
    :remove_game => {
      seen = Seen.of(games.one(@db, id, game_id))
      is_allowed = role is :director and was is none
      if @send(role, is_allowed, (edit db, edit tx) => games.remove(edit db, edit tx, id, seen)) {
        @drop_game(at)
      }
    }
    :try_score => if @send(
      role,
      was is none,
      (edit db, edit tx) => trials.try_score(edit db, edit tx, id, game_id, score),
    ) {
      @extras[at].tried[role.name] = score
    }
    :forget => {
      _ = @send(role, true, (edit db, edit tx) => trials.forget(edit db, edit tx, id, game_id))
      _ = @extras[at].tried.swap_remove(role.name)
    }
    else => {
      _ = @send(role, true, (edit db, edit tx) => trials.forget_all(edit db, edit tx, id))
      for edit extra in @extras { _ = extra.tried.swap_remove(role.name) }
    }
  }
}

fn Run.change_draws(edit self, step: Step, role: Role) {
  level = Paper { ..@paper, draws: [] }.blocks().filter(block => block.size > 1)
  block = if @rng.chance(0.8) {
    @rng.choice(level)
  } else {
    some(@rng.sample(@paper.names, min(2, @paper.names.size)))
  }

  names = @rng.sample(block else return, block?.size else 0)
  (id, ids) = (copy @id, names.map(name => copy @team_ids[name]))
  if step is :record_draw {
    is_drawn = @paper.draws.any(draw => draw.sorted() == names.sorted())
    is_allowed =
      role is :director and @paper.is_ended and level.has(names.sorted()) and not is_drawn
    if @send(role, is_allowed, (edit db, edit tx) => lots.record(edit db, edit tx, id, ids)) {
      @paper.draws.retain(draw => not draw.any(name => names.has(name)))
      @paper.draws.push(names)
    }
  } else {
    drawn = List.filled_by(ids.size, i => ListedTeam {
      id: ids[i],
      name: TeamName.of(names[i]) else panic("it's short"),
      pool: :a,
    })

    seen = Seen.of(lots.Deadlock { pool: :a, place: 1, teams: drawn, is_drawn: true })
    is_allowed = role is :director and @paper.draws.has(names)
    if @send(role, is_allowed, (edit db, edit tx) => lots.withdraw(edit db, edit tx, id, seen)) {
      @paper.draws.retain(draw => draw != names)
    }
  }
}

fn Run.change_play(edit self, step: Step, role: Role) {
  (id, seen) = (copy @id, Seen.of(access.tournament(@db, @id).play))
  if step is :end_play {
    is_allowed = role is :director and @paper.is_all_played()
    if @send(role, is_allowed, (edit db, edit tx) => ending.end_play(edit db, edit tx, id)) {
      @paper.is_ended = true
    }
  } else if @send(
    role,
    role is :director,
    (edit db, edit tx) => ending.reopen_play(edit db, edit tx, id, seen),
  ) {
    @paper.is_ended = false
    @paper.draws = []
  }
}

fn Run.compare(self) {
  official = standings.official(@db, @id)
  expect official.is_ended == @paper.is_ended
  expect official.pools[0].is_final
    == (@paper.is_ended and @paper.blocks().all(block => block.size == 1))
  expect figures(official.pools[0].standings.rows) == figures(generated.expected_rows(@paper))
  expect games.list(@db, @id).map(game => (copy game.id, game.score, game.revision))
    == List.filled_by(
      @extras.size,
      i => (copy @extras[i].id, @paper.games[i].score, @extras[i].revision),
    )

  for role in Role.all {
    var tried = copy @paper
    for i, extra in @extras {
      if tried.games[i].score is none and extra.tried.get(role.name) is some(score) {
        tried.games[i].score = score
      }
    }

    rows = trials.mine(backend.fake_user(role.name), @db, @id).pools[0].standings.rows
    expect figures(rows) == figures(generated.expected_rows(tried))
  }
}

// The server chooses the teams' ids, and reasons.tests has the sentences.
fn figures(rows: [Row]) -> List<Row> { rows.map(row => Row { ..row, id: "", reason: none }) }

fn started(seed: u32) -> Run {
  var db = state.empty(), tx = saved_state.fake_tx("director", Moment.epoch(), Role.director.rank())
  id = tournaments.create(edit db, edit tx, "Cup")
  Run { db, id, rng: random.new(seed) }
}

fn Run.take_random_step(edit self) { @take_step(likely_steps[@rng.below(likely_steps.size)]) }

test "a long run of changes is accepted, refused and shown as it is on paper" (seed: u32) {
  var run = started(seed)
  for _ in 0..200 {
    run.take_random_step()
    run.compare()
  }
}

test "after any run, entering the scores that a coach tried gives the table that they saw" (
  seed: u32,
) {
  var run = started(seed)
  for _ in 0..200 {
    run.take_random_step()
    var db = copy run.db, tx = saved_state.fake_tx("coach", Moment.epoch(), Role.coach.rank())
    for game in games.list(db, run.id) {
      if game.score is not none or run.rng.chance(0.2) { continue }
      trials.try_score(edit db, edit tx, run.id, game.id, model.random_score(edit run.rng, 1))
    }

    trial = trials.mine(backend.fake_user("coach"), db, run.id)
    tx = saved_state.fake_tx("official", Moment.epoch(), Role.official.rank())
    for game in trial.open_games {
      scores.enter(
        edit db,
        edit tx,
        run.id,
        game.id,
        Seen.of(game.revision),
        game.score else continue,
      )
    }

    expect standings.official(db, run.id).pools[0].standings == trial.pools[0].standings
  }
}

test "those runs record draws, which later stop counting" {
  var counting = 0, stale = 0
  for seed in 0..20 {
    var run = started(u32(seed))
    for _ in 0..200 {
      run.take_random_step()
      if run.paper.draws.is_empty() { continue }
      if run.paper.places() == Paper { ..run.paper, draws: [] }.places() {
        stale += 1
      } else {
        counting += 1
      }
    }
  }

  expect counting > 50 and stale > 50
}

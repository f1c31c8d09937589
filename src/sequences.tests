// Makes a long run of changes through the mutations, and the same changes on paper. After each one,
// the two have to agree on whether it was allowed, and on every table.
import calls { Edit, Seen }
import random
import server/backend { Tx }
import server/saved_state
import ../share/format { Format, Pool }
import ../share/listed { ListedTeam, Round, Slot, TeamName }
import ../share/pairs { TeamIds }
import ../share/score { KnockoutScore, Score, Side }
import ../share/stage { Stage }
import ../share/tiebreak { TiebreakOrder, usual_order }
import ./access
import ./cup { sight_of }
import ./ending
import ./games
import ./generated
import ./knockout
import ./knockout_scores
import ./lots
import ./model { Fixture, Meeting, Paper }
import ./records
import ./roles { Role }
import ./scores { Sight }
import ./seeding { Pairing }
import ./standings { Row }
import ./state { State }
import ./teams
import ./tournaments
import ./trials

type Step =
  | add_team
  | remove_team
  | add_game
  | remove_game
  | reorder
  | enter
  | clear
  | try_score
  | forget
  | forget_all
  | record_draw
  | withdraw_draw
  | end_play
  | reopen_play

// Scores and draws come up most, so that tournaments often finish with teams level.
const likely_steps: List<Step> =
  Step.all + [:enter, :enter, :enter, :enter, :end_play, :record_draw, :record_draw]

const team_names: List<TeamName> = [
  "Ants", "Bats", "Cats", "Dogs", "Elks", "Foxes", "Gulls", "Hares", "Jays",
]

// What's kept of a game beside the paper. `tried` has each person's trial score, with the teams
// that it was tried for, and `history` is as it's read out, oldest first.
data Extra {
  id: Text,
  round: Round = 1,
  revision: Int = 0,
  tried: Map<Text, Fixture> = Map(),
  history: List<Text> = [],
}

// Each role has one person, who goes by its name. `extras` is in the order of the paper's games.
type Run {
  db: State,
  id: Text,
  rng: random.Rng,
  paper: Paper = Paper { order: usual_order, names: [] },
  extras: List<Extra> = [],
  team_ids: Map<Text, Text> = Map(),
  seconds: Int = 0,
  name_count: Int = 4,  // How many of the team names it uses.
  most_goals: Int = 1,
  has_started: Bool = false,
  knockout_revisions: Map<Text, Int> = Map(),
}

// Sends a mutation as the store would, and expects it to be accepted just when it's allowed.
fn Run.send<E>(
  edit self,
  role: Role,
  is_allowed: Bool,
  mutation: fn(edit State, edit Tx) fails E,
) -> Bool {
  @seconds += 1
  var after = copy @db
  var tx = saved_state.fake_tx(role.name, Moment.epoch() + 1s * @seconds, role.rank())
  mutation(edit after, edit tx) catch _ {
    expect not is_allowed
    return false
  }

  expect is_allowed
  saved_state.run_rules(@db, after, edit tx)
  expect tx.broken_rule is none
  @db = after
  true
}

fn Run.random_role(edit self) -> Role {
  if @rng.chance(0.7) { :director } else if @rng.chance(0.5) { :official } else { :coach }
}

// Once the knockout has started, a change has to leave every seed as it is.
fn Run.keeps_seeds(self, changed: Paper) -> Bool {
  not @has_started or changed.seeds() == @paper.seeds()
}

fn Run.take_step(edit self, step: Step) {
  role = @random_role()
  match step {
    :add_team | :remove_team | :add_game => @change_teams(step, role)
    :record_draw | :withdraw_draw => @change_draws(step, role)
    :end_play | :reopen_play => @change_play(step, role)
    :reorder => {
      (id, was) = (copy @id, copy @paper.order)
      order = TiebreakOrder.of(@rng.sample(usual_order, 3)) else panic("it has each tiebreak")
      is_allowed = role is :director and @keeps_seeds(Paper { ..@paper, order })
      if @send(role, is_allowed, (edit db, edit tx) => {
        _ = tournaments.order_tiebreaks(edit db, edit tx, id, Edit.of(was, order))
      }) {
        @paper.order = order
      }
    }
    else => if not @extras.is_empty() { @change_game(step, role, @rng.below(@extras.size)) }
  }
}

fn Run.change_teams(edit self, step: Step, role: Role) {
  (id, name, other) =
    (copy @id, team_names[@rng.below(@name_count)], team_names[@rng.below(@name_count)])
  (team_id, other_id) =
    (copy @team_ids.get(name) else "gone", copy @team_ids.get(other) else "gone")
  may_list = role is :director and not @paper.is_ended
  may_use = may_list and @paper.names.has(name)
  var new_id = ""
  if step is :add_team {
    pool = @rng.below(@paper.pool_count)
    is_allowed = may_list and not @paper.names.has(name)
    if @send(role, is_allowed, (edit db, edit tx) => {
      new_id = teams.add(edit db, edit tx, id, name, pool: Pool.all[pool])
    }) {
      @team_ids[name] = new_id
      @paper.pools[name] = pool
      @paper.names = (@paper.names + [Text(name)]).sorted()
    }
  } else if step is :add_game {
    is_allowed = may_use
      and @paper.names.has(other)
      and name != other
      and @paper.pool_of(name) == @paper.pool_of(other)
    if @send(role, is_allowed, (edit db, edit tx) => {
      new_id = games.add(edit db, edit tx, id, team_id, other_id, Slot { round: 1 })
    }) {
      @paper.games.push(Fixture { home: name, away: other })
      @extras.push(Extra { id: new_id })
    }
  } else {
    seen = Seen.of(ListedTeam { id: team_id, name, pool: Pool.all[@paper.pool_of(name)] })
    is_allowed = may_use and @paper.scores(name, @paper.names).is_empty()
    if @send(role, is_allowed, (edit db, edit tx) => teams.remove(edit db, edit tx, id, seen)) {
      @paper.names.retain(it => it != name)
      for i in reverse 0..@extras.size {
        if @paper.games[i].home == name or @paper.games[i].away == name { @drop_game(i) }
      }
    }
  }
}

fn Run.drop_game(edit self, at: Int) { _ = (@paper.games.remove(at), @extras.remove(at)) }

fn Run.teams_of(self, at: Int) -> TeamIds {
  TeamIds { home: @team_ids[@paper.games[at].home], away: @team_ids[@paper.games[at].away] }
}

fn Run.change_game(edit self, step: Step, role: Role, at: Int) {
  (id, game_id, was) = (copy @id, copy @extras[at].id, @paper.games[at].score)
  (score, shown) = (model.random_score(edit @rng, @most_goals), @teams_of(at))
  match step {
    :enter | :clear => {
      // Now and then the screen is a revision behind, or claims to be one ahead.
      revision = @extras[at].revision + [0, 0, 0, 0, 0, 0, -1, 1][@rng.below(8)]
      seen = Seen.of(Sight { teams: shown, revision })
      var changed = copy @paper
      changed.games[at].score = score
      is_allowed = role is not :coach
        and @keeps_seeds(changed)
        and revision == @extras[at].revision
        and (step is :enter or not @paper.is_ended)
      is_saved = @send(role, is_allowed, (edit db, edit tx) => if step is :enter {
        scores.enter(edit db, edit tx, id, game_id, seen, score)
      } else {
        scores.clear(edit db, edit tx, id, game_id, seen)
      })

      now = if step is :enter { some(score) } else { none }
      if is_saved and now != was {
        @paper.games[at].score = now
        @extras[at].revision += 1
        @extras[at].history.push(
          now?.spoken(@paper.games[at].home, @paper.games[at].away) else "cleared"
        )
      }
    }
    :remove_game => {
      seen = Seen.of(games.one(@db, id, game_id))
      is_allowed = role is :director and was is none
      if @send(role, is_allowed, (edit db, edit tx) => games.remove(edit db, edit tx, id, seen)) {
        @drop_game(at)
      }
    }
    :try_score => if @send(
      role,
      was is none,
      (edit db, edit tx) => trials.try_score(edit db, edit tx, id, game_id, shown, score),
    ) {
      @extras[at].tried[role.name] = Fixture { ..@paper.games[at], score }
    }
    :forget => {
      _ = @send(role, true, (edit db, edit tx) => trials.forget(edit db, edit tx, id, game_id))
      _ = @extras[at].tried.swap_remove(role.name)
    }
    else => {
      _ = @send(role, true, (edit db, edit tx) => trials.forget_all(edit db, edit tx, id))
      for edit extra in @extras { _ = extra.tried.swap_remove(role.name) }
    }
  }
}

fn Run.change_draws(edit self, step: Step, role: Role) {
  level =
    pools(Paper { ..@paper, draws: [] }).flat_map(it => it.blocks()).filter(block => block.size > 1)
  block = if @rng.chance(0.8) {
    @rng.choice(level)
  } else {
    some(@rng.sample(@paper.names, min(2, @paper.names.size)))
  }

  names = @rng.sample(block else return, block?.size else 0)
  (id, ids) = (copy @id, names.map(name => copy @team_ids[name]))
  if step is :record_draw {
    is_drawn = @paper.draws.any(draw => draw.sorted() == names.sorted())
    is_allowed =
      role is :director and @paper.is_ended and level.has(names.sorted()) and not is_drawn
    if @send(role, is_allowed, (edit db, edit tx) => lots.record(edit db, edit tx, id, ids)) {
      @paper.draws.retain(draw => not draw.any(name => names.has(name)))
      @paper.draws.push(names)
    }
  } else {
    drawn = List.filled_by(ids.size, i => ListedTeam {
      id: ids[i],
      name: TeamName.of(names[i]) else panic("it's short"),
      pool: :a,
    })

    seen = Seen.of(lots.Deadlock { pool: :a, place: 1, teams: drawn, is_drawn: true })
    is_allowed = role is :director
      and @paper.draws.has(names)
      and @keeps_seeds(Paper { ..@paper, draws: @paper.draws.filter(draw => draw != names) })
    if @send(role, is_allowed, (edit db, edit tx) => lots.withdraw(edit db, edit tx, id, seen)) {
      @paper.draws.retain(draw => draw != names)
    }
  }
}

fn Run.change_play(edit self, step: Step, role: Role) {
  (id, seen) = (copy @id, Seen.of(access.tournament(@db, @id).play))
  if step is :end_play {
    is_allowed = role is :director and @paper.is_all_played()
    if @send(role, is_allowed, (edit db, edit tx) => ending.end_play(edit db, edit tx, id)) {
      @paper.is_ended = true
    }
  } else if @send(
    role,
    role is :director and not @has_started,
    (edit db, edit tx) => ending.reopen_play(edit db, edit tx, id, seen),
  ) {
    @paper.is_ended = false
    @paper.draws = []
  }
}

// Gives a game any two teams, and then sends a score from a screen that has the ones that it had.
fn Run.set_teams(edit self, role: Role, at: Int) {
  (id, game_id, was) = (copy @id, copy @extras[at].id, @teams_of(at))
  (home, away) = if @rng.chance(0.3) {
    (copy @paper.games[at].away, copy @paper.games[at].home)
  } else {
    (Text(team_names[@rng.below(@name_count)]), Text(team_names[@rng.below(@name_count)]))
  }

  chosen = TeamIds { home: @team_ids.get(home) else "gone", away: @team_ids.get(away) else "gone" }

  is_allowed = role is :director
    and @paper.games[at].score is none
    and @paper.names.has(home)
    and @paper.names.has(away)
    and home != away
    and @paper.pool_of(home) == @paper.pool_of(away)
  before = copy @db
  if not @send(role, is_allowed, (edit db, edit tx) => {
    _ = games.set_teams(edit db, edit tx, id, game_id, Edit.of(was, chosen))
  }) {
    return
  }

  if chosen == was {
    expect @db.games.get((id, game_id)) == before.games.get((id, game_id))
    return
  }

  @paper.games[at] = Fixture { home, away }
  (seen, score) =
    (Seen.of(Sight { teams: was, revision: @extras[at].revision }), Score { home: 1, away: 0 })
  _ = @send(
    :official,
    false,
    (edit db, edit tx) => scores.enter(edit db, edit tx, id, game_id, seen, score),
  )
  _ = @send(
    :coach,
    false,
    (edit db, edit tx) => trials.try_score(edit db, edit tx, id, game_id, was, score),
  )
}

// ## Pools and the knockout

type EventStep =
  | set_format
  | move_team
  | add_round_robin
  | start
  | cancel
  | enter_result
  | clear_result

fn pools(paper: Paper) -> List<Paper> { List.filled_by(paper.pool_count, pool => paper.pool(pool)) }

fn Run.take_event_step(edit self, step: EventStep, role: Role) {
  (id, is_director) = (copy @id, role is :director)
  match step {
    :set_format => {
      // A pool that's added stays empty, and so keeps the knockout from starting.
      pool_count = if @rng.chance(0.7) { @paper.pool_count } else { [1, 2, 4][@rng.below(3)] }
      @set_format(role, pool_count, [0, 2, 4, 8, 8][@rng.below(5)])
    }
    :move_team => {
      name = @rng.choice(@paper.names) else return
      (team_id, from, to) = (copy @team_ids[name], @paper.pool_of(name), @rng.below(4))
      is_free =
        not @paper.is_ended and not @paper.games.any(it => it.home == name or it.away == name)
      is_allowed = is_director and (to == from or (is_free and to < @paper.pool_count))
      if @send(role, is_allowed, (edit db, edit tx) => {
        _ = teams.move(edit db, edit tx, id, team_id, Edit.of(Pool.all[from], Pool.all[to]))
      }) {
        @paper.pools[name] = to
      }
    }
    :add_round_robin => @add_round_robin(role)
    :start => {
      is_ready = @paper.is_ended and @paper.knockout_size > 0 and not @paper.seeds().has(none)
      if @send(
        role,
        is_director and is_ready,
        (edit db, edit tx) => knockout.start(edit db, edit tx, id),
      ) {
        @has_started = true
      }
    }
    :cancel => {
      is_allowed = is_director and @paper.knockout_scores.size == 0
      if @send(role, is_allowed, (edit db, edit tx) => knockout.cancel(edit db, edit tx, id)) {
        @has_started = false
      }
    }
    :enter_result | :clear_result => @change_result(step, role)
  }
}

fn Run.set_format(edit self, role: Role, pool_count: Int, knockout_size: Int) {
  if knockout_size % pool_count != 0 { return }  // A Format can't hold this.
  (id, was) =
    (copy @id, Format { pool_count: @paper.pool_count, knockout_size: @paper.knockout_size })
  format = Format { pool_count, knockout_size }
  is_allowed = role is :director
    and @paper.names.all(name => @paper.pool_of(name) < pool_count)
    and (pool_count == was.pool_count or not @paper.is_ended)
    and (knockout_size == was.knockout_size or not @has_started)
  if @send(role, is_allowed, (edit db, edit tx) => {
    _ = tournaments.set_format(edit db, edit tx, id, Edit.of(was, format))
  }) {
    @paper.pool_count = pool_count
    @paper.knockout_size = knockout_size
  }
}

// The server arranges the games, so they're copied to the paper once they've been checked.
fn Run.add_round_robin(edit self, role: Role) {
  id = copy @id
  is_allowed =
    role is :director and not @paper.is_ended and pools(@paper).any(it => it.names.size > 1)
  if not @send(role, is_allowed, (edit db, edit tx) => {
    _ = games.add_round_robin(edit db, edit tx, id)
  }) {
    return
  }

  for game in games.list(@db, id)[@extras.size..] {
    (home, away) = (game.home.name, game.away.name)
    expect @paper.pool_of(home) == @paper.pool_of(away) and not have_game(@paper, home, away)
    @paper.games.push(Fixture { home, away })
    @extras.push(Extra { id: game.id, round: game.slot.round })
  }

  for pool in pools(@paper) {
    expect pool.names.all(a => pool.names.all(b => a == b or have_game(pool, a, b)))
  }
}

fn have_game(paper: Paper, a: Str, b: Str) -> Bool {
  paper.games.any(it => (it.home == a and it.away == b) or (it.home == b and it.away == a))
}

// A change is allowed if it leaves every other game that has a score with the teams that it had.
fn Run.change_result(edit self, step: EventStep, role: Role) {
  meetings = @paper.meetings()
  next = meetings.first_where(it => not @paper.knockout_scores.has(it.name))
  meeting = (if @rng.chance(0.3) { next } else { @rng.choice(meetings) }) else return
  (id, stage) = (copy @id, Stage.from_name(meeting.name) else panic("it's named as a stage"))
  goals = model.random_score(edit @rng, 2)
  is_level = goals.home == goals.away
  side = if is_level == @rng.chance(0.9) { @rng.choice(Side.all) } else { none }
  is_valid = step is :clear_result or is_level == (side is not none)

  var changed = copy @paper
  _ = changed.knockout_scores.swap_remove(meeting.name)
  if step is :enter_result and is_valid {
    changed.knockout_scores[meeting.name] = KnockoutScore { goals, extra_throws: side }
  }

  // Now and then the screen is a revision behind, or has another team.
  (is_behind, is_mistaken) = (@rng.chance(0.05), @rng.chance(0.05))
  away = if is_mistaken { meeting.home } else { meeting.away }
  seen = Seen.of(Sight {
    teams: TeamIds {
      home: @team_ids.get(meeting.home else "") else "",
      away: @team_ids.get(away else "") else "",
    },
    revision: (@knockout_revisions.get(meeting.name) else 0) - Int(is_behind),
  })

  later = changed.meetings()
  is_allowed = role is not :coach
    and @has_started
    and is_valid
    and not is_behind
    and not is_mistaken
    and meeting.home is not none
    and meeting.away is not none
    and meetings.all(it => later.has(it) or not @paper.knockout_scores.has(it.name))
  if not @send(role, is_allowed, (edit db, edit tx) => if step is :enter_result {
    knockout_scores.enter(edit db, edit tx, id, stage, seen, goals, side)
  } else {
    knockout_scores.clear(edit db, edit tx, id, stage, seen)
  }) {
    return
  }

  if changed.knockout_scores != @paper.knockout_scores {
    @knockout_revisions.get_or_insert(meeting.name, 0) += 1
  }

  @paper = changed
}

// ## Comparing

fn Run.compare(self) {
  official = standings.official(@db, @id)
  expect official.is_ended == @paper.is_ended and official.has_knockout_started == @has_started
  expect official.pools.map(table => table.is_final)
    == pools(@paper).map(pool => @paper.is_ended and pool.blocks().all(block => block.size == 1))
  expect official.pools.map(table => figures(table.standings.rows)) == expected_figures(@paper)
  expect as_meetings(official.pairings) == @first_meetings(@paper)
  expect games.list(@db, @id)
      .map(game => (game.slot.round, copy game.id, game.score, game.revision))
    == List
      .filled_by(
        @extras.size,
        i => (@extras[i].round, copy @extras[i].id, @paper.games[i].score, @extras[i].revision),
      )
      .sorted_by(game => game.0)

  for i, extra in @extras {
    expect games.one(@db, @id, extra.id).team_ids() == @teams_of(i)
    expect scores.history(@db, @id, extra.id)
        .reversed()
        .map(line => line.score?.spoken(line.names.home, line.names.away) else "cleared")
      == extra.history
  }

  for role in Role.all {
    var tried = copy @paper
    for i, extra in @extras {
      fixture = extra.tried.get(role.name) else continue
      game = @paper.games[i]
      if game.score is none
          and [game.home, game.away].all(it => it == fixture.home or it == fixture.away) {
        tried.games[i] = fixture
      }
    }

    trial = trials.mine(backend.fake_user(role.name), @db, @id)
    expect trial.pools.map(table => figures(table.standings.rows)) == expected_figures(tried)
    expect as_meetings(trial.pairings) == @first_meetings(tried)
  }

  @compare_knockout()
}

// The paper has no saved seeds, but works every game's teams out from the pool games.
fn Run.compare_knockout(self) {
  followed = knockout.follow(@db, @id)
  meetings = if @has_started { @paper.meetings() } else { [] }
  expect as_meetings(followed.games.map(it => Pairing {
    stage: it.stage,
    home: it.home,
    away: it.away,
  })) == meetings

  for game in followed.games {
    expect game.score == @paper.knockout_scores.get(game.stage.name)
    expect game.revision == (@knockout_revisions.get(game.stage.name) else 0)
  }

  (gold, silver) = meetings.last().map(it => @paper.winner_and_loser(it)) else (none, none)
  bronze = meetings.first_where(it => it.name == "bronze").map(it => @paper.winner_and_loser(it))
    else (none, none)
  medals = followed.medals
  expect medals.gold?.name == gold
    and medals.silver?.name == silver
    and medals.bronze?.name == bronze.0
}

fn Run.first_meetings(self, paper: Paper) -> List<Meeting> {
  if @has_started { [] } else { paper.meetings()[..paper.knockout_size / 2] }
}

fn as_meetings(pairings: [Pairing]) -> List<Meeting> {
  pairings.map(it => Meeting {
    name: it.stage.name,
    home: it.home.team?.name,
    away: it.away.team?.name,
  })
}

fn expected_figures(paper: Paper) -> List<List<Row>> {
  pools(paper).map(pool => figures(generated.expected_rows(pool)))
}

// The server chooses the teams' ids, and reasons.tests has the sentences.
fn figures(rows: [Row]) -> List<Row> { rows.map(row => Row { ..row, id: "", reason: none }) }

fn started(seed: u32) -> Run {
  var db = state.empty(), tx = saved_state.fake_tx("director", Moment.epoch(), Role.director.rank())
  id = tournaments.create(edit db, edit tx, "Cup")
  Run { db, id, rng: random.new(seed) }
}

fn Run.take_random_step(edit self) { @take_step(likely_steps[@rng.below(likely_steps.size)]) }

// A game is often tried, scored or cleared just before its teams are changed.
fn Run.take_step_among_changes(edit self) {
  if @rng.chance(0.6) { return @take_random_step() }
  if @extras.is_empty() {
    return @take_step(if @rng.chance(0.5) { :add_team } else { :add_game })
  }

  at = @rng.below(@extras.size)
  for step in [Step.try_score, :enter, :clear] {
    if @rng.chance(0.4) { @change_game(step, @random_role(), at) }
  }

  @set_teams(@random_role(), at)
}

test "a long run of changes is accepted, refused and shown as it is on paper" (seed: u32) {
  var run = started(seed)
  for _ in 0..200 {
    run.take_random_step()
    run.compare()
  }
}

test "after any run, entering the scores that a coach tried gives the table that they saw" (
  seed: u32,
) {
  var run = started(seed)
  has_changes = each(false, true)
  for _ in 0..200 {
    if has_changes { run.take_step_among_changes() } else { run.take_random_step() }
    var db = copy run.db, tx = saved_state.fake_tx("coach", Moment.epoch(), Role.coach.rank())
    for game in games.list(db, run.id) {
      if game.score is not none or run.rng.chance(0.2) { continue }
      score = model.random_score(edit run.rng, 1)
      trials.try_score(edit db, edit tx, run.id, game.id, game.team_ids(), score)
    }

    trial = trials.mine(backend.fake_user("coach"), db, run.id)
    tx = saved_state.fake_tx("official", Moment.epoch(), Role.official.rank())
    for game in trial.open_games {
      scores.enter(edit db, edit tx, run.id, game.id, sight_of(game), game.score else continue)
    }

    expect standings.official(db, run.id).pools[0].standings == trial.pools[0].standings
  }
}

test "a run in which games keep changing teams is accepted, refused and shown as it is on paper" (
  seed: u32,
) {
  set_time_limit(2m)
  var run = if seed % 2 == 0 { started(seed) } else { started_event(seed) }
  for _ in 0..200 {
    run.take_step_among_changes()
    run.compare()
  }
}

test "the long runs record draws, which later stop counting" {
  var counting = 0, stale = 0
  for seed in 0..20 {
    var run = started(u32(seed))
    for _ in 0..200 {
      run.take_random_step()
      if run.paper.draws.is_empty() { continue }
      if run.paper.places() == Paper { ..run.paper, draws: [] }.places() {
        stale += 1
      } else {
        counting += 1
      }
    }
  }

  expect counting > 50 and stale > 50
}

test "the runs that change teams reach games that have a history, or a trial score" {
  var with_history = 0, with_trial = 0
  for seed in 0..20 {
    var run = started(u32(seed))
    for _ in 0..200 { run.take_step_among_changes() }
    for extra in run.extras {
      earlier = run.db.games.get((run.id, extra.id))?.earlier else []
      with_history += earlier.count(it => it.revision > 0)
      with_trial += Int(not earlier.is_empty() and extra.tried.size > 0)
    }
  }

  expect with_history > 10 and with_trial > 10
}

// Most steps move the event on, so that most runs get well into the knockout. The rest are any at
// all.
fn Run.take_step_in_event(edit self) {
  if @rng.chance(0.2) { return @take_random_step() }
  if @rng.chance(0.2) {
    return @take_event_step(EventStep.all[@rng.below(EventStep.all.size)], @random_role())
  }

  if @has_started {
    if @rng.chance(0.2) {
      return @take_step([Step.enter, :enter, :reorder, :withdraw_draw][@rng.below(4)])
    }

    return @take_event_step(
      if @rng.chance(0.2) { :clear_result } else { :enter_result },
      @random_role(),
    )
  }

  if @paper.games.find_where(game => game.score is none) is some(at) {
    @change_game(if @rng.chance(0.2) { :try_score } else { :enter }, :official, at)
  } else if not @paper.is_ended {
    @take_event_step(:add_round_robin, :director)
    @take_step(:end_play)
  } else {
    @take_step(:record_draw)
    @take_event_step(:start, :director)
    if not @has_started and @rng.chance(0.2) { @take_event_step(:set_format, :director) }
  }
}

// Nine teams are dealt into the pools.
fn started_event(seed: u32) -> Run {
  var run = Run { ..started(seed), name_count: team_names.size, most_goals: 2 }
  (pool_count, size) = [(1, 2), (1, 8), (2, 2), (2, 4), (2, 8), (4, 4), (4, 8)][run.rng.below(7)]
  run.set_format(:director, pool_count, size)
  for i, name in team_names {
    run.db.teams.insert((run.id, name), records.Team { name, pool: Pool.all[i % pool_count] })
    run.team_ids[name] = name
    run.paper.names.push(name)
    run.paper.pools[name] = i % pool_count
  }

  run
}

test "a whole event is accepted, refused and shown as it is on paper" (seed: u32) {
  set_time_limit(2m)
  var run = started_event(seed)
  for _ in 0..150 {
    run.take_step_in_event()
    run.compare()
  }
}

test "the runs of whole events often reach the medals, in each size of knockout" {
  var sizes = List<Int>()
  for seed in 0..30 {
    var run = started_event(u32(seed))
    for _ in 0..150 {
      run.take_step_in_event()
      if run.paper.knockout_scores.has("final") {
        sizes.push(run.paper.knockout_size)
        break
      }
    }
  }

  expect sizes.size >= 15 and sizes.has(2) and sizes.has(4) and sizes.has(8)
}

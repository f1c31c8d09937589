// The steps that change a tournament's format, tiebreaks, teams and games.
import calls { Edit, Seen }
import ../../share/format { Format, Pool }
import ../../share/listed { ListedTeam, Slot }
import ../../share/pairs { TeamIds }
import ../../share/score { Score }
import ../../share/tiebreak { TiebreakOrder, usual_order }
import ../games
import ../model { Fixture, Paper }
import ../roles { Role }
import ../scores { Sight }
import ../teams
import ../tournaments
import ../trials
import ./run { each_pool, GameNotes, Run }

pub fn set_random_format(edit run: Run, role: Role) {
  // A pool that's added stays empty, and so keeps the knockout from starting.
  pool_count = if run.rng.chance(0.7) { run.paper.pool_count } else { [1, 2, 4][run.rng.below(3)] }
  knockout_size = [0, 2, 4, 8, 8][run.rng.below(5)]
  if knockout_size % pool_count != 0 { return }  // A Format can't hold this.
  set_format(edit run, role, Format { pool_count, knockout_size })
}

pub fn set_format(edit run: Run, role: Role, format: Format) {
  was = Format { pool_count: run.paper.pool_count, knockout_size: run.paper.knockout_size }
  is_allowed = role is :director
    and run.paper.names.all(name => run.paper.pool_of(name) < format.pool_count)
    and (format.pool_count == was.pool_count or not run.paper.is_ended)
    and (format.knockout_size == was.knockout_size or not run.has_knockout_started)
  if run.send(role, is_allowed, (edit db, edit tx, id) => {
    _ = tournaments.set_format(edit db, edit tx, id, Edit.of(was, format))
  }) {
    run.paper.pool_count = format.pool_count
    run.paper.knockout_size = format.knockout_size
  }
}

pub fn order_tiebreaks(edit run: Run, role: Role) {
  order = TiebreakOrder.of(run.rng.sample(usual_order, 3)) else panic("it has each tiebreak")
  change = Edit.of(run.paper.order, order)
  is_allowed = role is :director and run.keeps_seeds(Paper { ..run.paper, order })
  if run.send(role, is_allowed, (edit db, edit tx, id) => {
    _ = tournaments.order_tiebreaks(edit db, edit tx, id, change)
  }) {
    run.paper.order = order
  }
}

// ## Teams

fn may_list(run: Run, role: Role) -> Bool { role is :director and not run.paper.is_ended }

pub fn add_team(edit run: Run, role: Role) {
  (name, pool) = (run.random_name(), run.rng.below(run.paper.pool_count))
  is_allowed = may_list(run, role) and not run.paper.names.has(name)
  var team_id = ""
  if run.send(role, is_allowed, (edit db, edit tx, id) => {
    team_id = teams.add(edit db, edit tx, id, name, pool: Pool.all[pool])
  }) {
    run.team_ids[name] = team_id
    run.paper.pools[name] = pool
    run.paper.names = (run.paper.names + [Text(name)]).sorted()
  }
}

pub fn move_team(edit run: Run, role: Role) {
  name = run.rng.choice(run.paper.names) else return
  (team_id, from, to) = (run.team_id(name), run.paper.pool_of(name), run.rng.below(4))
  is_free = not run.paper.is_ended and not run.paper.games.any(game => plays_in(name, game))
  is_allowed = role is :director and (to == from or (is_free and to < run.paper.pool_count))
  if run.send(role, is_allowed, (edit db, edit tx, id) => {
    _ = teams.move(edit db, edit tx, id, team_id, Edit.of(Pool.all[from], Pool.all[to]))
  }) {
    run.paper.pools[name] = to
  }
}

pub fn remove_team(edit run: Run, role: Role) {
  name = run.random_name()
  pool = Pool.all[run.paper.pool_of(name)]
  seen = Seen.of(ListedTeam { id: run.team_id(name), name, pool })
  is_allowed = may_list(run, role)
    and run.paper.names.has(name)
    and run.paper.scores(name, run.paper.names).is_empty()
  if run.send(
    role,
    is_allowed,
    (edit db, edit tx, id) => teams.remove(edit db, edit tx, id, seen),
  ) {
    run.paper.names.retain(it => it != name)
    for at in reverse 0..run.notes.size {
      if plays_in(name, run.paper.games[at]) { cross_out_game(edit run, at) }
    }
  }
}

// ## Games

fn plays_in(name: Str, game: Fixture) -> Bool { game.home == name or game.away == name }

fn have_game(paper: Paper, a: Str, b: Str) -> Bool {
  paper.games.any(it => (it.home == a and it.away == b) or (it.home == b and it.away == a))
}

fn may_meet(paper: Paper, home: Str, away: Str) -> Bool {
  paper.names.has(home)
    and paper.names.has(away)
    and home != away
    and paper.pool_of(home) == paper.pool_of(away)
}

fn cross_out_game(edit run: Run, at: Int) { _ = (run.paper.games.remove(at), run.notes.remove(at)) }

pub fn add_game(edit run: Run, role: Role) {
  (home, away) = (run.random_name(), run.random_name())
  (home_id, away_id) = (run.team_id(home), run.team_id(away))
  is_allowed = may_list(run, role) and may_meet(run.paper, home, away)
  var game_id = ""
  if run.send(role, is_allowed, (edit db, edit tx, id) => {
    game_id = games.add(edit db, edit tx, id, home_id, away_id, Slot { round: 1 })
  }) {
    run.paper.games.push(Fixture { home, away })
    run.notes.push(GameNotes { id: game_id })
  }
}

// The server arranges the games, so they're copied to the paper once they've been checked.
pub fn add_round_robin(edit run: Run, role: Role) {
  is_allowed = may_list(run, role) and each_pool(run.paper).any(it => it.names.size > 1)
  if not run.send(role, is_allowed, (edit db, edit tx, id) => {
    _ = games.add_round_robin(edit db, edit tx, id)
  }) {
    return
  }

  for game in games.list(run.db, run.id)[run.notes.size..] {
    (home, away) = (game.home.name, game.away.name)
    expect may_meet(run.paper, home, away) and not have_game(run.paper, home, away)
    run.paper.games.push(Fixture { home, away })
    run.notes.push(GameNotes { id: game.id, round: game.slot.round })
  }

  for pool in each_pool(run.paper) {
    expect pool.names.all(a => pool.names.all(b => a == b or have_game(pool, a, b)))
  }
}

pub fn remove_game(edit run: Run, role: Role, at: Int) {
  seen = Seen.of(games.one(run.db, run.id, run.notes[at].id))
  is_allowed = role is :director and run.paper.games[at].score is none
  if run.send(
    role,
    is_allowed,
    (edit db, edit tx, id) => games.remove(edit db, edit tx, id, seen),
  ) {
    cross_out_game(edit run, at)
  }
}

pub fn set_game_teams(edit run: Run, role: Role, at: Int) {
  (game_id, was) = (copy run.notes[at].id, run.teams_in(at))
  (home, away) = if run.rng.chance(0.3) {
    (copy run.paper.games[at].away, copy run.paper.games[at].home)
  } else {
    (Text(run.random_name()), Text(run.random_name()))
  }

  chosen = TeamIds { home: run.team_id(home), away: run.team_id(away) }
  is_allowed =
    role is :director and run.paper.games[at].score is none and may_meet(run.paper, home, away)
  row = run.db.games.get((run.id, game_id))
  if not run.send(role, is_allowed, (edit db, edit tx, id) => {
    _ = games.set_teams(edit db, edit tx, id, game_id, Edit.of(was, chosen))
  }) {
    return
  }

  if chosen == was {
    expect run.db.games.get((run.id, game_id)) == row
  } else {
    run.paper.games[at] = Fixture { home, away }
    expect_no_score_for(edit run, at, was)
  }
}

// Sends an official score and a trial score from screens that still have a game's old teams.
fn expect_no_score_for(edit run: Run, at: Int, old_teams: TeamIds) {
  (game_id, score) = (copy run.notes[at].id, Score { home: 1, away: 0 })
  seen = Seen.of(Sight { teams: old_teams, revision: run.notes[at].revision })
  _ = run.send(:official, false, (edit db, edit tx, id) => {
    scores.enter(edit db, edit tx, id, game_id, seen, score)
  })

  _ = run.send(:coach, false, (edit db, edit tx, id) => {
    trials.try_score(edit db, edit tx, id, game_id, old_teams, score)
  })
}

// How rows have to agree with one another. A reference is tested from both ends, since saving a row
// can break it, and so can removing one.
import ./state { State }

pub fn teams_have_tournaments(before: State, after: State) -> Bool {
  after.teams.all_changes(
    before.teams,
    (key, _, team) => team is none or after.tournaments.has(key.0),
  )
    and after.tournaments.all_changes(before.tournaments, (id, _, tournament) => {
      tournament is not none or after.teams.count_under(id) == 0
    })
}

pub fn games_have_teams(before: State, after: State) -> Bool {
  after.games.all_changes(before.games, (key, _, new_game) => {
    game = new_game else return true
    after.teams.has((key.0, game.home)) and after.teams.has((key.0, game.away))
  })
    and after.teams.all_changes(before.teams, (key, _, team) => {
      team is not none or not after.has_game(key.0, key.1)
    })
}

pub fn teams_have_pools(before: State, after: State) -> Bool {
  after.teams.all_changes(before.teams, (key, _, new_team) => {
    team = new_team else return true
    after.tournaments.get(key.0)?.format.has(team.pool) == true
  })
    and after.tournaments.all_changes(before.tournaments, (id, _, new_tournament) => {
      tournament = new_tournament else return true
      after.teams.all().under(id).values().all(team => tournament.format.has(team.pool))
    })
}

pub fn games_are_within_pools(before: State, after: State) -> Bool {
  after.games.all_changes(before.games, (key, _, new_game) => {
    game = new_game else return true
    after.teams.get((key.0, game.home))?.pool == after.teams.get((key.0, game.away))?.pool
  })
    and after.teams.all_changes(before.teams, (key, old_team, new_team) => {
      (some(was), some(now)) = (old_team, new_team) else return true
      was.pool == now.pool or not after.has_game(key.0, key.1)
    })
}

pub fn scores_have_games(before: State, after: State) -> Bool {
  after.scores.all_changes(
    before.scores,
    (key, _, entry) => entry is none or after.games.has((key.0, key.1)),
  )
    and after.games.all_changes(before.games, (key, _, game) => {
      game is not none or after.scores.count_under(key) == 0
    })
}

pub fn knockouts_have_tournaments(before: State, after: State) -> Bool {
  after.knockout_times.all_changes(
    before.knockout_times,
    (key, _, slot) => slot is none or after.tournaments.has(key.0),
  )
    and after.knockout_scores.all_changes(
      before.knockout_scores,
      (key, _, entry) => entry is none or after.tournaments.has(key.0),
    )
    and after.tournaments.all_changes(before.tournaments, (id, _, tournament) => {
      tournament is not none
        or (after.knockout_times.count_under(id) == 0
          and after.knockout_scores.count_under(id) == 0)
    })
}

// Otherwise what someone tried in private would outlive its tournament, with no way to delete it.
pub fn trials_have_games(before: State, after: State) -> Bool {
  after.trials.all_changes(
    before.trials,
    (key, _, trial) => trial is none or after.games.has((key.0, key.1)),
  )
    and after.games.all_changes(before.games, (key, _, game) => {
      game is not none or after.trials.count_under(key) == 0
    })
}

pub fn revisions_count_up(before: State, after: State) -> Bool {
  after.scores.all_changes(before.scores, (key, _, entry) => {
    entry is none or 1 <= key.2 <= after.revision(key.0, key.1)
  })
    and after.knockout_scores.all_changes(before.knockout_scores, (key, _, entry) => {
      entry is none or 1 <= key.2 <= after.knockout_scores.count_under((key.0, key.1))
    })
}

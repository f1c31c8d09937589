// What the ranking has to do, said one pair of teams at a time. None of this runs: ranking.stet is
// proved to agree with it. The two functions that this borrows from there have claims of their own.
import ../share/tiebreak { Tiebreak }
import ./entrant { Entrant }
import ./ranking { deciding_test, measure, Test }

// What each test is worth to a team, from its results. This calls none of the code that it checks.
pub spec fn worth(test: Test, group: [Entrant], team: Entrant) -> Int {
  match test {
    :points => team.results.sum(it => points_for(it.scored, it.conceded))
    :tiebreak(:goal_difference) => team.results.sum(it => Int(it.scored) - it.conceded)
    :tiebreak(:goals_scored) => team.results.sum(it => it.scored)
    :tiebreak(:head_to_head) => team.results.sum(it => {
      if is_in(group, it.opponent) { points_for(it.scored, it.conceded) } else { 0 }
    })
    :recorded_draw => drawn_ahead_of(group, team)
  }
}

pub spec fn points_for(scored: Int, conceded: Int) -> Int {
  3 * Int(scored > conceded) + Int(scored == conceded)
}

pub spec fn is_in(group: [Entrant], id: Str) -> Bool {
  any team in group { team.id == id }
}

// How many came out after a team in its draw, if that was a draw for just this group.
spec fn drawn_ahead_of(group: [Entrant], team: Entrant) -> Int {
  is_theirs = team.draw.size == group.size and every other in group { team.draw.has(other.id) }
  if is_theirs and team.draw.find(team.id) is some(at) { team.draw[at + 1..].size } else { 0 }
}

pub spec fn is_level(test: Test, group: [Entrant]) -> Bool {
  every a in group {
    every b in group { measure(test, group, a) == measure(test, group, b) }
  }
}

// The first test that splits the group decides between two of its teams. If it leaves those two
// level, the tests start again among just the teams that are level with them.
pub spec fn stands_above(order: [Tiebreak], group: [Entrant], a: Entrant, b: Entrant) -> Bool {
  decreases group.size

  test = deciding_test(order, group) else return false
  value = measure(test, group, a)
  if value != measure(test, group, b) { return value > measure(test, group, b) }
  stands_above(order, group.filter(team => measure(test, group, team) == value), a, b)
}

pub spec fn are_inseparable(order: [Tiebreak], group: [Entrant], a: Entrant, b: Entrant) -> Bool {
  not stands_above(order, group, a, b) and not stands_above(order, group, b, a)
}

pub spec fn count_above(order: [Tiebreak], group: [Entrant], team: Entrant) -> Int {
  group.count(other => stands_above(order, group, other, team))
}

pub spec fn count_below(order: [Tiebreak], group: [Entrant], team: Entrant) -> Int {
  group.count(other => stands_above(order, group, team, other))
}

// The teams that are still level with a and b when a test parts those two, or when none is left.
pub spec fn last_group(order: [Tiebreak], group: [Entrant], a: Entrant, b: Entrant) -> [Entrant] {
  decreases group.size

  test = deciding_test(order, group) else return group
  value = measure(test, group, a)
  if value != measure(test, group, b) { return group }
  last_group(order, group.filter(team => measure(test, group, team) == value), a, b)
}

pub spec fn level_with(test: Test, group: [Entrant], team: Entrant) -> [Entrant] {
  group.filter(other => measure(test, group, other) == measure(test, group, team))
}

// These are some of the teams, and ranking just them puts them in the order that ranking all does.
pub spec fn is_block_of(order: [Tiebreak], teams: [Entrant], block: [Entrant]) -> Bool {
  every a in block {
    teams.has(a) and every b in block {
      stands_above(order, block, a, b) == stands_above(order, teams, a, b)
    }
  }
}

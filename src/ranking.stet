// Puts teams in order. The first test that tells any of a group's teams apart splits that group,
// and the teams that it leaves level become a group of their own, which starts the tests again.
import ../share/tiebreak { Tiebreak }
import ./entrant { Entrant }

pub type Test = points | tiebreak(Tiebreak) | recorded_draw

// How well a team does on a test, where more is better. `group` is the teams that it's tied with.
pub fn measure(test: Test, group: [Entrant], team: Entrant) -> Int {
  match test {
    :points => team.points()
    :tiebreak(:goal_difference) => team.goal_difference()
    :tiebreak(:goals_scored) => team.goals_scored()
    :tiebreak(:head_to_head) => team.points_against(group)
    :recorded_draw => team.beaten_in_draw(group)
  }
}

fn separates(test: Test, group: [Entrant]) -> Bool {
  first = group.first() else return false
  level = measure(test, group, first)
  group.any(team => measure(test, group, team) != level)
}

// Returns the test that splits a group, or none if its teams survive them all.
pub fn deciding_test(order: [Tiebreak], group: [Entrant]) -> Test? {
  if separates(:points, group) { return :points }
  for tiebreak in order {
    if separates(:tiebreak(tiebreak), group) { return :tiebreak(tiebreak) }
  }

  if separates(:recorded_draw, group) { :recorded_draw } else { none }
}

// The teams of a group that get exactly `value` on a test.
pub fn level_on(test: Test, group: [Entrant], value: Int) -> List<Entrant> {
  group.filter(team => measure(test, group, team) == value)
}

// The places that a team may take, counting from 1. They differ if it has to draw lots.
pub data Places { best: Int, worst: Int }

pub fn places(order: [Tiebreak], group: [Entrant], team: Entrant) -> Places {
  test = deciding_test(order, group) else return Places { best: 1, worst: group.size }
  value = measure(test, group, team)
  ahead = group.count(other => measure(test, group, other) > value)
  within = places(order, level_on(test, group, value), team)
  Places { best: ahead + within.best, worst: ahead + within.worst }
}

pub data Standing { team: Entrant, places: Places }

// Teams that share a place stay in the order that they were given in.
pub fn standings(order: [Tiebreak], teams: [Entrant]) -> List<Standing> {
  placed = teams.map(team => Standing { team, places: places(order, teams, team) })
  placed.sorted_by(standing => standing.places.best)
}

// What settles the order of two teams.
pub data Verdict {
  test: Test?,           // This is none if nothing does.
  group: List<Entrant>,  // These were still level when it came to that test.
  narrowed_by: Test?,    // This split them off from a larger group, if there was one.
}

pub fn verdict(
  order: [Tiebreak],
  group: [Entrant],
  first: Entrant,
  second: Entrant,
  narrowed_by: Test? = none,
) -> Verdict {
  test = deciding_test(order, group) else return Verdict { test: none, group, narrowed_by }
  value = measure(test, group, first)
  if value != measure(test, group, second) { return Verdict { test, group, narrowed_by } }
  verdict(order, level_on(test, group, value), first, second, narrowed_by: test)
}

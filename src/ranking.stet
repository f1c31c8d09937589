// Puts teams in order. The first test that tells any of a group's teams apart splits that group,
// and the teams that it leaves level become a group of their own, which starts the tests again.
import ../share/tiebreak { Tiebreak }
import ./entrant { Entrant }
import ./ranking_lemmas
import ./ranking_spec {
  are_inseparable, count_above, count_below, is_level, last_group, stands_above, worth,
}

pub type Test = points | tiebreak(Tiebreak) | recorded_draw

// How well a team does on a test, where more is better. `group` is the teams that it's tied with.
pub fn measure(test: Test, group: [Entrant], team: Entrant) -> Int {
  claim result == worth(test, group, team)

  match test {
    :points => team.points()
    :tiebreak(:goal_difference) => team.goal_difference()
    :tiebreak(:goals_scored) => team.goals_scored()
    :tiebreak(:head_to_head) => team.points_against(group)
    :recorded_draw => team.beaten_in_draw(group)
  }
}

fn separates(test: Test, group: [Entrant]) -> Bool {
  claim result == not is_level(test, group)

  first = group.first() else return false
  level = measure(test, group, first)
  group.any(team => measure(test, group, team) != level)
}

// Returns the test that splits a group, or none if its teams survive them all.
pub fn deciding_test(order: [Tiebreak], group: [Entrant]) -> Test? {
  claim if result is some(test) { not is_level(test, group) }

  // Points come first, and then the tiebreaks in the director's order.
  claim if result != some(Test.points) { is_level(:points, group) }
  claim if result is some(:tiebreak(chosen)) {
    any i in 0..order.size {
      order[i] == chosen and every j in 0..i { is_level(:tiebreak(order[j]), group) }
    }
  }

  // Lots only come into it when every tiebreak leaves the group level.
  claim if result is none | some(:recorded_draw) {
    every tiebreak in order { is_level(:tiebreak(tiebreak), group) }
  }

  claim if result is none { is_level(:recorded_draw, group) }

  if separates(:points, group) { return :points }
  for tiebreak in order {
    if separates(:tiebreak(tiebreak), group) { return :tiebreak(tiebreak) }
  }

  if separates(:recorded_draw, group) { :recorded_draw } else { none }
}

// The teams of a group that get exactly `value` on a test.
pub fn level_on(test: Test, group: [Entrant], value: Int) -> List<Entrant> {
  group.filter(team => measure(test, group, team) == value)
}

// The places that a team may take, counting from 1. They differ if it has to draw lots.
pub data Places { best: Int, worst: Int }

pub fn places(order: [Tiebreak], group: [Entrant], team: Entrant) -> Places {
  claim result.best == 1 + count_above(order, group, team)
  claim result.worst == group.size - count_below(order, group, team)
  claim terminates
  decreases group.size

  test = deciding_test(order, group) else return Places { best: 1, worst: group.size }
  value = measure(test, group, team)
  ahead = group.count(other => measure(test, group, other) > value)

  // allow(deep-input): Each call's group is smaller, and a table has up to 24 teams.
  within = places(order, level_on(test, group, value), team)
  proof ranking_lemmas.counts_split(order, group, test, team)
  Places { best: ahead + within.best, worst: ahead + within.worst }
}

pub data Standing { team: Entrant, places: Places }

// Teams that share a place stay in the order that they were given in.
pub fn standings(order: [Tiebreak], teams: [Entrant]) -> List<Standing> {
  claim is_permutation(result.map(standing => standing.team), teams)
  claim every row in result { row.places.best == 1 + count_above(order, teams, row.team) }
  claim every row in result {
    row.places.worst == teams.size - count_below(order, teams, row.team)
  }

  claim every i in 0..result.size {
    every j in 0..i { result[j].places.best <= result[i].places.best }
  }

  // No team is listed below one that it should stand above, or below one that has fewer points.
  claim every i in 0..result.size {
    every j in 0..i {
      not stands_above(order, teams, result[i].team, result[j].team)
    }
  }

  claim every i in 0..result.size {
    every j in 0..i { result[j].team.points() >= result[i].team.points() }
  }

  // Two teams share a place exactly when nothing separates them, and a place is as wide as the
  // number who share it.
  claim every a in result {
    every b in result {
      (a.places.best == b.places.best) == are_inseparable(order, teams, a.team, b.team)
    }
  }

  claim every row in result {
    row.places.worst - row.places.best + 1
      == teams.count(team => are_inseparable(order, teams, team, row.team))
  } by {
    ranking_lemmas.three_ways(order, teams, row.team)
  }

  claim every row in result {
    row.places.worst - row.places.best + 1
      == result.count(other => other.places.best == row.places.best)
  } by {
    count_same(
      result,
      other => other.places.best == row.places.best,
      other => are_inseparable(order, teams, other.team, row.team),
    )
  }

  proof ranking_lemmas.inseparable_means_same_place(order, teams)
  proof ranking_lemmas.above_means_better_place(order, teams)
  prove every a in teams {
    every b in teams {
      if a.points() > b.points() { stands_above(order, teams, a, b) }
    }
  }

  placed = teams.map(team => Standing { team, places: places(order, teams, team) })
  placed.sorted_by(standing => standing.places.best)
}

// What settles the order of two teams.
pub data Verdict {
  test: Test?,           // This is none if nothing does.
  group: List<Entrant>,  // These were still level when it came to that test.
  narrowed_by: Test?,    // This split them off from a larger group, if there was one.
}

pub fn verdict(
  order: [Tiebreak],
  group: [Entrant],
  first: Entrant,
  second: Entrant,
  narrowed_by: Test? = none,
) -> Verdict {
  claim result.group == last_group(order, group, first, second)
  claim result.test == deciding_test(order, result.group)
  claim if group.has(first) and group.has(second) {
    result.group.has(first) and result.group.has(second)
  }

  // The test that's named really does tell the two apart, and the same way round as the table.
  claim stands_above(order, group, first, second)
    == (result.test is some(test)
      and measure(test, result.group, first) > measure(test, result.group, second))
  claim stands_above(order, group, second, first)
    == (result.test is some(test)
      and measure(test, result.group, first) < measure(test, result.group, second))
  claim if result.test is some(test) {
    measure(test, result.group, first) != measure(test, result.group, second)
  }

  claim terminates
  decreases group.size

  test = deciding_test(order, group) else return Verdict { test: none, group, narrowed_by }
  value = measure(test, group, first)
  if value != measure(test, group, second) { return Verdict { test, group, narrowed_by } }

  // allow(deep-input): Each call's group is smaller, and a table has up to 24 teams.
  verdict(order, level_on(test, group, value), first, second, narrowed_by: test)
}

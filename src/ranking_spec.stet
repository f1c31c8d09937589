// What the ranking has to do, said one pair of teams at a time. None of this runs: ranking.stet is
// proved to agree with it.
import ../share/tiebreak { Tiebreak }
import ./entrant { Entrant }
import ./ranking { deciding_test, measure, Test }

pub spec fn is_level(test: Test, group: [Entrant]) -> Bool {
  every a in group {
    every b in group { measure(test, group, a) == measure(test, group, b) }
  }
}

// The first test that splits the group decides between two of its teams. If it leaves those two
// level, the tests start again among just the teams that are level with them.
pub spec fn stands_above(order: [Tiebreak], group: [Entrant], a: Entrant, b: Entrant) -> Bool {
  decreases group.size

  test = deciding_test(order, group) else return false
  value = measure(test, group, a)
  if value != measure(test, group, b) { return value > measure(test, group, b) }
  stands_above(order, group.filter(team => measure(test, group, team) == value), a, b)
}

pub spec fn count_above(order: [Tiebreak], group: [Entrant], team: Entrant) -> Int {
  group.count(other => stands_above(order, group, other, team))
}

pub spec fn count_below(order: [Tiebreak], group: [Entrant], team: Entrant) -> Int {
  group.count(other => stands_above(order, group, team, other))
}

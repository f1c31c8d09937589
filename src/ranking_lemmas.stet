// The steps that show that ranking.stet does what ranking_spec.stet says.
import ../share/tiebreak { Tiebreak }
import ./entrant { Entrant }
import ./ranking { deciding_test, measure, Test }
import ./ranking_spec { are_inseparable, count_above, count_below, is_level, stands_above }

proof fn never_above_itself(order: [Tiebreak], group: [Entrant], team: Entrant) {
  claim not stands_above(order, group, team, team)
  decreases group.size

  test = deciding_test(order, group) else return
  never_above_itself(
    order,
    group.filter(other => measure(test, group, other) == measure(test, group, team)),
    team,
  )
}

// Results among tied teams can go round in a circle, but the order that comes of them never does.
proof fn is_transitive(order: [Tiebreak], group: [Entrant], a: Entrant, b: Entrant, c: Entrant) {
  claim if stands_above(order, group, a, b) and stands_above(order, group, b, c) {
    stands_above(order, group, a, c)
  }

  decreases group.size

  test = deciding_test(order, group) else return
  is_transitive(
    order,
    group.filter(team => measure(test, group, team) == measure(test, group, a)),
    a,
    b,
    c,
  )
}

proof fn has_fewer_above(order: [Tiebreak], group: [Entrant], a: Entrant, b: Entrant) {
  require group.has(a)
  claim if stands_above(order, group, a, b) {
    count_above(order, group, a) < count_above(order, group, b)
  }

  if not stands_above(order, group, a, b) { return }
  never_above_itself(order, group, a)
  prove every other in group {
    if stands_above(order, group, other, a) { stands_above(order, group, other, b) }
  } by {
    is_transitive(order, group, other, a, b)
  }
}

pub proof fn above_means_better_place(order: [Tiebreak], group: [Entrant]) {
  claim every a in group {
    every b in group {
      if stands_above(order, group, a, b) {
        count_above(order, group, a) < count_above(order, group, b)
      }
    }
  } by {
    has_fewer_above(order, group, a, b)
  }
}

// The teams above one are those that beat it on the deciding test, and those above it among the
// teams that the test leaves level with it. The same goes for the teams below.
pub proof fn counts_split(order: [Tiebreak], group: [Entrant], test: Test, team: Entrant) {
  require deciding_test(order, group) == some(test)

  spec value = measure(test, group, team)
  spec level = group.filter(other => measure(test, group, other) == value)
  spec ahead = group.count(other => measure(test, group, other) > value)
  claim count_above(order, group, team) == ahead + count_above(order, level, team)
  claim count_below(order, group, team)
    == group.size - ahead - level.size + count_below(order, level, team)

  count_in_two_parts(
    group,
    other => stands_above(order, group, other, team),
    other => measure(test, group, other) > value,
    other => measure(test, group, other) == value,
    other => stands_above(order, level, other, team),
  )
  count_in_two_parts(
    group,
    other => stands_above(order, group, team, other),
    other => measure(test, group, other) < value,
    other => measure(test, group, other) == value,
    other => stands_above(order, level, team, other),
  )
}

proof fn count_in_two_parts(
  group: [Entrant],
  counts: fn(Entrant) -> Bool,
  counts_outright: fn(Entrant) -> Bool,
  is_inner: fn(Entrant) -> Bool,
  counts_inside: fn(Entrant) -> Bool,
) {
  require every team in group {
    if is_inner(team) {
      counts(team) == counts_inside(team) and not counts_outright(team)
    } else {
      counts(team) == counts_outright(team)
    }
  }

  claim group.count(counts)
    == group.count(counts_outright) + group.filter(is_inner).count(counts_inside)
}

// Teams that drew lots with each other stand in the order that they came out, if nothing else
// separates them.
pub proof fn follows_the_draw(order: [Tiebreak], group: [Entrant], a: Entrant, b: Entrant) {
  require group.has(a) and group.has(b) and is_level(:points, group)
  require every tiebreak: Tiebreak { is_level(:tiebreak(tiebreak), group) }
  require a.draw == b.draw and is_permutation(a.draw, group.map(team => team.id))
  claim if a.draw.find(a.id) is some(first) and a.draw.find(b.id) is some(second) {
    if first < second { stands_above(order, group, a, b) }
  }

  first = a.draw.find(a.id) else return
  prove measure(:recorded_draw, group, a) == group.size - 1 - first
}

// Any third team is above both of two teams that nothing separates, or below both, or neither.
proof fn stay_together(order: [Tiebreak], group: [Entrant], a: Entrant, b: Entrant, c: Entrant) {
  claim if are_inseparable(order, group, a, b) {
    stands_above(order, group, c, a) == stands_above(order, group, c, b)
      and stands_above(order, group, a, c) == stands_above(order, group, b, c)
  }

  decreases group.size

  test = deciding_test(order, group) else return
  stay_together(
    order,
    group.filter(team => measure(test, group, team) == measure(test, group, a)),
    a,
    b,
    c,
  )
}

proof fn have_same_counts(order: [Tiebreak], group: [Entrant], a: Entrant, b: Entrant) {
  claim if are_inseparable(order, group, a, b) {
    count_above(order, group, a) == count_above(order, group, b)
  }

  if not are_inseparable(order, group, a, b) { return }
  prove every c in group {
    stands_above(order, group, c, a) == stands_above(order, group, c, b)
  } by {
    stay_together(order, group, a, b, c)
  }
}

pub proof fn inseparable_means_same_place(order: [Tiebreak], group: [Entrant]) {
  claim every a in group {
    every b in group {
      are_inseparable(order, group, a, b)
        == (count_above(order, group, a) == count_above(order, group, b))
    }
  } by {
    have_same_counts(order, group, a, b)
    has_fewer_above(order, group, a, b)
  }
}

proof fn never_above_each_other(order: [Tiebreak], group: [Entrant], a: Entrant, b: Entrant) {
  claim not (stands_above(order, group, a, b) and stands_above(order, group, b, a))
}

// Every team is above a given one, or below it, or shares its place.
pub proof fn three_ways(order: [Tiebreak], group: [Entrant], team: Entrant) {
  claim count_above(order, group, team)
      + count_below(order, group, team)
      + group.count(other => are_inseparable(order, group, other, team))
    == group.size

  prove every other in group {
    not (stands_above(order, group, other, team) and stands_above(order, group, team, other))
  } by {
    never_above_each_other(order, group, other, team)
  }
}

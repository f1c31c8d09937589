// Shows how each tie on points is broken, a sentence for each step.
import ../share/tiebreak { Tiebreak }
import ../share/words
import ./entrant { Entrant }
import ./ranking { measure, Test }
import ./ranking_spec { is_block_of, last_group, level_with }
import ./reasons
import ./working_lemmas

pub data Tie { key points: Int, heading: Text, steps: List<Text> }

// Gives the ties from the top of the table down.
pub fn ties(order: [Tiebreak], teams: [Entrant]) -> List<Tie> {
  level_on_points(teams).map(tied => {
    points = tied[0].points()
    heading = "{reasons.names(tied)} are level on {words.points(points)}."
    var steps = List<Text>()
    for i, group in groups_tried(order, tied) {
      if i > 0 {
        steps.push(
          "{reasons.names(group)} are still level, so the tiebreaks start again for just them."
        )
      }

      steps.append(steps_for(order, group))
    }

    Tie { points, heading, steps }
  })
}

pub fn level_on_points(teams: [Entrant]) -> List<List<Entrant>> {
  split(:points, teams).filter(group => group.size > 1)
}

// The groups that a test leaves level, best first.
pub fn split(test: Test, group: [Entrant]) -> List<List<Entrant>> {
  claim every part in result {
    any team in group { part == level_with(test, group, team) }
  }

  claim every team in group { result.has(level_with(test, group, team)) }
  claim every i, lower in result {
    every j in 0..i {
      every a in result[j] {
        every b in lower { measure(test, group, a) > measure(test, group, b) }
      }
    }
  }

  values = values_of(test, group)
  parts = values.map(value => ranking.level_on(test, group, value))

  prove every i, part in parts {
    every team in part { measure(test, group, team) == values[i] }
  }

  parts
}

// The different values that a group's teams get on a test, best first.
fn values_of(test: Test, group: [Entrant]) -> List<Int> {
  claim every value in result {
    any team in group { measure(test, group, team) == value }
  }

  claim every team in group { result.has(measure(test, group, team)) }
  claim every i, value in result {
    every j in 0..i { result[j] > value }
  }

  var values = List<Int>()
  for at, team in group {
    invariant every value in values {
      any other in group { measure(test, group, other) == value }
    }

    invariant every other in group[..at] { values.has(measure(test, group, other)) }
    invariant values.all_distinct(value => value)

    value = measure(test, group, team)
    if not values.has(value) { values.push(value) }
  }

  values.sorted().reversed()
}

// Every group that the tiebreaks start on, in the order that they're told: the whole tie, and then
// each part of it that's still level.
pub fn groups_tried(order: [Tiebreak], tied: [Entrant]) -> List<List<Entrant>> {
  // Taken by itself, a group comes out in the same order as it does in the whole tie.
  claim every group in result { is_block_of(order, tied, group) }

  // No group that settles two teams' order is left out.
  claim every a in tied {
    every b in tied { a == b or result.has(last_group(order, tied, a, b)) }
  }

  claim terminates
  decreases tied.size

  var groups: List<List<Entrant>> = [tied]
  test = ranking.deciding_test(order, tied) else return groups
  parts = split(test, tied)
  for at, part in parts {
    invariant groups.has(tied)
    invariant every group in groups { is_block_of(order, tied, group) }
    invariant every done in parts[..at] {
      every a in done {
        every b in done { a == b or groups.has(last_group(order, done, a, b)) }
      }
    }

    // allow(deep-input): Each call's group is smaller, and a table has up to 24 teams.
    if part.size > 1 { groups.append(groups_tried(order, part)) }
  }

  groups
}

// Tries the tiebreaks on one group, as far as the first that splits it.
fn steps_for(order: [Tiebreak], group: [Entrant]) -> List<Text> {
  deciding = ranking.deciding_test(order, group)
  var lines = List<Text>()
  for tiebreak in order {
    if deciding == some(Test.tiebreak(tiebreak)) { return lines + [separated(tiebreak, group)] }
    lines.push(left_level(tiebreak, group))
  }

  if deciding is none {
    lines.push("No tiebreak is left, so {reasons.names(group)} are marked for drawing lots.")
  } else {
    drawn = split(:recorded_draw, group).map(part => reasons.names(part)).join(", then ")
    lines.push("No tiebreak is left, so lots were drawn, and the order was {drawn}.")
  }

  lines
}

fn left_level(tiebreak: Tiebreak, group: [Entrant]) -> Text {
  if tiebreak is :head_to_head and not reasons.have_met(group) {
    return "They have not played each other, so there are no results between them."
  }

  "On {reasons.name_of(:tiebreak(tiebreak), group)} they are level, with {figure(tiebreak, group, group[0])} each."
}

fn separated(tiebreak: Tiebreak, group: [Entrant]) -> Text {
  parts = split(:tiebreak(tiebreak), group)
  figures = parts.map(part => {
    each_one = if part.size > 1 { " each" } else { "" }
    "{reasons.names(part)} with {figure(tiebreak, group, part[0])}{each_one}"
  })

  "On {reasons.name_of(:tiebreak(tiebreak), group)}, the order is {figures.join(", then ")}."
}

fn figure(tiebreak: Tiebreak, group: [Entrant], team: Entrant) -> Text {
  value = measure(:tiebreak(tiebreak), group, team)
  match tiebreak {
    :goal_difference => words.signed(value)
    :goals_scored => value.with_noun("goal", "goals")
    :head_to_head => words.points(value)
  }
}

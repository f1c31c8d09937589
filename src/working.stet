// Shows how each tie on points is broken, a sentence for each step.
import ../share/tiebreak { Tiebreak }
import ../share/words
import ./entrant { Entrant }
import ./ranking { Test }
import ./reasons

pub data Tie { key points: Int, heading: Text, steps: List<Text> }

// Gives the ties from the top of the table down.
pub fn ties(order: [Tiebreak], teams: [Entrant]) -> List<Tie> {
  split(:points, teams).filter(group => group.size > 1).map(group => {
    points = group[0].points()
    heading = "{reasons.names(group)} are level on {words.points(points)}."
    Tie { points, heading, steps: steps(order, group) }
  })
}

// The groups that a test leaves level, best first.
fn split(test: Test, group: [Entrant]) -> List<List<Entrant>> {
  var values = List<Int>()
  for value in Set.of(group.map(team => ranking.measure(test, group, team))) { values.push(value) }
  values.sorted().reversed().map(value => ranking.level_on(test, group, value))
}

fn steps(order: [Tiebreak], group: [Entrant]) -> List<Text> {
  deciding = ranking.deciding_test(order, group)
  var lines = List<Text>()
  for tiebreak in order {
    if deciding == some(Test.tiebreak(tiebreak)) {
      // allow(may-not-terminate): A test that splits a group leaves smaller ones.
      return lines + separated(order, tiebreak, group)
    }

    lines.push(left_level(tiebreak, group))
  }

  if deciding is none {
    lines.push("No tiebreak is left, so {reasons.names(group)} are marked for drawing lots.")
  } else {
    drawn = split(:recorded_draw, group).map(part => reasons.names(part)).join(", then ")
    lines.push("No tiebreak is left, so lots were drawn, and the order was {drawn}.")
  }

  lines
}

fn left_level(tiebreak: Tiebreak, group: [Entrant]) -> Text {
  if tiebreak is :head_to_head and not reasons.have_met(group) {
    return "They have not played each other, so there are no results between them."
  }

  "On {reasons.name_of(:tiebreak(tiebreak), group)} they are level, with {figure(tiebreak, group, group[0])} each."
}

fn separated(order: [Tiebreak], tiebreak: Tiebreak, group: [Entrant]) -> List<Text> {
  parts = split(:tiebreak(tiebreak), group)
  figures = parts.map(part => {
    each_one = if part.size > 1 { " each" } else { "" }
    "{reasons.names(part)} with {figure(tiebreak, group, part[0])}{each_one}"
  })

  test_name = reasons.name_of(:tiebreak(tiebreak), group)
  var lines: List<Text> = ["On {test_name}, the order is {figures.join(", then ")}."]
  for part in parts {
    if part.size == 1 { continue }
    lines.push("{reasons.names(part)} are still level, so the tiebreaks start again for just them.")
    lines.append(steps(order, part))
  }

  lines
}

fn figure(tiebreak: Tiebreak, group: [Entrant], team: Entrant) -> Text {
  value = ranking.measure(:tiebreak(tiebreak), group, team)
  match tiebreak {
    :goal_difference => words.signed(value)
    :goals_scored => value.with_noun("goal", "goals")
    :head_to_head => words.points(value)
  }
}

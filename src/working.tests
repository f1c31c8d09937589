import ./ranking { circle, entrants, games_from, goals_first, meetings_first }

fn lines(order: [Tiebreak], names: Str, games: Str) -> List<Text> {
  ties(order, entrants(names, games_from(games))).flat_map(tie => [copy tie.heading] + tie.steps)
}

expect lines(goals_first, "A B", "A 1 B 0").is_empty()

test "the steps follow a tie through its restart" {
  expect lines(meetings_first, "A B C D", circle) == [
    "A, B and C are level on 6 points.",
    "On results among the tied teams they are level, with 3 points each.",
    "On goal difference, the order is A with plus 4, then B and C with zero each.",
    "B and C are still level, so the tiebreaks start again for just them.",
    "On results between them, the order is B with 3 points, then C with 0 points.",
  ]
}

test "every tie is shown, from the top, and one that survives ends in lots" {
  expect lines(
    goals_first,
    "A B C D E",
    "C 0 A 1, D 0 B 2, E 0 A 1, B 9 E 9, B 0 E 0, B 0 E 0, C 0 E 1",
  )
    == [
      "A, B and E are level on 6 points.",
      "On goal difference, the order is A and B with plus 2 each, then E with zero.",
      "A and B are still level, so the tiebreaks start again for just them.",
      "On goal difference they are level, with plus 2 each.",
      "On goals scored, the order is B with 11 goals, then A with 2 goals.",
      "C and D are level on 0 points.",
      "On goal difference they are level, with minus 2 each.",
      "On goals scored they are level, with 0 goals each.",
      "They have not played each other, so there are no results between them.",
      "No tiebreak is left, so C and D are marked for drawing lots.",
    ]
}

import ./ranking { circle, entrants, games_from, goals_first, meetings_first, two_pairs }

// Returns the sentence for each team but the last, from the top.
fn sentences(order: [Tiebreak], team_names: Str, games: Str) -> List<Text> {
  teams = entrants(team_names, games_from(games))
  rows = ranking.standings(order, teams)
  List.filled_by(rows.size - 1, i => why_above(order, teams, rows[i].team, rows[i + 1].team))
}

test "each test is named, with the figures that it compared" {
  expect sentences(goals_first, "A B C D", circle) == [
    "Goal difference puts A above C, plus 4 against zero, with A, B and C level on 6 points.",
    "Goals scored put C above B, 13 to 6, with both level on 6 points and on goal difference, after goal difference split a larger tie and the tiebreaks started again.",
    "Points put B above D, 6 to 0.",
  ]
}

test "a restart is explained, and so are the tiebreaks that decided nothing" {
  expect sentences(meetings_first, "A B C D", circle)[..2] == [
    "Goal difference puts A above B, plus 4 against zero, with A, B and C level on 6 points and on results among the tied teams.",
    "Winning the game between them 3 to 1 puts B above C, with both level on 6 points, after goal difference split a larger tie and the tiebreaks started again.",
  ]
}

test "results among several teams are given in points" {
  expect sentences(meetings_first, "A B C D E F", two_pairs)[2..4] == [
    "Results among the tied teams put A above C, 6 points to 3, with A, B, C and D level on 6 points.",
    "Winning the game between them 1 to 0 puts C above D, with both level on 6 points, after results within a larger tie split it and the tiebreaks started again.",
  ]
}

test "so are those between two teams that have met twice" {
  expect sentences(meetings_first, "A B C", "A 1 B 0, B 2 A 2, B 9 C 0")[0]
    == "Results between them put A above B, 4 points to 1, with both level on 4 points."
}

test "teams that haven't met aren't called level on the results between them" {
  expect sentences(meetings_first, "A B C", "A 0 C 1, B 0 C 3")[1]
    == "Goal difference puts A above B, minus 1 against minus 3, with both level on 0 points and no game played between them."
}

test "a tie that survives every test is marked for drawing lots" {
  expect sentences(goals_first, "A B", "A 2 B 2") == [
    "Nothing separates A from B, with both level on 1 point and on every tiebreak, so they are marked for drawing lots.",
  ]
  expect sentences(goals_first, "A B C D E", "")[3]
    == "Nothing separates D from E, with 5 teams level on 0 points and on every tiebreak, so they are marked for drawing lots."
}

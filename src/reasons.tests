import random
import ./generated
import ./model { Paper, listed }
import ./ranking { circle, entrants, games_from, goals_first, meetings_first, two_pairs }

// Returns the sentence for each team but the last, from the top.
fn sentences(order: [Tiebreak], team_names: Str, games: Str) -> List<Text> {
  teams = entrants(team_names, games_from(games))
  rows = ranking.standings(order, teams)
  List.filled_by(rows.size - 1, i => why_above(order, teams, rows[i].team, rows[i + 1].team))
}

test "each test is named, with the figures that it compared" {
  expect sentences(goals_first, "A B C D", circle) == [
    "Goal difference puts A above C, plus 4 against zero, with A, B and C level on 6 points.",
    "Goals scored put C above B, 13 to 6, with both level on 6 points and on goal difference, after goal difference split a larger tie and the tiebreaks started again.",
    "Points put B above D, 6 to 0.",
  ]
}

test "a restart is explained, and so are the tiebreaks that decided nothing" {
  expect sentences(meetings_first, "A B C D", circle)[..2] == [
    "Goal difference puts A above B, plus 4 against zero, with A, B and C level on 6 points and on results among the tied teams.",
    "Winning the game between them 3 to 1 puts B above C, with both level on 6 points, after goal difference split a larger tie and the tiebreaks started again.",
  ]
}

test "results among several teams are given in points" {
  expect sentences(meetings_first, "A B C D E F", two_pairs)[2..4] == [
    "Results among the tied teams put A above C, 6 points to 3, with A, B, C and D level on 6 points.",
    "Winning the game between them 1 to 0 puts C above D, with both level on 6 points, after results within a larger tie split it and the tiebreaks started again.",
  ]
}

test "results between two teams that have met twice are given in points" {
  expect sentences(meetings_first, "A B C", "A 1 B 0, B 2 A 2, B 9 C 0")[0]
    == "Results between them put A above B, 4 points to 1, with both level on 4 points."
}

test "teams that haven't met aren't called level on the results between them" {
  expect sentences(meetings_first, "A B C", "A 0 C 1, B 0 C 3")[1]
    == "Goal difference puts A above B, minus 1 against minus 3, with both level on 0 points and no game played between them."
}

test "a tie that survives every test is marked for drawing lots" {
  expect sentences(goals_first, "A B", "A 2 B 2") == [
    "Nothing separates A from B, with both level on 1 point and on every tiebreak, so they are marked for drawing lots.",
  ]
  expect sentences(goals_first, "A B C D E", "")[3]
    == "Nothing separates D from E, with 5 teams level on 0 points and on every tiebreak, so they are marked for drawing lots."
}

// ## Against the model

// Follows two teams down through the blocks that they share, and says what parted them.
fn expected_sentence(paper: Paper, upper: Str, lower: Str) -> Text {
  (points, lower_points) = (paper.figure("points", upper, []), paper.figure("points", lower, []))
  if points != lower_points {
    return "Points put {upper} above {lower}, {points} to {lower_points}."
  }

  var block = paper.names.filter(team => paper.figure("points", team, []) == points), restart = ""
  loop {
    who: Text = match block.size {
      2 => "both"
      3 | 4 => listed(block)
      else => "{block.size} teams"
    }

    level = "with {who} level"
    on_all = "{level} on {model.spoken("points", points)} and on every tiebreak"
    kind = paper.splitter(block)
      else return "Nothing separates {upper} from {lower}, {on_all}, so they are marked for drawing lots."
    if kind == "lots" { return "Drawing lots put {upper} above {lower}, {on_all}." }

    part = paper.split(kind, block).first_where(it => it.has(upper)) else panic("it's in the block")
    if not part.has(lower) {
      decided = expected_decision(paper, kind, block, upper, lower)
      return "{decided}, {level} {expected_levels(paper, kind, block)}{restart}."
    }

    restart = if kind == "head_to_head" {
      ", after results within a larger tie split it and the tiebreaks started again"
    } else {
      ", after {model.title(kind, block)} split a larger tie and the tiebreaks started again"
    }

    block = part
  }
}

fn expected_decision(paper: Paper, kind: Str, block: [Text], upper: Str, lower: Str) -> Text {
  (high, low) = (paper.figure(kind, upper, block), paper.figure(kind, lower, block))
  above = "{upper} above {lower}"
  if kind == "goals_scored" { return "Goals scored put {above}, {high} to {low}" }
  if kind == "goal_difference" {
    return "Goal difference puts {above}, {model.spoken(kind, high)} against {model.spoken(kind, low)}"
  }

  if block.size == 2 and paper.scores(upper, block) is [(ours, theirs)] {
    return "Winning the game between them {ours} to {theirs} puts {above}"
  }

  "R{model.title(kind, block)[1..]} put {above}, {model.spoken(kind, high)} to {low}"
}

// Says what a block was level on, before it came to `deciding`.
fn expected_levels(paper: Paper, deciding: Str, block: [Text]) -> Text {
  var levels: List<Text> = ["on {model.spoken("points", paper.figure("points", block[0], []))}"]
  var unplayed = ""
  for kind in paper.kinds() {
    if kind == deciding { break }
    if kind == "head_to_head" and not paper.have_met(block) {
      unplayed = " and no game played between them"
    } else {
      levels.push("on {model.title(kind, block)}")
    }
  }

  listed(levels) + unplayed
}

test "each row's sentence gives the model's reason, and the last row has none" (seed: u32) {
  generated.for_tables(seed, (table, paper) => {
    names = paper.blocks().flat_map(block => copy block)
    for i, row in table.rows {
      expect row.reason == names.get(i + 1).map(next => expected_sentence(paper, names[i], next))
    }
  })
}

// This knows nothing of the tiebreaks, or of how they're worded.
test "a sentence is fit to be heard, and agrees with the two rows that it's between" (seed: u32) {
  generated.for_tables(seed, (table, _) => {
    for i in 1..table.rows.size {
      (upper, lower) = (table.rows[i - 1], table.rows[i])
      sentence = upper.reason else panic("only the last row has none")
      expect model.is_fit_to_hear(sentence)
      expect sentence.contains("{upper.name} above {lower.name}") == (upper.place < lower.place)
      expect sentence.contains("marked for drawing lots") == (upper.place == lower.place)
      expect sentence.contains("level") == (upper.points == lower.points)
    }
  })
}

test "the generated tournaments call for every kind of sentence" {
  var rng = random.new(1), heard = ""
  for _ in 0..600 {
    paper = model.random_paper(edit rng)
    names = paper.blocks().flat_map(block => copy block)
    for i in 1..names.size { heard.add(expected_sentence(paper, names[i - 1], names[i])) }
  }

  phrases: [Str] = [
    "Points put", "Goal difference puts", "Goals scored put", "Winning the game",
    "Results between them put", "Results among the tied teams put", "Drawing lots put",
    "Nothing separates", "no game played", "teams level", "after goal difference split",
    "after goals scored split", "after results within",
  ]

  expect phrases.filter(phrase => not heard.contains(phrase)).is_empty()
}

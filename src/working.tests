import ./generated
import ./model { Paper, listed }
import ./ranking { circle, entrants, games_from, goals_first, meetings_first }

fn lines(order: [Tiebreak], names: Str, games: Str) -> List<Text> {
  ties(order, entrants(names, games_from(games))).flat_map(tie => [copy tie.heading] + tie.steps)
}

expect lines(goals_first, "A B", "A 1 B 0").is_empty()

test "the steps follow a tie through its restart" {
  expect lines(meetings_first, "A B C D", circle) == [
    "A, B and C are level on 6 points.",
    "On results among the tied teams they are level, with 3 points each.",
    "On goal difference, the order is A with plus 4, then B and C with zero each.",
    "B and C are still level, so the tiebreaks start again for just them.",
    "On results between them, the order is B with 3 points, then C with 0 points.",
  ]
}

test "every tie is shown, from the top, and one that survives ends in lots" {
  expect lines(
    goals_first,
    "A B C D E",
    "C 0 A 1, D 0 B 2, E 0 A 1, B 9 E 9, B 0 E 0, B 0 E 0, C 0 E 1",
  )
    == [
      "A, B and E are level on 6 points.",
      "On goal difference, the order is A and B with plus 2 each, then E with zero.",
      "A and B are still level, so the tiebreaks start again for just them.",
      "On goal difference they are level, with plus 2 each.",
      "On goals scored, the order is B with 11 goals, then A with 2 goals.",
      "C and D are level on 0 points.",
      "On goal difference they are level, with minus 2 each.",
      "On goals scored they are level, with 0 goals each.",
      "They have not played each other, so there are no results between them.",
      "No tiebreak is left, so C and D are marked for drawing lots.",
    ]
}

// ## Against the model

// Works through the blocks that are still level, from the top, a line for each thing that's tried.
fn expected_steps(paper: Paper, tied: [Text]) -> List<Text> {
  var steps = List<Text>(), waiting: List<List<Text>> = [tied]
  while not waiting.is_empty() {
    block = waiting.remove(0)
    if block.size < tied.size {
      steps.push("{listed(block)} are still level, so the tiebreaks start again for just them.")
    }

    for kind in paper.kinds() {
      parts = paper.split(kind, block)
      steps.push(expected_step(paper, kind, block, parts))
      if parts.size > 1 {
        waiting = parts.filter(part => part.size > 1) + waiting
        break
      }
    }
  }

  steps
}

fn expected_step(paper: Paper, kind: Str, block: [Text], parts: [List<Text>]) -> Text {
  figures = parts.map(part => model.spoken(kind, paper.figure(kind, part[0], block)))
  match (kind, parts.size) {
    ("lots", 1) => "No tiebreak is left, so {listed(block)} are marked for drawing lots."
    ("lots", _) => {
      drawn = parts.map(part => copy part[0]).join(", then ")
      "No tiebreak is left, so lots were drawn, and the order was {drawn}."
    }
    ("head_to_head", _) if not paper.have_met(block) =>
      "They have not played each other, so there are no results between them."
    (_, 1) => "On {model.title(kind, block)} they are level, with {figures[0]} each."
    else => {
      said = List.filled_by(parts.size, i => {
        "{listed(parts[i])} with {figures[i]}{if parts[i].size > 1 { " each" } else { "" }}"
      })

      "On {model.title(kind, block)}, the order is {said.join(", then ")}."
    }
  }
}

test "each tie's working has the model's steps" (seed: u32) {
  generated.for_tables(seed, (table, paper) => {
    expected = paper.split("points", paper.names).filter(block => block.size > 1).map(block => {
      points = paper.figure("points", block[0], [])
      heading = "{listed(block)} are level on {model.spoken("points", points)}."
      Tie { points, heading, steps: expected_steps(paper, block) }
    })

    expect table.ties == expected
  })
}

fn names_in(text: Str, names: [Text]) -> List<Text> {
  text
    .replace(",", "")
    .replace(".", "")
    .words()
    .list()
    .filter(word => names.has(word))
    .map(word => Text(word))
}

// Returns the order that a listener would have in mind by the end, with the teams that are still
// level together. They know nothing of the tiebreaks, and just follow what's said.
fn order_heard(tie: Tie, names: [Text]) -> List<List<Text>> {
  var blocks: List<List<Text>> = [names_in(tie.heading, names)]
  for step in tie.steps {
    (_, some(order)) = step.cut_text(" the order ") else continue
    parts = order.split_text(", then ").list().map(part => names_in(part, names))
    named = parts.flat_map(part => copy part).sorted()
    at = blocks.find_where(block => block.sorted() == named)
      else panic("they weren't level: {step}")
    blocks = blocks[..at] + parts + blocks[at + 1..]
  }

  blocks
}

test "someone who follows a tie's working ends up with the table beside it" (seed: u32) {
  generated.for_tables(seed, (table, paper) => {
    for row in table.rows {
      level = table.rows.filter(other => other.points == row.points)
      ties_shown = table.ties.filter(tie => tie.points == row.points)
      expect ties_shown.size == Int(level.size > 1)
      tie = ties_shown.first() else continue
      expect tie.steps.all(step => model.is_fit_to_hear(step))

      heard = order_heard(tie, paper.names)
      expect heard.flat_map(block => copy block) == level.map(other => copy other.name)
      expect heard.has(level.filter(it => it.place == row.place).map(it => copy it.name))
    }
  })
}

// A plain model of a tournament, written from NOTES.md. It shares no code with the ranking. It
// keeps the table as a list of blocks of level teams, and splits one block at a time, as an
// official would on paper.
import random
import ../share/score { KnockoutScore, Score }
import ../share/tiebreak { Tiebreak, TiebreakOrder }
import ./entrant { Played }
import ./ranking { Places }

pub data Fixture { home: Text, away: Text, score: Score? = none }

// Teams go by their names, which are in alphabetical order. A draw has its winner first.
pub data Paper {
  order: TiebreakOrder,
  names: List<Text>,
  games: List<Fixture> = [],
  is_ended: Bool = false,
  draws: List<List<Text>> = [],
  pool_count: Int = 1,
  pools: Map<Text, Int> = Map(),  // These count from 0, which a team is in unless it's listed.
  knockout_size: Int = 0,
  knockout_scores: Map<Text, KnockoutScore> = Map(),  // by the game's name, such as "semifinal_1"
}

pub fn Paper.played(self) -> List<Played> {
  @games.filter_map(game => Played { home: game.home, away: game.away, score: try game.score })
}

pub fn Paper.is_all_played(self) -> Bool {
  @games.size > 0 and @games.all(game => game.score is not none)
}

// The goals for and against a team, in each of its games against one of `opponents`.
pub fn Paper.scores(self, team: Str, opponents: [Text]) -> List<(Int, Int)> {
  var scores = List<(Int, Int)>()
  for game in @games {
    score = game.score else continue
    if game.home == team and opponents.has(game.away) { scores.push((score.home, score.away)) }
    if game.away == team and opponents.has(game.home) { scores.push((score.away, score.home)) }
  }

  scores
}

pub fn Paper.have_met(self, block: [Text]) -> Bool {
  @played().any(game => block.has(game.home) and block.has(game.away))
}

// `kind` is "points", the name of a tiebreak, or "lots".
pub fn Paper.figure(self, kind: Str, team: Str, block: [Text]) -> Int {
  if kind == "lots" {
    draw = @draws.first_where(it => it.sorted() == block.sorted()) else return 0
    return if @is_ended { -(draw.find(team) else panic("it's in the block")) } else { 0 }
  }

  opponents = if kind == "head_to_head" { block } else { @names[..] }
  @scores(team, opponents).sum(((ours, theirs)) => match kind {
    "goal_difference" => ours - theirs
    "goals_scored" => ours
    else => if ours > theirs { 3 } else if ours == theirs { 1 } else { 0 }
  })
}

// The parts that one kind of figure leaves level, best first.
pub fn Paper.split(self, kind: Str, block: [Text]) -> List<List<Text>> {
  var parts = Map<Int, List<Text>>()
  for team in block {
    parts.get_or_insert(@figure(kind, team, block), []).push(team)
  }

  parts.keys().sorted().reversed().map(figure => copy parts[figure])
}

// What's tried on teams that are level on points, in order.
pub fn Paper.kinds(self) -> List<Text> { @order.map(tiebreak => Text(tiebreak.name)) + ["lots"] }

// The first kind of figure that isn't the same for a whole block.
pub fn Paper.splitter(self, block: [Text]) -> Text? {
  @kinds().first_where(kind => @split(kind, block).size > 1)
}

// The table, from the top. The teams in a block are those that nothing separates.
pub fn Paper.blocks(self) -> List<List<Text>> {
  var blocks = @split("points", @names)
  for _ in @names {
    blocks = blocks.flat_map(block => @split(@splitter(block) else "points", block))
  }

  blocks
}

pub fn Paper.places(self) -> List<(Text, Places)> {
  var rows = List<(Text, Places)>()
  for block in @blocks() {
    shared = Places { best: rows.size + 1, worst: rows.size + block.size }
    for team in block { rows.push((copy team, shared)) }
  }

  rows
}

// ## Pools and the knockout

pub fn Paper.pool_of(self, team: Str) -> Int { @pools.get(team) else 0 }

// One pool, as a tournament of its own. Only that has a table.
pub fn Paper.pool(self, pool: Int) -> Paper {
  names = @names.filter(team => @pool_of(team) == pool)
  Paper {
    ..self,
    names,
    games: @games.filter(game => names.has(game.home) and names.has(game.away)),
  }
}

pub fn Paper.seeds(self) -> List<Text?> {
  var seeds = List<Text?>(), place = 1
  while seeds.size < @knockout_size {
    for pool in 0..@pool_count {
      alone = @pool(pool).places().first_where(it => it.1 == Places { best: place, worst: place })
      seeds.push(alone.map(it => copy it.0))
    }

    place += 1
  }

  seeds
}

pub data Meeting { name: Text, home: Text?, away: Text? }

// The knockout's games in order. The teams stand in a line, and each round halves it.
pub fn Paper.meetings(self) -> List<Meeting> {
  order: List<Int> = match @knockout_size {
    8 => [1, 8, 4, 5, 2, 7, 3, 6]
    4 => [1, 4, 2, 3]
    2 => [1, 2]
    else => return []
  }

  seeds = @seeds()
  var line = order.map(seed => copy seeds[seed - 1])
  var losers = List<Text?>()
  var meetings = List<Meeting>()
  while line.size > 2 {
    kind = if line.size == 8 { "quarterfinal" } else { "semifinal" }
    round = List.filled_by(line.size / 2, i => Meeting {
      name: "{kind}_{i + 1}",
      home: line[2 * i],
      away: line[2 * i + 1],
    })

    line = round.map(meeting => @winner_and_loser(meeting).0)
    losers = round.map(meeting => @winner_and_loser(meeting).1)
    meetings.append(round)
  }

  if losers is [home, away] { meetings.push(Meeting { name: "bronze", home, away }) }
  meetings + [Meeting { name: "final", home: line[0], away: line[1] }]
}

pub fn Paper.winner_and_loser(self, meeting: Meeting) -> (Text?, Text?) {
  KnockoutScore { goals, extra_throws } =
    @knockout_scores.get(meeting.name) else return (none, none)
  if goals.home > goals.away or extra_throws is some(:home) {
    (meeting.home, meeting.away)
  } else {
    (meeting.away, meeting.home)
  }
}

// ## Words
// These don't use share/words.stet, so that a slip there shows too.

pub fn listed(items: [Text]) -> Text {
  var text = ""
  for i, item in items {
    text.add(if i == 0 { "" } else if i == items.size - 1 { " and " } else { ", " })
    text.add(item)
  }

  text
}

pub fn title(kind: Str, block: [Text]) -> Text {
  if kind != "head_to_head" { return kind.replace("_", " ") }
  if block.size == 2 { "results between them" } else { "results among the tied teams" }
}

pub fn spoken(kind: Str, figure: Int) -> Text {
  plural = if figure == 1 { "" } else { "s" }
  match kind {
    "goal_difference" if figure == 0 => "zero"
    "goal_difference" if figure < 0 => "minus {-figure}"
    "goal_difference" => "plus {figure}"
    "goals_scored" => "{figure} goal{plural}"
    else => "{figure} point{plural}"
  }
}

// Whether this is one sentence, with no sign that a voice might skip, and no gap left by a figure
// or a name that's missing.
pub fn is_fit_to_hear(sentence: Str) -> Bool {
  body = sentence.strip_suffix(".") else return false
  body.bytes.all(c => c is 'a'..='z' | 'A'..='Z' | '0'..='9' | ' ' | ',')
    and body.split(' ').list().all(word => not word.is_empty() and not word.starts_with(","))
}

// ## Generated tournaments

// The capitals vary, since teams that share a place are listed by name whatever those are.
const team_names: List<Text> = ["Ants", "bats", "Cats", "Dogs", "elks", "Foxes", "Gulls"]

// Scores are low and few games are missing, so that ties of three and four teams are common.
pub fn random_paper(edit rng: random.Rng) -> Paper {
  var order = copy Tiebreak.all
  rng.shuffle(edit order)
  var paper = Paper {
    order: TiebreakOrder.of(order) else panic("it has each tiebreak"),
    names: team_names[..rng.between(2, team_names.size)],
  }

  (most_goals, unplayed) = ([1, 2, 2, 2][rng.below(4)], [0.0, 0.0, 0.0, 0.2, 0.7][rng.below(5)])
  for i, first in paper.names {
    for second in paper.names[..i] {
      for _ in 0..[0, 1, 1, 1, 1, 1, 1, 2][rng.below(8)] {
        (home, away) = if rng.chance(0.5) { (first, second) } else { (second, first) }
        score = if rng.chance(unplayed) { none } else { some(random_score(edit rng, most_goals)) }
        paper.games.push(Fixture { home, away, score })
      }
    }
  }

  rng.shuffle(edit paper.games)
  paper.is_ended = paper.is_all_played() and rng.chance(0.9)
  if paper.is_ended { paper.draws = random_draws(edit rng, paper) }
  paper
}

pub fn random_score(edit rng: random.Rng, most_goals: Int) -> Score {
  Score { home: rng.between(0, most_goals), away: rng.between(0, most_goals) }
}

// Most draws are for teams that are level. The rest are left over from before a score was changed,
// so they have a team too many or too few, or another in one's place.
fn random_draws(edit rng: random.Rng, paper: Paper) -> List<List<Text>> {
  var draws = List<List<Text>>()
  for block in paper.blocks().filter(block => block.size > 1) {
    var draw = copy block
    rng.shuffle(edit draw)
    if rng.chance(0.2) { _ = draw.pop() }
    if rng.chance(0.3) {
      draw.append(rng.sample(paper.names.filter(it => not block.has(it)), 1))
    }

    is_apart = not draws.any(other => other.any(team => draw.has(team)))
    if draw.size > 1 and is_apart and rng.chance(0.8) { draws.push(draw) }
  }

  draws
}

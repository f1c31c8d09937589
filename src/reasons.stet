// The sentence that says why one team stands above the next. The reason is the sentence's subject,
// so it reads well whether a team's name is singular, like Japan, or plural, like Owls.
import ../share/tiebreak { Tiebreak }
import ../share/words
import ./entrant { Entrant }
import ./ranking { Test, Verdict }
import ./ranking_spec { last_group }

pub fn why_above(order: [Tiebreak], teams: [Entrant], upper: Entrant, lower: Entrant) -> Text {
  spec group = last_group(order, teams, upper, lower)
  claim result.starts_with(opening(ranking.deciding_test(order, group), group, upper, lower))

  verdict = ranking.verdict(order, teams, upper, lower)
  match verdict.test {
    some(:points) =>
      "Points put {upper.name} above {lower.name}, {upper.points()} to {lower.points()}."
    some(:tiebreak(tiebreak)) => {
      earlier = order[..order.find(tiebreak) else panic("it was found in this order")]
      reason = decided_by(tiebreak, verdict.group, upper, lower)
      "{reason}, {level_on(earlier, verdict.group, upper)}{restart(verdict)}."
    }
    some(:recorded_draw) => {
      "Drawing lots put {upper.name} above {lower.name}, {level_on_all(verdict.group, upper)}."
    }
    none => {
      level = level_on_all(verdict.group, upper)
      "Nothing separates {upper.name} from {lower.name}, {level}, so they are marked for drawing lots."
    }
  }
}

// How the sentence has to begin: with the test that decided, the teams in order, and their figures.
spec fn opening(deciding: Test?, group: [Entrant], upper: Entrant, lower: Entrant) -> Text {
  test = deciding else return "Nothing separates {upper.name} from {lower.name}, "
  above = "{upper.name} above {lower.name}"
  (high, low) = (ranking.measure(test, group, upper), ranking.measure(test, group, lower))
  match test {
    :points => "Points put {above}, {high} to {low}."
    :tiebreak(:goal_difference) =>
      "Goal difference puts {above}, {words.signed(high)} against {words.signed(low)}, "
    :tiebreak(:goals_scored) => "Goals scored put {above}, {high} to {low}, "
    :tiebreak(:head_to_head) if group.size != 2 =>
      "Results among the tied teams put {above}, {words.points(high)} to {low}, "
    :tiebreak(:head_to_head) => match upper.results_against(group) {
      [game] => "Winning the game between them {game.scored} to {game.conceded} puts {above}, "
      else => "Results between them put {above}, {words.points(high)} to {low}, "
    }
    :recorded_draw => "Drawing lots put {above}, "
  }
}

fn level_on_all(group: [Entrant], member: Entrant) -> Text {
  "with {who(group)} level on {words.points(member.points())} and on every tiebreak"
}

fn decided_by(tiebreak: Tiebreak, group: [Entrant], upper: Entrant, lower: Entrant) -> Text {
  above = "{upper.name} above {lower.name}"
  high = ranking.measure(:tiebreak(tiebreak), group, upper)
  low = ranking.measure(:tiebreak(tiebreak), group, lower)
  match tiebreak {
    :goal_difference =>
      "Goal difference puts {above}, {words.signed(high)} against {words.signed(low)}"
    :goals_scored => "Goals scored put {above}, {high} to {low}"
    :head_to_head if group.size == 2 and upper.results_against(group) is [game] => {
      "Winning the game between them {game.scored} to {game.conceded} puts {above}"
    }
    :head_to_head => "Results {among(group)} put {above}, {words.points(high)} to {low}"
  }
}

// Says what a group is level on: its points, and the tiebreaks that came `earlier`.
fn level_on(earlier: [Tiebreak], group: [Entrant], member: Entrant) -> Text {
  var tests: List<Text> = ["on {words.points(member.points())}"], unplayed = ""
  for tiebreak in earlier {
    if tiebreak is :head_to_head and not have_met(group) {
      unplayed = " and no game played between them"
    } else {
      tests.push("on {name_of(:tiebreak(tiebreak), group)}")
    }
  }

  "with {who(group)} level {words.list(tests)}{unplayed}"
}

fn restart(verdict: Verdict) -> Text {
  split = match verdict.narrowed_by {
    none | some(:points) => return ""
    some(:tiebreak(:head_to_head)) => "results within a larger tie split it"
    some(test) => "{name_of(test, verdict.group)} split a larger tie"
  }

  ", after {split} and the tiebreaks started again"
}

// A listener can't keep a long list of names in mind.
fn who(group: [Entrant]) -> Text {
  match group.size {
    2 => "both"
    3..=4 => names(group)
    else => "{group.size} teams"
  }
}

pub fn names(group: [Entrant]) -> Text { words.list(group.map(team => copy team.name)) }

pub fn name_of(test: Test, group: [Entrant]) -> Text {
  match test {
    :points => "points"
    :tiebreak(:goal_difference) => "goal difference"
    :tiebreak(:goals_scored) => "goals scored"
    :tiebreak(:head_to_head) => "results {among(group)}"
    :recorded_draw => "drawing lots"
  }
}

fn among(group: [Entrant]) -> Str {
  if group.size == 2 { "between them" } else { "among the tied teams" }
}

pub fn have_met(group: [Entrant]) -> Bool {
  group.any(team => not team.results_against(group).is_empty())
}

// An official uses a score form at random while someone else changes its game. What each press has
// to do is worked out from what the official has typed, seen and been told, and not from the form's
// own state. It's the same for a pool game and a final.
import random
import test_tabs { BrowserTab, css, role }
import server/scenarios { wait }
import ../cup { Cup, one_game }
import ../main { play }
import ./helpers { is_told, one_finalist, open_as_official, two_finalists, type_goals }

with scenarios, test_tabs

type Game = pool(id: Text) | final

// Two names, or none while a final's teams aren't known.
type Teams = List<Text>

type Run {
  cup: Cup,
  game: Game,
  tab: BrowserTab,
  rng: random.Rng,
  last_goals: Int = 1,
  typed: Text? = none,  // The score in the fields, with the names that they had as it was typed.
  lines_known: Int = 0,  // How much of the history they've opened, written or been warned of.
  teams_known: Teams = [],  // The teams that they first saw, or were last warned of.
  has_seen_others: Bool = false,  // Whether their screen has had other teams since.
}

// ## The game, and the other person

fn Run.teams(self) -> Teams {
  match @game {
    :pool(_) => @cup.games().flat_map(game => [Text(game.home.name), Text(game.away.name)])
    :final => {
      game = @cup.knockout_game(:final)
      (some(home), some(away)) = (game.home.team, game.away.team) else return []
      [home.name, away.name]
    }
  }
}

// The oldest line comes first.
fn Run.history(self) -> List<Text> {
  lines = match @game {
    :pool(id) => @cup.history(id)
    :final => @cup.knockout_history(:final)
  }

  lines.reversed()
}

// No two scores in a run are the same, and none is level.
fn Run.new_goals(edit self) -> Int {
  @last_goals += 1
  @last_goals
}

fn Run.other_enters(edit self) {
  [home, away] = @teams() else return
  goals = @new_goals()
  @cup.director.send(match @game {
    :pool(_) => @cup.entering(home, goals, away, 0)
    :final => @cup.scoring(:final, goals, 0)
  })
}

fn Run.other_clears(self) {
  [home, away] = @teams() else return
  @cup.director.send(match @game {
    :pool(_) => @cup.clearing(home, away)
    :final => @cup.unscoring(:final)
  })
}

fn Run.other_changes_teams(edit self) {
  choices: List<Teams> = match @game {
    :pool(_) => [["Owls", "Bats"], ["Bats", "Owls"], ["Owls", "Foxes"]]
    :final => [["Owls", "Hares"], ["Owls", "Bats"], []]
  }

  chosen = choices[@rng.below(3)]
  @other_clears()
  match (@game, chosen) {
    (:pool(id), _) => @cup.change_teams(id, chosen[0], chosen[1])
    (:final, [_, "Hares"]) => @cup.director.send(@cup.scoring(:semifinal_2, 3, 1))
    (:final, [_, "Bats"]) => @cup.director.send(@cup.scoring(:semifinal_2, 1, 3))
    (:final, _) => @cup.director.send(@cup.unscoring(:semifinal_2))
  }
}

fn Run.other_acts(edit self) {
  match @rng.below(6) {
    0..=1 => @other_enters()
    2 => @other_clears()
    else => @other_changes_teams()
  }
}

// ## The official

fn field(side: Str) -> Text { css("input[name={side}]") }

fn Run.shown_teams(self) -> Teams {
  @tab.texts(css(".goals label")).map(label => label.replace("Goals for ", ""))
}

fn Run.has_goals(self) -> Bool {
  @tab.count(field("home")) > 0 and "{@tab.value(field("home"))}{@tab.value(field("away"))}" != ""
}

fn Run.learn_teams(edit self, teams: Teams) {
  @teams_known = teams
  @has_seen_others = false
}

// Gives the screen time to catch up.
fn Run.watch(edit self, time: Duration) {
  wait(time)
  shown = @shown_teams()
  if @teams_known.is_empty() { @teams_known = shown }
  if not shown.is_empty() and shown != @teams_known { @has_seen_others = true }
}

fn Run.type_new_goals(edit self) {
  [home, away] = @shown_teams() else return
  goals = @new_goals()
  type_goals(@tab, home, 1, away, goals)
  @typed = "{home} 1, {away} {goals}"
}

type Return = back | links | reload | other_address

fn Run.leave_and_return(edit self) {
  way = Return.all[@rng.below(Return.all.size)]
  match way {
    :back | :links => @tab.click("Standings")
    :other_address => @tab.visit(@cup.address())
    :reload => {}
  }

  if @rng.chance(0.7) { @other_acts() }
  wait(2s)
  match (way, @game) {
    (:back | :other_address, _) => @tab.back()
    (:reload, _) => @tab.reload()
    (:links, :pool(_)) => {
      @tab.click("Games")
      @tab.click(css(".games div > a"))
    }
    (:links, :final) => {
      @tab.click("Knockout")
      @tab.click("Final")
    }
  }

  wait(2s)

  // Goals that have come back are as old as they ever were.
  if not @has_goals() {
    @lines_known = @history().size
    @learn_teams(@shown_teams())
  }
}

// The screen misses whatever happens meanwhile, and then catches up.
fn Run.go_offline_for_a_while(edit self) {
  @tab.set_network(:offline, optional: true)
  for _ in 0..@rng.below(4) { @other_acts() }
  @tab.set_network(:ok)
}

// Other changes may get in while a press is on its way, or while the reply to it is.
type Delay = no_delay | request | reply

// Returns the teams and the history that the press finds when it arrives.
fn Run.click(edit self, is_clearing: Bool, delay: Delay) -> (Teams, List<Text>) {
  var found = (@teams(), @history())
  if delay is :request { @tab.set_network(:offline) }
  if delay is :reply { @tab.set_network(:lost_reply(1)) }
  if is_clearing {
    @tab.click("Clear score")
    @tab.click("Clear")
  } else {
    @tab.click("Save score")
  }

  if delay is :request {
    for _ in 0..@rng.below(4) { @other_acts() }
    found = (@teams(), @history())
    @tab.set_network(:ok)
  }

  if delay is :reply { @go_offline_for_a_while() }
  wait(if delay is :no_delay { 2s } else { 20s })
  found
}

fn Run.press(edit self, is_clearing: Bool) {
  shown = @shown_teams()
  if shown.is_empty() or (is_clearing and not @tab.is_visible("Clear score")) { return }
  if not is_clearing and not @has_goals() { @type_new_goals() }
  meant: Text = if is_clearing { "cleared" } else { @typed else panic("nobody typed these goals") }
  delay = if @has_seen_others { Delay.no_delay } else { Delay.all[@rng.below(3)] }
  (teams, history) = @click(is_clearing, delay)
  saved = @history()[history.size..].filter(line => line.starts_with("ola: "))
  if teams.is_empty() {
    expect saved.is_empty()
  } else if @has_seen_others or teams != shown {
    expect saved.is_empty() and not @has_goals()
    expect is_told(@tab, "This game is now {teams[0]} against {teams[1]}.")
    @learn_teams(teams)
  } else if history.size > @lines_known {
    news = history[history.size - 1].cut_text(": ").1 else panic("a line names its official")
    expect saved.is_empty() and @tab.texts(role(:alert)).any(it => it.contains(news))
    @lines_known = history.size
  } else {
    expect saved == ["ola: {meant}"]
    expect is_clearing or not @tab.has_text(css("main"), "Nothing was saved")
    @lines_known = history.size + 1
  }

  @watch(0s)
}

fn Run.take_step(edit self) {
  match @rng.below(12) {
    0..=1 => @type_new_goals()
    2..=4 => {
      @other_acts()
      @watch(2s)
    }
    5 => @leave_and_return()
    6 => {
      @go_offline_for_a_while()
      @watch(20s)
    }
    7 => @press(true)
    else => @press(false)
  }
}

fn started(seed: u32) -> Run {
  (cup, game, screen): (Cup, Game, Text) = match seed % 4 {
    0 => (one_finalist(), :final, "/knockout/final")
    1 => (two_finalists(), :final, "/knockout/final")
    else => {
      (pools, id) = one_game()
      (pools, :pool(id), "/games/{id}")
    }
  }

  tab = open_as_official(cup, screen)
  Run { cup, game, tab, rng: random.new(seed) }
}

test "each press saves what was meant, unless there's a change that it hasn't warned of" (
  seed: u32,
) {
  set_time_limit(2m)
  play(() => {
    var run = started(seed)
    run.watch(0s)
    for _ in 0..50 { run.take_step() }
  })
}

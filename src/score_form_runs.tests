// An official uses a score form at random while someone else changes its game. What each press has
// to do is worked out from what the official has typed, seen and been told, and not from the form's
// own state.
import random
import test_tabs { BrowserTab, css, role }
import server/scenarios { anonymous, wait }
import ./cup { Cup }
import ./games
import ./knockout_scores
import ./main { play }
import ./score_forms { open_as_official, pool_game, two_finalists }
import ./scores

with scenarios, test_tabs

type Game = pool(id: Text) | final

type Run {
  cup: Cup,
  game: Game,
  tab: BrowserTab,
  rng: random.Rng,
  last_goals: Int = 1,
  typed: Text? = none,   // The score in the fields, with the names that they had as it was typed.
  lines_known: Int = 0,  // How much of the history they've opened, written or been warned of.
}

// ## The game, and the other person

// The oldest line comes first.
fn Run.history(self) -> List<Text> {
  lines = match @game {
    :pool(id) => anonymous()
      .send(Server.scores.history(@cup.id, id))
      .map(line => line.score?.spoken(line.names.home, line.names.away))
    :final => anonymous()
      .send(Server.knockout_scores.history(@cup.id, :final))
      .map(line => copy line.result)
  }

  lines.reversed().map(line => line else "cleared")
}

fn Run.has_score(self) -> Bool { @history().last() is some(line) and line != "cleared" }

// No two scores in a run are the same, and none is level.
fn Run.new_goals(edit self) -> Int {
  @last_goals += 1
  @last_goals
}

fn Run.other_enters(edit self) {
  goals = @new_goals()
  @cup.director.send(match @game {
    :pool(_) => @cup.entering("Owls", goals, "Bats", 0)
    :final => @cup.scoring(:final, goals, 0)
  })
}

fn Run.other_clears(self) {
  @cup.director.send(match @game {
    :pool(_) => @cup.clearing("Owls", "Bats")
    :final => @cup.unscoring(:final)
  })
}

fn Run.other_acts(edit self) {
  if @rng.chance(0.6) { @other_enters() } else { @other_clears() }
  wait(2s)
}

// ## The official

fn field(side: Str) -> Text { css("input[name={side}]") }

fn Run.shown_teams(self) -> List<Text> {
  @tab.texts(css(".goals label")).map(label => label.replace("Goals for ", ""))
}

fn Run.has_goals(self) -> Bool {
  @tab.value(field("home")) != "" or @tab.value(field("away")) != ""
}

fn Run.type_goals(edit self) {
  (teams, goals) = (@shown_teams(), @new_goals())
  @tab.type(field("home"), "1")
  @tab.type(field("away"), "{goals}")
  @typed = "{teams[0]} 1, {teams[1]} {goals}"
}

type Return = back | links | reload | other_address

fn Run.leave_and_return(edit self) {
  way = Return.all[@rng.below(Return.all.size)]
  match way {
    :back | :links => @tab.click("Standings")
    :other_address => @tab.visit(@cup.address())
    :reload => {}
  }

  if @rng.chance(0.7) { @other_acts() }
  match (way, @game) {
    (:back | :other_address, _) => @tab.back()
    (:reload, _) => @tab.reload()
    (:links, :pool(_)) => {
      @tab.click("Games")
      @tab.click(css(".games div > a"))
    }
    (:links, :final) => {
      @tab.click("Knockout")
      @tab.click("Final")
    }
  }

  wait(2s)

  // Goals that have come back are as old as they ever were.
  if not @has_goals() { @lines_known = @history().size }
}

fn Run.is_warned(self, news: Str) -> Bool {
  @tab.texts(role(:alert)).any(it => it.contains("Nothing was saved") and it.contains(news))
}

fn Run.press(edit self, is_clearing: Bool) {
  if not is_clearing and not @has_goals() { @type_goals() }
  meant: Text = if is_clearing { "cleared" } else { @typed else panic("nobody typed these goals") }
  before = @history()
  if is_clearing {
    @tab.click("Clear score")
    @tab.click("Clear")
  } else {
    @tab.click("Save score")
  }

  wait(2s)
  if before.size > @lines_known {
    expect @history() == before and @is_warned(before[before.size - 1])
  } else {
    expect @history() == before + [meant]
    expect is_clearing or not @is_warned("")
  }

  @lines_known = @history().size
}

fn Run.take_step(edit self) {
  match @rng.below(10) {
    0..=1 => @type_goals()
    2..=3 => @other_acts()
    4..=5 => @leave_and_return()
    6 => if @tab.is_visible("Clear score") { @press(true) }
    else => @press(false)
  }
}

fn started(seed: u32, is_final: Bool) -> Run {
  (cup, game, screen): (Cup, Game, Text) = if is_final {
    (two_finalists(), :final, "/knockout/final")
  } else {
    (pools, id) = pool_game()
    (pools, :pool(id), "/games/{id}")
  }

  tab = open_as_official(cup, screen)
  Run { cup, game, tab, rng: random.new(seed) }
}

test "each press saves what was meant, unless there's a change that it hasn't warned of" (
  seed: u32,
) {
  set_time_limit(2m)
  play(() => {
    var run = started(seed, each(false, true))
    for _ in 0..40 { run.take_step() }
  })
}

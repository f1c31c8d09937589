import calls { Edit }
import random
import test_tabs { BrowserTab, css }
import time
import server/backend
import server/scenarios { wait }
import ../share/score { Score }
import ../share/tiebreak { usual_order }
import ./account { joined, signed_in }
import ./cup { Cup }
import ./games
import ./generated { Generated, team_id }
import ./main { play }
import ./model { Paper }
import ./ranking { entrants, games_from, meetings_first }
import ./trials { half_played, try_by_form }

// Returns A's prospects in a game against B.
fn lines(order: [Tiebreak], names: Str, games: Str) -> List<Text> {
  prospects(order, entrants(names, games_from(games)), "A", "B")
    .map(it => "{it.result}: {it.place}")
}

test "with two teams and no games, only a tie needs lots" {
  expect lines(usual_order, "A B", "")
    == ["Any win: 1st", "A tie: 1st or 2nd, by drawing lots", "Any loss: 2nd"]
}

test "margins that lead to the same place are grouped" {
  // B has 3 points and is plus 4, and C is minus 4. A win by 2 leaves A and B both on plus 2, with
  // B ahead on goals. A loss by 4 leaves A level with C, which has scored 1.
  expect lines(usual_order, "A B C", "B 5 C 1") == [
    "A win by 3 or more goals: 1st",
    "A win by 1 or 2 goals: 2nd",
    "A tie: 2nd",
    "A loss by 1 to 3 goals: 2nd",
    "A loss by 4 goals: 2nd or 3rd, depending on the exact score and perhaps on drawing lots",
    "A loss by 5 or more goals: 3rd",
  ]
}

test "the director's order and the exact score both count" {
  expect lines(meetings_first, "A B C", "B 5 C 1")[0] == "Any win: 1st"

  // A win by 1 leaves A and C on 3 points and level on goal difference. A has then scored 4 and up.
  expect lines(usual_order, "A B C", "C 5 A 3, B 4 C 1, B 1 D 0")[1]
    == "A win by 1 goal: 2nd or 3rd, depending on the exact score"
}

fn shown(tab: BrowserTab) -> List<Text> {
  (results, places) = (tab.texts(css(".outlook dt")), tab.texts(css(".outlook dd")))
  List.filled_by(results.size, i => "{results[i]}: {places[i]}")
}

test "a coach's outlook counts their trials of other games, but not of this one"
    with scenarios, test_tabs {
  play(() => {
    tab = joined("cy").open_tab(half_played().address("/trial"))
    tab.type("Your team", "Owls")
    expect tab.is_visible("Where the next game, against Cats, would leave Owls:")
    expect tab.has_text(css(".outlook"), "1 other game has no score yet")
    expect shown(tab)
      == ["Any win: 1st", "A tie: 1st", "A loss by 1 goal: 1st", "A loss by 2 or more goals: 2nd"]

    try_by_form(tab, "Bats", 0, "Cats", 9)
    try_by_form(tab, "Cats", 0, "Owls", 9)
    expect shown(tab) == ["Any win: 1st", "A tie: 2nd", "Any loss: 2nd"]
    expect not tab.has_text(css(".outlook"), "no score yet")
  })
}

// Moves the game that Owls have against this opponent.
fn move(cup: Cup, opponent: Str, slot: Slot) {
  game = cup.game("Owls", opponent)
  _ = cup.director.send(Server.games.move(cup.id, game.id, Edit.of(game.slot, slot)))
}

fn next_for_owls(cup: Cup) -> Text? {
  cup.director.send(Server.outlook.for_team(cup.id, cup.team("Owls")))?.opponent
}

test "a postponed game isn't the next one, but keeps its place in the list" with scenarios {
  play(() => {
    cup = Cup(signed_in("director"), ["Owls", "Bats", "Foxes", "Hares"])
    opponents: List<Text> = ["Bats", "Foxes", "Hares"]
    for opponent in opponents { _ = cup.add_game("Owls", opponent) }
    (sixth, seventh) = (time.Date.of(2027, 3, 6), time.Date.of(2027, 3, 7))
    move(cup, "Bats", Slot { round: 1, day: seventh, time: time.TimeOfDay.of(10, 0, 0) })
    move(cup, "Foxes", Slot { round: 2, day: sixth, time: time.TimeOfDay.of(14, 0, 0) })
    move(cup, "Hares", Slot { round: 3, day: sixth })
    expect next_for_owls(cup) == "Foxes"
    expect cup.games().map(game => Text(game.away.name)) == opponents

    cup.director.send(cup.entering("Owls", 1, "Foxes", 0))
    expect next_for_owls(cup) == "Hares"
    move(cup, "Bats", Slot { round: 1 })
    expect next_for_owls(cup) == "Hares"

    cup.director.send(cup.clearing("Owls", "Foxes"))
    move(cup, "Foxes", Slot { round: 2 })
    move(cup, "Hares", Slot { round: 3 })
    expect next_for_owls(cup) == "Bats"
  })
}

// ## Against the model

// Returns the margins that a listener would take a line to mean, from the best for the team.
fn margins_heard(result: Str) -> List<Int> {
  if result == "A tie" { return [0] }
  (least, most): (Int, Int) = match result.words().list() {
    ["Any", _] => (1, 20)
    ["A", _, "by", "1", "goal"] => (1, 1)
    ["A", _, "by", only, "goals"] if only != "1" => (number(only), number(only))
    ["A", _, "by", low, "or", "more", "goals"] => (number(low), 20)
    ["A", _, "by", low, "or", high, "goals"] if number(high) == number(low) + 1 =>
      (number(low), number(high))
    ["A", _, "by", low, "to", high, "goals"] => (number(low), number(high))
    else => panic("this can't be understood: {result}")
  }

  sizes = List.filled_by(most - least + 1, i => least + i)
  if result.contains("win") { sizes.reversed() } else { sizes.map(size => -size) }
}

fn number(word: Str) -> Int { word.to_int() else panic("not a number: {word}") }

// Plays the game at `next` on paper, with every score that has this margin.
fn expected_place(take paper: Paper, next: Int, team: Str, margin: Int) -> Text {
  var reached = List<Places>()
  for ours in 0..=20 {
    theirs = ours - margin
    if not 0 <= theirs <= 20 { continue }
    (home, away) = if paper.games[next].home == team { (ours, theirs) } else { (theirs, ours) }
    paper.games[next].score = Score { home, away }
    reached.push((paper.places().first_where(it => it.0 == team) else panic("it's listed")).1)
  }

  ordinals: [Str] = ["", "1st", "2nd", "3rd", "4th", "5th", "6th", "7th"]
  best = reached.map(it => it.best).min() else panic("some score has this margin")
  worst = reached.map(it => it.worst).max() else panic("some score has this margin")
  if best == worst { return ordinals[best] }

  range = if worst == best + 1 {
    "{ordinals[best]} or {ordinals[worst]}"
  } else {
    "Between {ordinals[best]} and {ordinals[worst]}"
  }

  if reached.all(it => it == reached[0]) { return "{range}, by drawing lots" }
  lots = if reached.any(it => it.best != it.worst) { " and perhaps on drawing lots" } else { "" }
  "{range}, depending on the exact score{lots}"
}

// Few tournaments have a game left, so this looks for one that does.
fn unfinished(edit rng: random.Rng) -> Generated {
  loop {
    found = generated.generate(edit rng)
    if found.official.games.any(game => game.score is none) { return found }
  }
}

test "a team is told the place that it would get by playing each score" (seed: u32) {
  var rng = random.new(seed)
  Generated { db, official, tried } = unfinished(edit rng)
  team = rng.choice(official.names) else panic("there are at least two")
  told = for_team(backend.fake_user("cy"), db, "cup", team_id(team))
  found = official.games.find_where(it => it.score is none and (it.home == team or it.away == team))
  expect (told is none) == (found is none)

  (some(outlook), some(next)) = (told, found) else return
  game = official.games[next]
  expect outlook.team == team
  expect outlook.opponent == if game.home == team { game.away } else { game.home }

  left = tried.games.count(it => it.score is none) - Int(tried.games[next].score is none)
  expect outlook.assumptions.contains("no score yet") == (left > 0)
  expect left == 0 or outlook.assumptions.contains(". {left} other game")

  // The lines cover each margin once, from the best to the worst.
  heard = outlook.prospects.flat_map(prospect => margins_heard(prospect.result))
  expect heard == List.filled_by(41, i => 20 - i)
  for i, prospect in outlook.prospects {
    margins = margins_heard(prospect.result)
    for margin in margins {
      expect prospect.place == expected_place(tried, next, team, margin)
    }

    // Two lines in a row only say the same if one of them is the tie.
    expect margins[0] is 20 | 0 | -1 or prospect.place != outlook.prospects[i - 1].place
  }
}

test "a team that has played all of its games has no outlook" {
  db = generated.saved(Paper {
    order: usual_order,
    names: ["Ants", "Bats", "Cats"],
    games: [
      model.Fixture { home: "Ants", away: "Bats", score: Score { home: 0, away: 0 } },
      model.Fixture { home: "Bats", away: "Cats" },
    ],
  })

  expect for_team(backend.fake_user("cy"), db, "cup", team_id("Ants")) is none
  expect for_team(backend.fake_user("cy"), db, "cup", team_id("Bats"))?.opponent == "Cats"
}

// ## A team that has no games left

const stays = "That team has no games left."
const may_move = "That team has no games left, but the other games may still move it."

test "only an unplayed game in its own pool may still move a team" with scenarios, test_tabs {
  play(() => {
    pools: List<List<Text>> = [["Owls", "Bats", "Foxes"], ["Hares", "Moles"]]
    cup = Cup.with_pools(signed_in("director"), pools, 0)
    cup.add_result("Owls", 2, "Bats", 1)
    _ = cup.add_game("Hares", "Moles")
    tab = joined("cy").open_tab(cup.address("/trial"))
    tab.type("Your team", "Owls")
    expect tab.texts(css(".outlook p")) == [stays]

    _ = cup.add_game("Bats", "Foxes")
    wait(5s)
    expect tab.texts(css(".outlook p")) == [may_move]
    try_by_form(tab, "Bats", 1, "Foxes", 0)
    expect tab.texts(css(".outlook p")) == [may_move]
  })
}

type Fate = unlisted | unplayed | tried | played

// Each pool has three teams, and so three games that it could have.
test "what a coach is told of a team goes by its own pool's games alone" (fates: [Fate; 6])
    with scenarios, test_tabs {
  play(() => {
    pools: List<List<Text>> = [["Owls", "Bats", "Foxes"], ["Hares", "Moles", "Lynx"]]
    (cup, coach) = (Cup.with_pools(signed_in("director"), pools, 0), joined("cy"))
    var waiting = List<Text>()  // The teams that have a game with no official score.
    for i, fate in fates {
      (home, away) = (pools[i / 3][i % 3], pools[i / 3][(i + 1) % 3])
      if fate is not :unlisted { _ = cup.add_game(home, away) }
      if fate is :played { cup.enter(home, 2, away, 1) }
      if fate is :tried { coach.send(cup.trying(home, 2, away, 1)) }
      if fate is :unplayed | :tried { waiting.extend([home, away]) }
    }

    tab = coach.open_tab(cup.address("/trial"))
    expect tab.is_visible("Your team") == not waiting.is_empty()
    if waiting.is_empty() { return }
    for names in pools {
      for name in names {
        tab.type("Your team", name)
        [told] = tab.texts(css(".outlook p")) else panic("it says one thing")
        if waiting.has(name) {
          expect told.starts_with("Where the next game")
        } else {
          expect told == if names.any(it => waiting.has(it)) { may_move } else { stays }
        }
      }
    }
  })
}

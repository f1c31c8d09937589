// Changing a game's teams. src/score_form/ has what that does to an open score form.
import calls { Edit, Seen }
import tasks
import test_tabs { BrowserTab, css, open_tab }
import time
import server/scenarios { anonymous, becomes_true, kill, start, wait }
import ../share/listed { Slot }
import ../share/pairs { TeamIds }
import ./account { joined, signed_in }
import ./cup { Cup, one_game }
import ./games
import ./main { play }
import ./outlook
import ./people { invited }
import ./teams
import ./trials

with scenarios

fn second_round() -> Slot {
  Slot { round: 2, day: time.Date.parse("2027-03-06"), time: time.TimeOfDay.of(14, 0, 0) }
}

// Also returns the id of the round 2 game, which is Owls against Bats.
fn mistaken() -> (Cup, Text) {
  pools: List<List<Text>> = [["Owls", "Bats", "Foxes"], ["Hares", "Lynx", "Moles"]]
  cup = Cup.with_pools(signed_in("director"), pools, 0)
  cup.add_result("Owls", 5, "Bats", 3)
  _ = cup.add_game("Hares", "Lynx")
  adding = Server.games.add(cup.id, cup.team("Owls"), cup.team("Bats"), second_round())
  id = cup.director.send(adding)
  (cup, id)
}

fn progress(cup: Cup) -> List<Text> { cup.official().pools.map(table => copy table.progress) }

test "a game gets another team, and all else stays, through a restart" {
  play(() => {
    (cup, id) = mistaken()
    (tables, before) = (cup.official(), cup.games())
    cup.change_teams(id, "Owls", "Foxes")
    kill()
    start([])
    expect cup.fixtures() == ["1 Owls-Bats", "1 Hares-Lynx", "2 Owls-Foxes"]
    expect cup.games()[..2] == before[..2] and cup.games()[2].slot == second_round()
    expect cup.official() == tables and progress(cup)[0] == "1 of 2 games played."
  })
}

test "what a team needs, and the next score, go by a game's new teams" {
  play(() => {
    ((cup, id), coach) = (mistaken(), joined("cy"))
    cup.change_teams(id, "Owls", "Foxes")
    needs =
      coach.send(Server.outlook.for_team(cup.id, cup.team("Foxes"))) else panic("it has a game")
    expect needs.opponent == "Owls"
    expect needs.prospects[0].result == "A win by 2 or more goals"
      and needs.prospects[0].place == "1st"
    expect coach.send(Server.outlook.for_team(cup.id, cup.team("Bats"))) is none

    invited("ola", :official).0.send(cup.entering("Owls", 6, "Foxes", 2))
    rows = cup.table().standings.rows
    expect rows.map(row => "{row.name} {row.points}") == ["Owls 6", "Bats 0", "Foxes 0"]
    expect rows[1].reason
      == "Goal difference puts Bats above Foxes, minus 2 against minus 4, with both level on 0 points."
  })
}

test "a later round robin goes by a game's new teams" {
  play(() => {
    (cup, id) = mistaken()
    cup.change_teams(id, "Owls", "Foxes")
    expect cup.director.send(Server.games.add_round_robin(cup.id)) == 3
    expect cup.fixtures()[3..] == ["3 Bats-Foxes", "3 Lynx-Moles", "4 Moles-Hares"]
  })
}

test "a game can go to another pool, or to teams that have met, or be turned round" {
  play(() => {
    (cup, id) = mistaken()
    cup.change_teams(id, "Lynx", "Moles")
    expect progress(cup) == ["Every game listed so far has been played.", "0 of 2 games played."]
    for (home, away) in [("Owls", "Bats"), ("Bats", "Owls")] {
      cup.change_teams(id, home, away)
      expect cup.fixtures() == ["1 Owls-Bats", "1 Hares-Lynx", "2 {home}-{away}"]
      expect cup.games()[2].slot == second_round()
      expect progress(cup) == ["1 of 2 games played.", "0 of 1 game played."]
    }
  })
}

test "a refused change of teams gives its reason, and like the same teams changes nothing" {
  play(() => {
    (cup, id) = mistaken()
    (before, played) = (cup.setup(), cup.games()[0].id)
    expect cup.change_teams(id, "Owls", "Owls") fails e and e.message == "A team can't play itself."
    expect cup.change_teams(id, "Owls", "Hares") fails e
      and e.message == "Owls and Hares are in different pools."
    for away in ["Foxes", "Bats"] {
      expect cup.change_teams(played, "Owls", away) fails e
        and e.message == "This game has a score, so its teams can't be changed."
    }

    change = cup.changing_teams(id, "Owls", "Foxes")
    expect anonymous().send(change) fails e and e.kind is :signed_out
    for member in [invited("ola", :official).0, joined("cy")] {
      expect member.send(change) fails e and e.message == "Only a director can do that."
    }

    cup.change_teams(id, "Owls", "Bats")
    expect cup.setup() == before
  })
}

test "a change of teams needs a game and teams of its tournament, and a screen that isn't behind" {
  play(() => {
    (cup, id) = mistaken()
    (was, other) = (cup.pair("Owls", "Bats"), Cup(cup.director, ["Cats"]))
    across = Edit.of(was, TeamIds { ..was, away: other.team("Cats") })
    expect cup.director.send(Server.games.set_teams(cup.id, id, across)) fails e
      and e.message == "That team has been removed."
    expect cup.director.send(Server.games.set_teams(cup.id, "final", Edit.of(was, was))) fails e
      and e.kind is :not_found

    late = cup.changing_teams(id, "Foxes", "Bats")
    cup.change_teams(id, "Owls", "Foxes")
    expect cup.director.send(late) fails e and e.code == "changed_elsewhere"
    expect cup.fixtures()[2] == "2 Owls-Foxes"
  })
}

test "a history keeps the teams of each score, even once they're renamed or removed" {
  play(() => {
    (cup, _) = mistaken()
    (id, lynx) = (cup.games()[1].id, cup.games()[1].away)
    cup.enter("Hares", 2, "Lynx", 1)
    cup.director.send(cup.clearing("Hares", "Lynx"))
    cup.change_teams(id, "Moles", "Lynx")
    cup.change_teams(id, "Moles", "Hares")
    cup.enter("Moles", 7, "Hares", 0)
    cup.director.send(cup.clearing("Moles", "Hares"))
    cup.change_teams(id, "Foxes", "Bats")
    cup.enter("Foxes", 4, "Bats", 3)

    _ = cup.director.send(Server.teams.rename(cup.id, cup.team("Hares"), Edit.of("Hares", "Elks")))
    cup.director.send(Server.teams.remove(cup.id, Seen.of(lynx)))
    expect cup.history(id) == [
      "The director: Foxes 4, Bats 3",
      "The director: cleared",
      "The director: Moles 7, Elks 0",
      "The director: cleared",
      "The director: Elks 2, Lynx 1",
    ]
  })
}

test "a trial score turns round with its teams, and is set aside while the game has others" {
  play(() => {
    ((cup, _), coach) = (mistaken(), joined("cy"))
    id = cup.games()[1].id
    coach.send(cup.trying("Hares", 4, "Lynx", 1))
    for (home, away, expected) in [
      ("Lynx", "Hares", "Lynx 1, Hares 4"), ("Hares", "Moles", "none"), ("Owls", "Foxes", "none"),
      ("Hares", "Lynx", "Hares 4, Lynx 1"),
    ] {
      cup.change_teams(id, home, away)
      trial = coach.send(Server.trials.mine(cup.id))
      expect (trial.open_games[0].score?.spoken(home, away) else "none") == expected
      expect trial.pools[0].standings.rows == trial.pools[0].official_rows
      expect trial.pools[1].standings.rows[0].points == if expected == "none" { 0 } else { 3 }
    }
  })
}

type Rival = score | other_teams | team_moves | team_goes

test "a change of teams can race a score, another change or its team leaving, and only one stands" {
  play(() => {
    rival = each(Rival.all)
    simulate(only: [], () => {
      (cup, _) = mistaken()
      (id, moles) = (cup.games()[1].id, cup.setup().teams[4])
      (change, dee) = (cup.changing_teams(id, "Hares", "Moles"), invited("dee", :director).0)
      (scoring, turning) =
        (cup.entering("Hares", 1, "Lynx", 0), cup.changing_teams(id, "Lynx", "Hares"))
      is_saved = tasks.map_index(2, i => {
        reply = match rival {
          _ if i == 0 => cup.director.post_call(change)
          :score => dee.post_call(scoring)
          :other_teams => dee.post_call(turning)
          :team_moves => dee.post_call(cup.moving("Moles", :b, :a))
          :team_goes => dee.post_call(Server.teams.remove(cup.id, Seen.of(moles)))
        }

        expect reply.status() < 500
        reply.status() == 200
      })

      game = cup.games().first_where(it => it.id == id)
      if rival is :team_goes {
        // A team that's removed takes its games with it.
        expect is_saved[1] and game?.away.name == if is_saved[0] { none } else { some("Lynx") }
      } else {
        expect is_saved[0] != is_saved[1] and (game?.away.name == "Moles") == is_saved[0]
        expect (game?.score is not none) == (rival is :score and is_saved[1])
      }
    })
  })
}

// ## Through the page

pub fn choose_teams(tab: BrowserTab, home: Str, away: Str) {
  tab.type("First team", home)
  tab.type("Second team", away)
  tab.click("Save teams")
}

pub fn click_slowly(tab: BrowserTab, button: Str) {
  tab.set_network(:late_request(3s))
  tab.click(button)
  tab.set_network(:ok)
}

test "a director changes a game's teams on its screen, and a visitor's list follows"
    with test_tabs {
  play(() => {
    (cup, id) = mistaken()
    tab = cup.director.open_tab(cup.address("/games/{id}"))
    visitor = open_tab(cup.address("/games"), browser: "other")
    expect tab.value("First team") == cup.team("Owls")
      and tab.value("Second team") == cup.team("Bats")
    tab.type("Second team", "Foxes in Pool A")
    tab.click("Save teams")
    expect tab.is_visible("This game is now Owls against Foxes.")
    expect tab.texts(css("hgroup h2")) == ["Owls against Foxes"]
    expect becomes_true(5s, () => visitor.is_visible("Owls against Foxes"))
    expect visitor.texts(css(".rounds h2")) == ["Round 1", "Round 2"]
    expect visitor.texts(css(".games small"))[4..] == ["Pool A", "March 6, 2027 at 2:00 PM"]
    expect visitor.is_visible("Showing 3 of 3 games.")
    visitor.type("Whose games", "Bats")
    expect visitor.texts(css(".games div > a")) == ["Owls 5, Bats 3"]

    choose_teams(tab, "Lynx in Pool B", "Moles in Pool B")
    visitor.type("Whose games", "Moles")
    expect becomes_true(5s, () => visitor.is_visible("Lynx against Moles"))
    expect visitor.texts(css(".games small")) == ["Pool B", "March 6, 2027 at 2:00 PM"]

    // Their own changes don't make their screen an old one.
    tab.click("Remove game")
    tab.click("Remove")
    expect cup.games().size == 2
  })
}

test "only a director is offered a change of teams, and only for a game with no score"
    with test_tabs {
  play(() => {
    (cup, id) = mistaken()
    for viewer in [invited("ola", :official).0, joined("cy"), anonymous()] {
      tab = viewer.open_tab(cup.address("/games/{id}"))
      expect tab.is_visible("Not played yet") and not tab.is_visible("Save teams")
    }

    tab = cup.director.open_tab(cup.address("/games/{cup.games()[0].id}"))
    expect tab.is_visible("Save schedule") and not tab.is_visible("Save teams")
    tab.visit(cup.address("/games/{id}"))
    choose_teams(tab, "Owls in Pool A", "Owls in Pool A")
    expect tab.is_visible("A team can't play itself.")
    choose_teams(tab, "Owls in Pool A", "Hares in Pool B")
    expect tab.is_visible("Owls and Hares are in different pools.")
    choose_teams(tab, "Owls in Pool A", "Bats in Pool A")
    expect tab.is_visible("This game is now Owls against Bats.")
  })
}

test "a visitor reads a removed team's last name in the history of its old game" with test_tabs {
  play(() => {
    (cup, id) = one_game()
    cup.enter("Owls", 5, "Bats", 3)
    cup.director.send(cup.clearing("Owls", "Bats"))
    _ = cup.director.send(Server.teams.rename(cup.id, cup.team("Bats"), Edit.of("Bats", "Wrens")))
    wrens = cup.game("Owls", "Wrens").away
    cup.change_teams(id, "Owls", "Foxes")
    cup.director.send(Server.teams.remove(cup.id, Seen.of(wrens)))

    visitor = open_tab(cup.address("/games/{id}"))
    expect visitor.texts(css("hgroup h2")) == ["Owls against Foxes"]
    expect visitor.texts(css(".history span"))
      == ["The director cleared the score.", "The director entered Owls 5, Wrens 3."]
  })
}

test "a director whose save is overtaken by a score is told why" with test_tabs {
  play(() => {
    (cup, id) = mistaken()
    cup.change_teams(id, "Owls", "Foxes")
    tab = cup.director.open_tab(cup.address("/games/{id}"))
    tab.set_network(each(:late_request(3s), :lost_request(2)))
    choose_teams(tab, "Bats in Pool A", "Foxes in Pool A")
    cup.enter("Owls", 6, "Foxes", 2)
    expect becomes_true(
      45s,
      () => tab.has_text(css("body"), "This game has a score, so its teams can't be changed."),
    )
    wait(2s)
    expect tab.has_text(css("body"), "This game has a score, so its teams can't be changed.")
    expect tab.texts(css(".scoreboard")) == ["Owls 6, Foxes 2"]
  })
}

test "a director is shown another's change before they replace it" with test_tabs {
  play(() => {
    (cup, id) = mistaken()
    tab = cup.director.open_tab(cup.address("/games/{id}"))
    tab.type("Second team", "Foxes in Pool A")
    cup.change_teams(id, "Bats", "Owls")
    wait(5s)
    tab.click("Save teams")
    expect tab.has_text(css("body"), "This changed to “Owls in Pool A” while you were editing.")
    expect cup.fixtures()[2] == "2 Bats-Owls"
    tab.click("Keep mine")
    tab.click("Save teams")
    expect tab.is_visible("This game is now Bats against Foxes.")
      and cup.fixtures()[2] == "2 Bats-Foxes"
  })
}

test "goals that a coach has typed don't pass to other teams" with test_tabs {
  play(() => {
    (cup, id) = mistaken()
    tab = joined("cy").open_tab(cup.address("/trial"))
    tab.type("Goals for Owls, playing Bats", "0")
    tab.type("Goals for Bats, playing Owls", "9")
    is_overtaken = each(false, true)
    if is_overtaken { click_slowly(tab, "Try this score for Owls against Bats") }
    cup.change_teams(id, "Owls", "Foxes")
    wait(5s)
    if is_overtaken {
      expect tab.has_text(css("body"), "Nothing was saved. This game is now Owls against Foxes.")
    }

    expect tab.value("Goals for Foxes, playing Owls") == ""
    tab.reload()
    expect tab.value("Goals for Foxes, playing Owls") == ""
  })
}

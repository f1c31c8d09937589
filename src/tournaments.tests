import test_tabs { BrowserTab, css, open_tab }
import server/scenarios { anonymous }
import ./account { joined, signed_in }
import ./cup { circle_cup }
import ./main { play }
import ./people { invited }
import ./standings { ladder }

test "a director starts tournaments, and a visitor sees them, newest first"
    with scenarios, test_tabs {
  play(() => {
    visitor = open_tab("/")
    expect visitor.is_visible("There are no tournaments yet.")
    expect not visitor.is_visible("Create tournament")

    director = signed_in("director")
    _ = director.send(Server.tournaments.create("Spring Cup"))
    tab = director.open_tab("/")
    tab.type("Tournament name", "Autumn Cup")
    tab.click("Create tournament")
    visitor.reload()
    expect visitor.texts(css(".tournaments h2")) == ["Autumn Cup", "Spring Cup"]
  })
}

test "only a director starts a tournament" with scenarios {
  play(() => {
    creating = Server.tournaments.create("Spring Cup")
    expect anonymous().send(creating) fails e and e.kind is :signed_out
    for member in [joined("cy"), invited("ola", :official).0] {
      expect member.send(creating) fails e and e.message == "Only a director can do that."
    }
  })
}

// Moves a row of a sortable list up, by the keys.
pub fn move_up(tab: BrowserTab, name: Str, steps: Int) {
  tab.press_in("Move {name}", "enter")
  for _ in 0..steps { tab.press("up") }
  tab.press("enter")
}

test "a director reorders the tiebreaks, and the table follows once that's saved"
    with scenarios, test_tabs {
  play(() => {
    cup = circle_cup(signed_in("director"))
    tab = cup.director.open_tab(cup.address("/setup"))
    move_up(tab, "Results among the tied teams", 2)
    expect tab.is_visible("This order hasn't been saved yet.")
    expect anonymous().send(Server.standings.official(cup.id)).pools[0].standings.rows[1].name
      == "Cats"

    tab.click("Save order")
    tab.click("Standings")
    expect ladder(tab) == ["1st Owls", "2nd Bats", "3rd Cats", "4th Dogs"]
    expect tab.texts(css(".tiebreaks strong"))
      == ["Results among the tied teams.", "Goal difference.", "Goals scored."]
  })
}

test "a director's order doesn't replace another's unseen" with scenarios, test_tabs {
  play(() => {
    cup = circle_cup(signed_in("director"))
    (first, second) = (cup.director, invited("dee", :director).0)
    (tab, other) = (first.open_tab(cup.address("/setup")), second.open_tab(cup.address("/setup")))
    move_up(tab, "Goals scored", 1)
    move_up(other, "Results among the tied teams", 2)
    other.click("Save order")
    tab.click("Save order")
    expect tab.has_text(css("form"), "while you were editing")
    expect first.send(Server.tournaments.setup(cup.id)).tiebreaks[0] is :head_to_head
  })
}

test "a director renames a tournament" with scenarios, test_tabs {
  play(() => {
    cup = circle_cup(signed_in("director"))
    tab = cup.director.open_tab(cup.address("/setup"))
    tab.type("Tournament name", "Winter Cup")
    tab.click("Rename tournament")
    expect tab.texts(css("h1")) == ["Winter Cup"]
  })
}

test "an order has each tiebreak once" {
  expect TiebreakOrder.of([:goals_scored, :goal_difference]) is none
  expect TiebreakOrder.of([:goals_scored, :goals_scored, :head_to_head]) is none
}

test "a director deletes a tournament, and the others stay" with scenarios, test_tabs {
  play(() => {
    director = signed_in("director")
    (cup, other) = (circle_cup(director), circle_cup(director))
    tab = director.open_tab(cup.address("/setup"))
    tab.click("Delete this tournament")
    tab.click("Delete")
    expect tab.address() == "/" and tab.count(css(".tournaments li")) == 1
    expect cup.games() fails e and e.kind is :not_found
    expect other.games().count(game => game.score is not none) == 6
  })
}

test "a tournament isn't deleted if a game has been played since the director looked"
    with scenarios {
  play(() => {
    cup = circle_cup(signed_in("director"))
    _ = cup.add_game("Dogs", "Owls")
    seen = Seen.of(cup.setup())
    cup.director.send(cup.entering("Dogs", 1, "Owls", 0))
    expect cup.director.send(Server.tournaments.delete(seen)) fails e
      and e.code == "changed_elsewhere"
  })
}

test "a tournament that looked over isn't deleted if a game has been added and played since"
    with scenarios {
  play(() => {
    cup = circle_cup(signed_in("director"))
    seen = Seen.of(cup.setup())
    cup.add_result("Bats", 0, "Dogs", 1)
    expect cup.director.send(Server.tournaments.delete(seen)) fails e
      and e.code == "changed_elsewhere"
  })
}

type GameChange = nothing | correct | clear | enter | add

test "a tournament is deleted just when its games are as the director saw them" with scenarios {
  play(() => {
    cup = circle_cup(signed_in("director"))
    _ = cup.add_game("Dogs", "Cats")
    if each(false, true) { cup.director.send(cup.entering("Dogs", 1, "Cats", 0)) }
    games_seen = cup.games()
    seen = Seen.of(cup.setup())
    for change in [each(GameChange.all), each(GameChange.all)] {
      match change {
        :nothing => {}
        :correct => cup.director.send(cup.entering("Dogs", 0, "Bats", 1))
        :clear => cup.director.send(cup.clearing("Dogs", "Bats"))
        :enter => cup.director.send(cup.entering("Dogs", 1, "Cats", 0))
        :add => _ = cup.add_game("Bats", "Dogs")
      }
    }

    is_as_seen = cup.games() == games_seen
    reply = cup.director.post_call(Server.tournaments.delete(seen))
    expect (reply.status() == 200) == is_as_seen
    expect is_as_seen or reply.text_at("code") == "changed_elsewhere"
  })
}

test "a director's own changes on the set-up screen don't stop its deletion"
    with scenarios, test_tabs {
  play(() => {
    cup = circle_cup(signed_in("director"))
    tab = cup.director.open_tab(cup.address("/setup"))
    tab.type("New team", "Elks")
    tab.click("Add team")
    tab.click("Delete this tournament")
    tab.click("Delete")
    expect cup.games() fails e and e.kind is :not_found
  })
}

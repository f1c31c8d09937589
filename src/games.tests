import test_tabs { css, open_tab }
import time
import server/scenarios { becomes_true, wait }
import ../share/listed { ListedTeam, TeamName }
import ./account { signed_in }
import ./cup { Cup }
import ./main { play }
import ./trials { half_played }

with scenarios

test "a round robin adds just the pairs that have no game, in new rounds" {
  play(() => {
    cup = Cup(signed_in("director"), ["A", "B", "C"])
    _ = cup.add_game("C", "A", round: 4)
    expect cup.director.send(Server.games.add_round_robin(cup.id)) == 2
    expect cup.fixtures() == ["4 C-A", "5 B-C", "6 A-B"]
    expect cup.director.send(Server.games.add_round_robin(cup.id)) == 0
  })
}

test "a game needs two different teams from its own tournament" {
  play(() => {
    director = signed_in("director")
    (cup, other) = (Cup(director, ["A"]), Cup(director, ["B"]))
    expect cup.add_game("A", "A") fails e and e.message == "A team can't play itself."
    across = Server.games.add(cup.id, cup.team("A"), other.team("B"), Slot { round: 1 })
    expect director.send(across) fails e and e.kind is :not_found
    expect director.send(Server.games.add_round_robin(cup.id)) fails e
      and e.message == "Add at least two teams first."
  })
}

test "games are listed by round, day and time, and a day that has passed is allowed" {
  play(() => {
    cup = Cup(signed_in("director"), ["A", "B", "C", "D"])
    _ = (cup.add_game("A", "B", round: 2), cup.add_game("A", "C"))
    for (home, day, hour) in [
      ("A", "2020-05-02", 9), ("B", "2020-05-01", 14), ("C", "2020-05-01", 9),
    ] {
      slot = Slot { round: 1, day: time.Date.parse(day), time: time.TimeOfDay.of(hour, 0, 0) }
      _ = cup.director.send(Server.games.add(cup.id, cup.team(home), cup.team("D"), slot))
    }

    expect cup.fixtures() == ["1 C-D", "1 B-D", "1 A-D", "1 A-C", "2 A-B"]
  })
}

test "a game isn't moved or removed from a screen that's behind" {
  play(() => {
    cup = Cup(signed_in("director"), ["A", "B"])
    id = cup.add_game("A", "B")
    seen = cup.game("A", "B")
    moving = Server.games.move(cup.id, id, Edit.of(seen.slot, Slot { round: 2 }))
    _ = cup.director.send(moving)
    expect cup.director.send(moving) fails e and e.code == "changed_elsewhere"
    expect cup.director.send(Server.games.remove(cup.id, Seen.of(seen))) fails e
      and e.code == "changed_elsewhere"
    expect cup.fixtures() == ["2 A-B"]
  })
}

test "a team's games are removed with it, and no others" {
  play(() => {
    cup = Cup(signed_in("director"), ["A", "B", "C"])
    _ = cup.director.send(Server.games.add_round_robin(cup.id))
    cup.director.send(Server.teams.remove(cup.id, Seen.of(cup.game("A", "B").home)))
    expect cup.fixtures() == ["1 B-C"]
  })
}

// ## Through the page

test "a director adds a game, and then the rest of a round robin" with test_tabs {
  play(() => {
    cup = Cup(signed_in("director"), ["Owls", "Bats", "Cats"])
    tab = cup.director.open_tab(cup.address("/games"))
    expect tab.is_visible("The director hasn't listed any games yet.")
    tab.type("First team", "Owls")
    tab.type("Second team", "Owls")
    tab.type("Day (optional)", "2027-03-06")
    tab.click("Add game")
    expect tab.is_visible("A team can't play itself.")

    tab.type("Second team", "Bats")
    tab.click("Add game")
    tab.click("Add a round robin")
    expect tab.is_visible("Added 2 games.")
    expect tab.texts(css(".rounds h2")) == ["Round 1", "Round 2", "Round 3"]
    expect tab.texts(css(".games div > a"))
      == ["Owls against Bats", "Cats against Owls", "Bats against Cats"]
    expect tab.is_visible("March 6, 2027")
  })
}

test "a round robin may reach round 999, and adds nothing if it would go past" with test_tabs {
  play(() => {
    cup = Cup(signed_in("director"), ["Owls", "Bats", "Foxes"])
    round: Round = each(997, 998)
    _ = cup.add_game("Owls", "Bats", round: round)
    tab = cup.director.open_tab(cup.address("/games"))
    tab.click("Add a round robin")
    if round == 997 {
      expect tab.is_visible("Added 2 games.")
      expect cup.fixtures() == ["997 Owls-Bats", "998 Foxes-Owls", "999 Bats-Foxes"]
    } else {
      expect tab.has_text(css("body"), "That would go past round 999.")
      expect cup.fixtures() == ["998 Owls-Bats"]
    }
  })
}

test "a director moves a game and then removes it, and a visitor is offered neither"
    with test_tabs {
  play(() => {
    cup = Cup(signed_in("director"), ["Owls", "Bats"])
    address = cup.address("/games/{cup.add_game("Owls", "Bats")}")
    (tab, visitor) = (cup.director.open_tab(address), open_tab(address, browser: "other"))
    tab.type("Round", "3")
    tab.type("Time (optional)", "14:30")
    tab.click("Save schedule")
    expect becomes_true(5s, () => visitor.has_text(css("hgroup"), "Round 3, 2:30"))
    expect not visitor.is_visible("Save schedule") and not visitor.is_visible("Remove game")

    tab.click("Remove game")
    tab.click("Remove")
    expect tab.address() == cup.address("/games") and cup.games().is_empty()
  })
}

test "a team's name leads to its games, which can be narrowed to those still to play"
    with test_tabs {
  play(() => {
    tab = open_tab(half_played().address())
    tab.click("Owls")
    expect tab.texts(css(".games div > a")) == ["Owls 5, Bats 3", "Cats against Owls"]
    tab.click("Only games still to play")
    expect tab.texts(css(".games div > a")) == ["Cats against Owls"]
    expect tab.is_visible("Showing 1 of 3 games.")
    tab.type("Whose games", "Every team")
    expect tab.texts(css(".rounds h2")) == ["Round 2", "Round 3"]
  })
}

test "the name of a team that has no games leads to a filter that says whose they are"
    with test_tabs {
  play(() => {
    cup = Cup(signed_in("director"), ["Owls", "Bats", "Cats"])
    _ = cup.add_game("Owls", "Bats")
    tab = open_tab(cup.address())
    tab.click("Cats")
    expect tab.is_visible("Showing 0 of 1 game.") and tab.value("Whose games") == cup.team("Cats")
  })
}

test "a screen that's about one team says which, or else is about none" with test_tabs {
  play(() => {
    cup = Cup(signed_in("director"), ["Owls", "Bats", "Cats", "Dogs"])
    _ = (cup.add_game("Owls", "Bats"), cup.add_game("Cats", "Bats"))
    (screen, choice) = each(("games", "Whose games"), ("trial", "Your team"))
    name: TeamName = each("Cats", "Dogs")
    tab = cup.director.open_tab(cup.address("/{screen}?team={cup.team(name)}"))
    expect tab.value(choice) == cup.team(name)

    // The team is removed while the screen is open, and then an old link to it is followed.
    cup.director.send(Server.teams.remove(cup.id, Seen.of(ListedTeam {
      id: cup.team(name),
      name,
      pool: :a,
    })))

    for is_reopened in [false, true] {
      if is_reopened { tab.visit(cup.address("/{screen}?team={cup.team(name)}")) }
      wait(5s)
      expect tab.value(choice) == "" and not tab.has_text(css("main"), "That team")
      expect tab.count(css(".games li, .trial-game")) == cup.games().size
    }
  })
}

import calls { Edit, ExportCall }
import test_tabs { css }
import server/scenarios { anonymous, wait }
import ../share/listed { TeamName }
import ./account { joined, signed_in }
import ./cup { Cup }
import ./main { play }
import ./people { invited }
import ./standings { ladder }
import ./teams
import ./tournaments { move_up }
import ./trials

with scenarios

// Owls and Bats have tied, and each has beaten Cats by the same score.
fn deadlocked() -> Cup {
  cup = Cup(signed_in("director"), ["Owls", "Bats", "Cats"])
  cup.add_result("Owls", 2, "Bats", 2)
  cup.add_result("Owls", 2, "Cats", 0)
  cup.add_result("Bats", 2, "Cats", 0)
  cup.end_play()
  cup
}

pub fn drawing(cup: Cup, names: [Str]) -> ExportCall<()> {
  Server.lots.record(cup.id, names.map(name => cup.team(name)))
}

pub fn places(cup: Cup) -> Text {
  rows = anonymous().send(Server.standings.official(cup.id)).pools[0].standings.rows
  rows.map(row => "{row.place} {row.name}").join(", ")
}

const not_level = "Lots are only for teams that nothing separates after the last game."
const lots_wait = "Lots wait until play has ended."

test "a director records a draw, and then withdraws it" with test_tabs {
  play(() => {
    cup = deadlocked()
    tab = cup.director.open_tab(cup.address())
    expect tab.is_visible("Official standings") and tab.is_visible("Lots for 1st place")
    move_up(tab, "Owls", 1)
    tab.click("Record this order")
    expect ladder(tab) == ["1st Owls", "2nd Bats", "3rd Cats"] and tab.is_visible("Final standings")
    expect tab.texts(css(".reason"))[0]
      == "Drawing lots put Owls above Bats, with both level on 4 points and on every tiebreak."
    expect tab.is_visible(
      "No tiebreak is left, so lots were drawn, and the order was Owls, then Bats."
    )
    expect tab.is_visible("The draw's order was Owls, then Bats.")

    tab.click("Withdraw this draw")
    expect ladder(tab) == ["joint 1st Bats", "joint 1st Owls", "3rd Cats"]
  })
}

test "a draw is for exactly the teams that are level, while play is ended" {
  play(() => {
    cup = deadlocked()
    wrong: [List<Str>] = [
      [],
      ["Owls"],
      ["Owls", "Owls"],
      ["Cats", "Owls"],
      ["Owls", "Bats", "Cats"],
    ]
    for names in wrong {
      expect cup.director.send(drawing(cup, names)) fails e and e.message == not_level
    }

    cup.director.send(cup.reopening())
    if each(false, true) { _ = cup.add_game("Cats", "Owls") }
    expect cup.director.send(drawing(cup, ["Owls", "Bats"])) fails e and e.message == lots_wait
  })
}

test "only a director records a draw, and a second doesn't replace the first" {
  play(() => {
    (cup, (official, _)) = (deadlocked(), invited("ola", :official))
    expect official.send(drawing(cup, ["Bats", "Owls"])) fails e and e.kind is :forbidden
    cup.director.send(drawing(cup, ["Owls", "Bats"]))
    expect cup.director.send(drawing(cup, ["Bats", "Owls"])) fails e
      and e.message == "A draw has already been recorded for those teams."
    expect places(cup) == "1 Owls, 2 Bats, 3 Cats"
  })
}

test "two ties draw lots apart from each other" {
  play(() => {
    cup = Cup(signed_in("director"), ["Owls", "Bats", "Cats", "Dogs"])
    cup.add_result("Owls", 2, "Cats", 0)
    cup.add_result("Bats", 2, "Dogs", 0)
    cup.end_play()
    cup.director.send(drawing(cup, ["Dogs", "Cats"]))
    cup.director.send(drawing(cup, ["Owls", "Bats"]))
    expect places(cup) == "1 Owls, 2 Bats, 3 Dogs, 4 Cats"

    ties = cup.director.send(Server.lots.list(cup.id))
    expect ties.map(tie => (tie.place, tie.is_drawn)) == [(1, true), (3, true)]
    cup.director.send(Server.lots.withdraw(cup.id, Seen.of(ties[0])))
    expect places(cup) == "1 Bats, 1 Owls, 3 Dogs, 4 Cats"
  })
}

test "an old screen can't withdraw a newer draw" {
  play(() => {
    cup = deadlocked()
    cup.director.send(drawing(cup, ["Bats", "Owls"]))
    seen = Seen.of(cup.director.send(Server.lots.list(cup.id))[0])
    cup.director.send(Server.lots.withdraw(cup.id, seen))
    cup.director.send(drawing(cup, ["Owls", "Bats"]))
    expect cup.director.send(Server.lots.withdraw(cup.id, seen)) fails e
      and e.message == "That draw has already been withdrawn."
  })
}

test "a draw stops counting when a correction changes who is level, or play is reopened" {
  play(() => {
    cup = deadlocked()
    cup.director.send(drawing(cup, ["Owls", "Bats"]))
    cup.director.send(cup.entering("Bats", 3, "Cats", 1))
    expect places(cup) == "1 Bats, 2 Owls, 3 Cats"

    cup.director.send(cup.entering("Bats", 2, "Cats", 2))
    cup.director.send(cup.entering("Owls", 2, "Cats", 2))
    expect places(cup) == "1 Bats, 1 Cats, 1 Owls"
    cup.director.send(drawing(cup, ["Cats", "Bats", "Owls"]))
    expect places(cup) == "1 Cats, 2 Bats, 3 Owls"

    cup.director.send(cup.reopening())
    expect places(cup) == "1 Bats, 1 Cats, 1 Owls"
  })
}

test "a draw outlasts a correction, and a second call to end play" {
  play(() => {
    (cup, (ola, _)) =
      (Cup(signed_in("director"), ["Owls", "Bats", "Foxes"]), invited("ola", :official))
    cup.add_result("Owls", 3, "Bats", 3)
    cup.end_play()
    cup.director.send(drawing(cup, ["Owls", "Bats"]))
    ola.send(cup.entering("Owls", 3, "Bats", 4))
    expect cup.table().standings.rows[0].reason == "Points put Bats above Foxes, 3 to 0."
    expect cup.official().is_ended

    ola.send(cup.entering("Owls", 4, "Bats", 4))
    expect places(cup) == "1 Owls, 2 Bats, 3 Foxes"
    cup.end_play()
    expect places(cup) == "1 Owls, 2 Bats, 3 Foxes"
  })
}

fn rename(cup: Cup, name: TeamName, new_name: TeamName) {
  _ = cup.director.send(Server.teams.rename(cup.id, cup.team(name), Edit.of(name, new_name)))
  wait(5s)
}

test "renaming a team doesn't undo the order that a director has arranged" with test_tabs {
  play(() => {
    cup = deadlocked()
    tab = cup.director.open_tab(cup.address())
    move_up(tab, "Owls", 1)
    rename(cup, "Bats", "Vampires")
    rename(cup, "Owls", "Wrens")
    tab.click("Record this order")
    expect places(cup) == "1 Wrens, 2 Vampires, 3 Cats"
  })
}

test "the form for a draw shows today's names in the director's order, and records just that"
    with test_tabs {
  play(() => {
    cup = deadlocked()
    tab = cup.director.open_tab(cup.address())
    var expected: List<Text> = ["Bats", "Owls"]
    if each(false, true) {
      move_up(tab, "Owls", 1)
      expected.reverse()
    }

    // The new name comes before the other team's, or after it.
    (name, new_name): (TeamName, TeamName) = (each("Bats", "Owls"), each("Ants", "Wrens"))
    rename(cup, name, new_name)
    expected = expected.map(it => if it == name { Text(new_name) } else { copy it })
    expect tab.texts(css(".draw strong")) == expected
    tab.click("Record this order")
    expect places(cup) == "1 {expected[0]}, 2 {expected[1]}, 3 Cats"
  })
}

test "an order that's been arranged outlasts a correction that moves the tie to another place"
    with test_tabs {
  play(() => {
    cup = Cup(signed_in("director"), ["Owls", "Bats", "Cats", "Dogs"])
    cup.add_result("Owls", 2, "Bats", 2)
    cup.add_result("Cats", 1, "Dogs", 1)
    cup.end_play()
    tab = cup.director.open_tab(cup.address())
    move_up(tab, "Owls", 1)
    cup.director.send(cup.entering("Cats", 1, "Dogs", 0))
    wait(5s)
    tab.click("Record this order")
    expect places(cup) == "1 Cats, 2 Owls, 3 Bats, 4 Dogs"
  })
}

test "an old draw doesn't settle a new tie" {
  play(() => {
    cup = Cup(signed_in("director"), ["Owls", "Bats"])
    cup.add_result("Owls", 3, "Bats", 3)
    cup.end_play()
    cup.director.send(drawing(cup, ["Owls", "Bats"]))
    expect places(cup) == "1 Owls, 2 Bats"

    cup.director.send(cup.reopening())
    _ = cup.add_game("Bats", "Owls")
    coach = joined("cy")
    coach.send(cup.trying("Bats", 2, "Owls", 2))
    tried = coach.send(Server.trials.mine(cup.id)).pools[0].standings
    expect tried.rows.map(row => (row.place, row.points)) == [(1, 2), (1, 2)]
    cup.director.send(cup.entering("Bats", 2, "Owls", 2))
    expect places(cup) == "1 Bats, 1 Owls" and cup.table().standings == tried

    cup.end_play()
    expect cup.table().standings == tried
    expect cup.director.send(Server.lots.list(cup.id)).map(tie => (tie.place, tie.is_drawn))
      == [(1, false)]
  })
}

test "one round isn't final, and no draw is offered until play has ended" with test_tabs {
  play(() => {
    cup = Cup(signed_in("director"), ["Owls", "Bats", "Foxes", "Hares"])
    cup.add_result("Owls", 5, "Bats", 3)
    cup.add_result("Foxes", 5, "Hares", 4)
    tab = cup.director.open_tab(cup.address())
    expect tab.texts(css("hgroup h2")) == ["Official standings"]

    cup.director.send(cup.entering("Foxes", 5, "Hares", 3))
    wait(5s)
    expect tab.texts(css("hgroup h2")) == ["Official standings"] and tab.count(css(".draw")) == 0
    expect cup.director.send(drawing(cup, ["Owls", "Foxes"])) fails e and e.message == lots_wait

    tab.click("End play")
    expect tab.texts(css(".draw h2")) == ["Lots for 1st place", "Lots for 3rd place"]
    expect tab.texts(css(".draw strong")) == ["Foxes", "Owls", "Bats", "Hares"]
    for names in [["Owls", "Foxes"], ["Bats", "Hares"]] {
      expect tab.texts(css("hgroup h2")) == ["Official standings"]
      cup.director.send(drawing(cup, names))
      wait(5s)
    }

    expect tab.texts(css("hgroup h2")) == ["Final standings"]
  })
}

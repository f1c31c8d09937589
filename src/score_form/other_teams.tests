// The score form only saves goals for the teams that they were typed for, and warns once of others.
import test_tabs { css }
import server/scenarios { wait }
import ../../share/score { Goals }
import ../championship
import ../changing_teams { choose_teams, click_slowly }
import ../cup { Cup, one_game }
import ../main { play }
import ./helpers {
  are_empty, gold, is_told, open_as_official, reconnect, two_finalists, type_goals,
}

with scenarios, test_tabs

// ## In a pool game

test "an official who opened the game before its teams changed is refused, once" {
  play(() => {
    (cup, id) = one_game()
    tab = open_as_official(cup, "/games/{id}")
    type_goals(tab, "Owls", 6, "Bats", 2)
    (home, away) = each(("Owls", "Foxes"), ("Bats", "Owls"))

    // The page stops a press that comes after the change, and the server one that's overtaken.
    is_overtaken = each(false, true)
    if is_overtaken { click_slowly(tab, "Save score") }
    cup.change_teams(id, home, away)
    wait(5s)
    if not is_overtaken { tab.click("Save score") }
    expect tab.has_text(css("form"), "Nothing was saved. This game is now {home} against {away}.")
    expect tab.value("Goals for {home}") == "" and tab.value("Goals for {away}") == ""
    tab.click("Save score")
    expect cup.history(id).is_empty()

    type_goals(tab, home, 1, away, 0)
    tab.click("Save score")
    expect cup.history(id) == ["ola: {home} 1, {away} 0"]
  })
}

test "a clear is refused once for new teams, and once more for their score" {
  play(() => {
    (cup, id) = one_game()
    tab = open_as_official(cup, "/games/{id}")
    type_goals(tab, "Owls", 6, "Bats", 2)
    cup.change_teams(id, "Owls", "Foxes")
    cup.enter("Owls", 1, "Foxes", 0)
    wait(5s)
    for warning in ["This game is now Owls against Foxes.", "has entered Owls 1, Foxes 0"] {
      tab.click("Clear score")
      tab.click("Clear")
      expect tab.has_text(css("body"), warning) and tab.value("Goals for Foxes") == ""
      expect cup.history(id) == ["The director: Owls 1, Foxes 0"]
    }

    tab.click("Clear score")
    tab.click("Clear")
    expect cup.history(id) == ["ola: cleared", "The director: Owls 1, Foxes 0"]
  })
}

test "teams that change while an official is asked whether to clear are named, once" {
  play(() => {
    (cup, id) = one_game()
    cup.enter("Owls", 3, "Bats", 3)
    tab = open_as_official(cup, "/games/{id}")
    tab.click("Clear score")
    tab.set_network(:offline)
    cup.director.send(cup.clearing("Owls", "Bats"))
    cup.change_teams(id, "Owls", "Foxes")
    cup.enter("Owls", 1, "Foxes", 0)
    reconnect(tab)
    tab.click("Clear")
    expect is_told(tab, "This game is now Owls against Foxes.")

    type_goals(tab, "Owls", 6, "Foxes", 2)
    tab.click("Save score")
    expect is_told(tab, "The director has entered Owls 1, Foxes 0 in the meantime.")
    tab.click("Save score")
    expect cup.history(id) == [
      "ola: Owls 6, Foxes 2",
      "The director: Owls 1, Foxes 0",
      "The director: cleared",
      "The director: Owls 3, Bats 3",
    ]
  })
}

test "goals that were typed during a change of teams that's then undone are refused, once" {
  play(() => {
    (cup, id) = one_game()
    tab = open_as_official(cup, "/games/{id}")
    (home, away, opponent) = each(("Bats", "Owls", "Bats"), ("Owls", "Foxes", "Foxes"))
    cup.change_teams(id, home, away)
    wait(5s)
    type_goals(tab, "Owls", 6, opponent, 2)
    cup.change_teams(id, "Owls", "Bats")
    wait(5s)
    tab.click("Save score")
    expect cup.history(id).is_empty()
    expect is_told(tab, "This game is now Owls against Bats.") and are_empty(tab, "Owls", "Bats")

    type_goals(tab, "Owls", 6, "Bats", 2)
    tab.click("Save score")
    expect cup.history(id) == ["ola: Owls 6, Bats 2"]
  })
}

test "a director's own change empties the goals, and doesn't stop their score" {
  play(() => {
    (cup, id) = one_game()
    cup.enter("Owls", 5, "Bats", 3)
    tab = cup.director.open_tab(cup.address("/games/{id}"))
    tab.click("Clear score")
    tab.click("Clear")
    type_goals(tab, "Owls", 5, "Bats", 3)
    choose_teams(tab, "Foxes", "Owls")
    expect tab.value("Goals for Foxes") == "" and tab.value("Goals for Owls") == ""
    type_goals(tab, "Foxes", 3, "Owls", 5)
    tab.click("Save score")
    expect tab.texts(css(".history span")) == [
      "The director entered Foxes 3, Owls 5.",
      "The director cleared the score.",
      "The director entered Owls 5, Bats 3.",
    ]
  })
}

test "a director's own change empties the goals again when they change it back" {
  play(() => {
    (cup, id) = one_game()
    tab = cup.director.open_tab(cup.address("/games/{id}"))
    type_goals(tab, "Owls", 6, "Bats", 2)
    choose_teams(tab, "Owls", "Foxes")
    expect are_empty(tab, "Owls", "Foxes")
    type_goals(tab, "Owls", 6, "Foxes", 2)
    choose_teams(tab, "Owls", "Bats")
    expect are_empty(tab, "Owls", "Bats")

    type_goals(tab, "Owls", 4, "Bats", 1)
    tab.click("Save score")
    expect tab.is_visible("Saved: Owls 4, Bats 1.")
    expect cup.history(id) == ["The director: Owls 4, Bats 1"]
  })
}

test "a director whose own change is undone from elsewhere is refused" {
  play(() => {
    (cup, id) = one_game()
    tab = cup.director.open_tab(cup.address("/games/{id}"))
    choose_teams(tab, "Owls", "Foxes")
    type_goals(tab, "Owls", 6, "Foxes", 2)
    cup.change_teams(id, "Owls", "Bats")
    wait(5s)
    expect tab.texts(css("hgroup h2")) == ["Owls against Bats"]
    tab.click("Save score")
    expect is_told(tab, "This game is now Owls against Bats.") and are_empty(tab, "Owls", "Bats")
    expect cup.history(id).is_empty()
  })
}

test "a director who makes their own change a second time isn't stopped by its undoing" {
  play(() => {
    (cup, id) = one_game()
    tab = cup.director.open_tab(cup.address("/games/{id}"))
    choose_teams(tab, "Owls", "Foxes")
    cup.change_teams(id, "Owls", "Bats")
    wait(5s)
    type_goals(tab, "Owls", 6, "Bats", 2)
    choose_teams(tab, "Owls", "Foxes")
    expect are_empty(tab, "Owls", "Foxes")

    type_goals(tab, "Owls", 4, "Foxes", 1)
    tab.click("Save score")
    expect cup.history(id) == ["The director: Owls 4, Foxes 1"]
  })
}

// ## In a final

// Someone else changes the second semifinal, and that reaches the screen.
fn correct_semifinal(cup: Cup, hares: Goals, bats: Goals) {
  cup.director.send(cup.scoring(:semifinal_2, hares, bats))
  wait(5s)
}

test "an official who opened the final before its teams changed is refused" {
  play(() => {
    cup = championship.finished()
    cup.director.send(cup.unscoring(:final))
    cup.director.send(cup.unscoring(:bronze))
    tab = open_as_official(cup, "/knockout/final")
    type_goals(tab, "Moles", 2, "Hares", 0)
    is_behind = each(false, true)
    if is_behind { tab.set_network(:offline) }
    correct_semifinal(cup, 2, 6)
    expect tab.is_visible("Goals for Hares") == is_behind
    tab.click("Save score")
    if is_behind { reconnect(tab) }
    expect tab.has_text(css("form"), "Nothing was saved. This game is now Moles against Bats.")
    expect tab.value("Goals for Moles") == ""
    tab.click("Save score")
    expect cup.knockout_game(:final).score is none
    expect tab.is_visible("The director entered Moles 1, Hares 5.")

    type_goals(tab, "Moles", 3, "Bats", 1)
    tab.click("Save score")
    expect cup.knockout_history(:final)[0] == "ola: Moles 3, Bats 1"
  })
}

test "a semifinal that's cleared and entered the other way stops the final's save, once" {
  play(() => {
    cup = two_finalists()
    tab = open_as_official(cup, "/knockout/final")
    cup.director.send(cup.unscoring(:semifinal_2))
    wait(5s)
    correct_semifinal(cup, 1, 3)
    type_goals(tab, "Owls", 2, "Bats", 6)
    tab.click("Save score")
    expect is_told(tab, "This game is now Owls against Bats.") and are_empty(tab, "Owls", "Bats")
    expect gold(cup) is none

    type_goals(tab, "Owls", 2, "Bats", 6)
    tab.click("Save score")
    expect gold(cup) == "Bats"
  })
}

test "a clear that's refused for other teams empties the goals and the winner" {
  play(() => {
    cup = two_finalists()
    tab = open_as_official(cup, "/knockout/final")
    type_goals(tab, "Owls", 2, "Hares", 6)
    tab.type("Winner on extra throws", "Hares")
    correct_semifinal(cup, 1, 3)
    cup.director.send(cup.scoring(:final, 1, 0))
    wait(5s)
    tab.click("Clear score")
    tab.click("Clear")
    expect is_told(tab, "This game is now Owls against Bats.") and are_empty(tab, "Owls", "Bats")
    expect tab.value("Winner on extra throws") == ""
    expect tab.texts(css(".scoreboard")) == ["Owls 1, Bats 0."]
  })
}

test "a save that's overtaken by other teams is only refused once" {
  play(() => {
    cup = two_finalists()
    tab = open_as_official(cup, "/knockout/final")
    type_goals(tab, "Owls", 5, "Hares", 3)
    tab.set_network(each(:late_request(1s), :offline))
    tab.click("Save score")
    correct_semifinal(cup, 1, 3)
    reconnect(tab)
    expect is_told(tab, "This game is now Owls against Bats.") and gold(cup) is none

    type_goals(tab, "Owls", 4, "Bats", 2)
    tab.click("Save score")
    expect tab.texts(css(".scoreboard")) == ["Owls 4, Bats 2."]
  })
}

test "goals that were typed during a semifinal's correction that's then undone are refused, once" {
  play(() => {
    cup = two_finalists()
    tab = open_as_official(cup, "/knockout/final")
    correct_semifinal(cup, 1, 3)
    type_goals(tab, "Owls", 2, "Bats", 6)
    correct_semifinal(cup, 3, 1)
    tab.click("Save score")
    expect gold(cup) is none
    expect is_told(tab, "This game is now Owls against Hares.") and are_empty(tab, "Owls", "Hares")

    type_goals(tab, "Owls", 6, "Hares", 2)
    tab.click("Save score")
    expect gold(cup) == "Owls"
  })
}

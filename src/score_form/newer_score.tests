// The score form never replaces a score that the official doesn't know of, and warns of it once.
import test_tabs { BrowserTab, css }
import server/scenarios { becomes_true, wait }
import ../account { signed_in }
import ../championship
import ../changing_teams { choose_teams }
import ../cup { Cup, one_game }
import ../main { play }
import ../people { official }
import ./helpers {
  are_empty, gold, is_told, one_finalist, open_as_official, reconnect, two_finalists, type_goals,
}

with scenarios, test_tabs

test "a score that arrives while an official is typing stops their save, once" {
  play(() => {
    (cup, id) = one_game()
    tab = open_as_official(cup, "/games/{id}")
    type_goals(tab, "Owls", 1, "Bats", 0)
    official("pat").send(cup.entering("Owls", 5, "Bats", 3))
    expect becomes_true(5s, () => tab.is_visible("pat entered Owls 5, Bats 3."))
    tab.click("Save score")
    expect tab.has_text(css("form"), "Nothing was saved. pat has entered Owls 5, Bats 3")
    expect cup.history(id) == ["pat: Owls 5, Bats 3"]

    tab.click("Save score")
    expect cup.history(id) == ["ola: Owls 1, Bats 0", "pat: Owls 5, Bats 3"]
  })
}

test "a knockout score that arrives while an official is typing stops their save, once" {
  play(() => {
    cup = championship.before_semifinals()
    tab = open_as_official(cup, "/knockout/semifinal_1")
    cup.director.send(cup.scoring(:semifinal_1, 5, 3))
    wait(5s)
    type_goals(tab, "Owls", 1, "Moles", 0)
    tab.click("Save score")
    expect tab.has_text(css("form"), "The director has entered Owls 5, Moles 3.")
    tab.click("Save score")
    expect cup.knockout_history(:semifinal_1)
      == ["ola: Owls 1, Moles 0", "The director: Owls 5, Moles 3"]
  })
}

test "a warning names who won on extra throws, and leaves the winner that was chosen" {
  play(() => {
    cup = one_finalist()
    tab = open_as_official(cup, "/knockout/semifinal_2")
    cup.director.send(cup.scoring(:semifinal_2, 4, 4, extra_throws: :away))
    wait(5s)
    type_goals(tab, "Hares", 4, "Bats", 4)
    tab.type("Winner on extra throws", "Hares")
    tab.click("Save score")
    expect is_told(
      tab,
      "In the meantime, The director has entered Hares 4, Bats 4. Bats won on extra throws.",
    )

    tab.click("Save score")
    expect tab.is_visible("Saved: Hares 4, Bats 4. Hares won on extra throws.")
  })
}

test "a knockout score that's cleared while an official has its game open stops their save, once" {
  play(() => {
    cup = one_finalist()
    tab = open_as_official(cup, "/knockout/semifinal_1")
    cup.director.send(cup.unscoring(:semifinal_1))
    wait(5s)
    type_goals(tab, "Owls", 3, "Moles", 2)
    tab.click("Save score")
    expect is_told(tab, "The director has cleared this score in the meantime.")

    tab.click("Save score")
    expect tab.texts(css(".history span")) == [
      "ola entered Owls 3, Moles 2.",
      "The director cleared the score.",
      "The director entered Owls 3, Moles 1.",
    ]
  })
}

test "a team's name isn't taken for one of a warning's placeholders" {
  play(() => {
    (home, away) = (`{news}`, `{revision}`)
    cup = Cup(signed_in("director"), [home, away])
    tab = open_as_official(cup, "/games/{cup.add_game(home, away)}")
    type_goals(tab, home, 6, away, 2)
    cup.enter(home, 3, away, 3)
    tab.click("Save score")
    expect is_told(tab, `The director has entered {news} 3, {revision} 3 in the meantime.`)

    tab.click("Save score")
    expect tab.is_visible(`Saved: {news} 6, {revision} 2.`)
  })
}

test "a score that arrives while an official is asked whether to clear isn't cleared" {
  play(() => {
    ((cup, id), pat) = (one_game(), official("pat"))
    pat.send(cup.entering("Owls", 5, "Bats", 3))
    tab = open_as_official(cup, "/games/{id}")
    tab.click("Clear score")
    pat.send(cup.entering("Owls", 5, "Bats", 4))
    wait(5s)
    tab.click("Clear")
    expect tab.has_text(css("body"), "Nothing was saved. pat has entered Owls 5, Bats 4")
    expect cup.history(id) == ["pat: Owls 5, Bats 4", "pat: Owls 5, Bats 3"]
  })
}

test "a save that's overtaken on a slow connection is refused" {
  play(() => {
    ((cup, id), pat) = (one_game(), official("pat"))
    tab = open_as_official(cup, "/games/{id}")
    type_goals(tab, "Owls", 1, "Bats", 0)
    tab.set_network(:late_request(3s))
    tab.click("Save score")
    pat.send(cup.entering("Owls", 5, "Bats", 3))
    wait(45s)
    expect tab.has_text(css("form"), "pat has entered Owls 5, Bats 3")
    expect cup.history(id) == ["pat: Owls 5, Bats 3"] and tab.value("Goals for Owls") == "1"
  })
}

test "a save that's overtaken by a score and its correction is only refused once" {
  play(() => {
    (cup, id) = one_game()
    tab = open_as_official(cup, "/games/{id}")
    type_goals(tab, "Owls", 6, "Bats", 2)
    tab.set_network(:offline)
    tab.click("Save score")
    cup.enter("Owls", 5, "Bats", 5)
    cup.enter("Owls", 5, "Bats", 6)
    reconnect(tab)
    expect is_told(tab, "The director has entered Owls 5, Bats 6 in the meantime.")

    tab.click("Save score")
    expect cup.history(id)
      == ["ola: Owls 6, Bats 2", "The director: Owls 5, Bats 6", "The director: Owls 5, Bats 5"]
  })
}

test "a score that arrives while the schedule is being saved isn't overwritten unseen" {
  play(() => {
    ((cup, id), pat) = (one_game(), official("pat"))
    tab = cup.director.open_tab(cup.address("/games/{id}"))
    type_goals(tab, "Owls", 1, "Bats", 0)
    tab.type("Round", "2")
    tab.set_network(:late_request(3s))
    tab.click("Save schedule")
    pat.send(cup.entering("Owls", 5, "Bats", 3))
    wait(45s)
    tab.click("Save score")
    expect cup.history(id) == ["pat: Owls 5, Bats 3"]
  })
}

test "a score that arrives while the teams are being saved isn't overwritten unseen" {
  play(() => {
    ((cup, id), pat) = (one_game(), official("pat"))
    tab = cup.director.open_tab(cup.address("/games/{id}"))
    tab.set_network(each(:lost_reply(1), :late_reply(3s)))
    choose_teams(tab, "Owls", "Foxes")
    pat.send(cup.entering("Owls", 6, "Foxes", 2))
    wait(45s)
    tab.set_network(:ok)
    type_goals(tab, "Owls", 1, "Foxes", 0)
    tab.click("Save score")
    expect tab.has_text(css("form"), "Nothing was saved. pat has entered Owls 6, Foxes 2")
    expect cup.history(id) == ["pat: Owls 6, Foxes 2"]
  })
}

test "a score that arrives while an official's own reply is lost isn't overwritten unseen" {
  play(() => {
    ((cup, id), pat) = (one_game(), official("pat"))
    tab = open_as_official(cup, "/games/{id}")
    type_goals(tab, "Owls", 1, "Bats", 0)
    tab.set_network(:lost_reply(1))
    tab.click("Save score")
    pat.send(cup.entering("Owls", 5, "Bats", 3))
    wait(45s)
    type_goals(tab, "Owls", 1, "Bats", 1)
    tab.click("Save score")
    expect cup.history(id) == ["pat: Owls 5, Bats 3", "ola: Owls 1, Bats 0"]
  })
}

test "a final that was opened before its teams were known only stops for a newer score" {
  play(() => {
    cup = one_finalist()
    tab = open_as_official(cup, "/knockout/final")
    tab.set_network(:offline)
    cup.director.send(cup.scoring(:semifinal_2, 3, 1))
    has_score = each(true, false)
    if has_score { cup.director.send(cup.scoring(:final, 9, 0)) }
    tab.set_network(:ok)
    wait(45s)
    type_goals(tab, "Owls", 1, "Hares", 2)
    if has_score {
      tab.click("Save score")
      expect is_told(tab, "In the meantime, The director has entered Owls 9, Hares 0.")
      expect gold(cup) == "Owls"
    }

    tab.click("Save score")
    expect gold(cup) == "Hares"
  })
}

type Press = save_score | clear_score | save_schedule

fn press(tab: BrowserTab, what: Press, owls: Int) {
  match what {
    :save_score => {
      type_goals(tab, "Owls", owls, "Bats", 0)
      tab.click("Save score")
    }
    :clear_score => {
      tab.click("Clear score")
      tab.click("Clear")
    }
    :save_schedule => {
      tab.type("Round", "2")
      tab.click("Save schedule")
    }
  }
}

const pats_warning = "Nothing was saved. pat has entered Owls 6, Bats 3"

test "whatever is under way when another's score arrives, it takes one warning to replace it" {
  play(() => {
    ((cup, id), pat) = (one_game(), official("pat"))
    pat.send(cup.entering("Owls", 5, "Bats", 3))
    tab = cup.director.open_tab(cup.address("/games/{id}"))
    tab.set_network(each(:late_request(3s), :late_reply(3s), :lost_request(2), :lost_reply(2)))
    press(tab, each(Press.all), 1)
    pat.send(cup.entering("Owls", 6, "Bats", 3))
    wait(45s)
    tab.set_network(:ok)

    // If the first press was overtaken, its refusal was the warning.
    next = each(Press.save_score, Press.clear_score)
    if not tab.has_text(css("body"), pats_warning) {
      press(tab, next, 2)
      expect cup.history(id)[0] == "pat: Owls 6, Bats 3"
      expect tab.has_text(css("body"), pats_warning)
    }

    press(tab, next, 2)
    replacement = if next is :save_score { "Owls 2, Bats 0" } else { "cleared" }
    expect cup.history(id)[..2] == ["The director: {replacement}", "pat: Owls 6, Bats 3"]
  })
}

test "a warning covers the score that it names, and not a later one" {
  play(() => {
    ((cup, id), pat) = (one_game(), official("pat"))
    tab = open_as_official(cup, "/games/{id}")
    is_behind = each(false, true)
    for owls in [5, 6] {
      if is_behind { tab.set_network(:offline) }
      pat.send(cup.entering("Owls", owls, "Bats", 3))
      wait(5s)
      expect tab.is_visible("pat entered Owls {owls}, Bats 3.") == not is_behind
      press(tab, :save_score, 1)
      if is_behind { reconnect(tab) }
      expect tab.has_text(css("form"), "pat has entered Owls {owls}, Bats 3")
    }

    press(tab, :save_score, 1)
    expect cup.history(id) == ["ola: Owls 1, Bats 0", "pat: Owls 6, Bats 3", "pat: Owls 5, Bats 3"]
  })
}

test "an official's own saves never stop them, even those that change nothing" {
  play(() => {
    (cup, id) = one_game()
    tab = cup.director.open_tab(cup.address("/games/{id}"))
    for (what, owls) in [
      (Press.save_score, 1), (:save_score, 1), (:save_schedule, 0), (:save_score, 2),
      (:clear_score, 0), (:save_score, 3),
    ] {
      press(tab, what, owls)
    }

    expect cup.history(id).map(line => line.replace("The director: ", ""))
      == ["Owls 3, Bats 0", "cleared", "Owls 2, Bats 0", "Owls 1, Bats 0"]
  })
}

// ## Leaving and coming back

// With no pause, Back shows the old score first.
fn come_back(tab: BrowserTab, links: [Str]) {
  wait(each(0s, 5s))
  if each(true, false) {
    tab.back()
  } else {
    for link in links { tab.click(link) }
  }

  wait(5s)
}

test "goals that were typed before leaving a pool game don't replace a newer score" {
  play(() => {
    (cup, id) = one_game()
    tab = open_as_official(cup, "/games/{id}")
    type_goals(tab, "Owls", 6, "Bats", 2)
    tab.click("Standings")
    cup.enter("Owls", 3, "Bats", 3)
    come_back(tab, ["Games", "Owls 3, Bats 3"])
    tab.click("Save score")
    expect cup.history(id) == ["The director: Owls 3, Bats 3"] and are_empty(tab, "Owls", "Bats")

    type_goals(tab, "Owls", 6, "Bats", 2)
    tab.click("Save score")
    expect cup.history(id) == ["ola: Owls 6, Bats 2", "The director: Owls 3, Bats 3"]
  })
}

test "goals that were typed before leaving a final don't replace a newer score" {
  play(() => {
    cup = two_finalists()
    tab = open_as_official(cup, "/knockout/final")
    type_goals(tab, "Owls", 6, "Hares", 2)
    tab.click("Standings")
    cup.director.send(cup.scoring(:final, 1, 4))
    come_back(tab, ["Knockout", "Final"])
    tab.click("Save score")
    expect gold(cup) == "Hares" and are_empty(tab, "Owls", "Hares")

    type_goals(tab, "Owls", 6, "Hares", 2)
    tab.click("Save score")
    expect gold(cup) == "Owls"
  })
}

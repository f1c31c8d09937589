import tasks
import test_tabs { BrowserTab, css }
import server/scenarios { TestClient, anonymous, becomes_true, kill, start, wait }
import ./account { joined, signed_in }
import ./cup { Cup, one_game }
import ./games
import ./main { play }
import ./people { invited }
import ./teams

with scenarios

fn official(name: Str) -> TestClient { invited(name, :official).0 }

test "officials enter, correct and clear a score, and each change is kept" {
  play(() => {
    ((cup, id), ola, pat) = (one_game(), official("ola"), official("pat"))
    ola.send(cup.entering("Owls", 5, "Bats", 3))
    pat.send(cup.entering("Owls", 5, "Bats", 4))
    ola.send(cup.entering("Owls", 5, "Bats", 4))
    expect cup.game("Owls", "Bats").score == Score { home: 5, away: 4 }
    ola.send(cup.clearing("Owls", "Bats"))
    expect cup.game("Owls", "Bats").score is none
    expect cup.history(id) == ["ola: cleared", "pat: Owls 5, Bats 4", "ola: Owls 5, Bats 3"]
  })
}

test "a history says when each change was made, and inviting its official again doesn't rename them" {
  play(() => {
    ((cup, id), ola) = (one_game(), official("ola"))
    ola.send(cup.entering("Owls", 5, "Bats", 3))
    wait(1h)
    ola.send(cup.entering("Owls", 5, "Bats", 4))
    expect cup.director.send(Server.people.invite("Pat", "ola@example.com", :coach)) fails e
      and e.kind is :invalid

    lines = anonymous().send(Server.scores.history(cup.id, id))
    expect lines.map(line => "{line.revision} {line.official}") == ["2 ola", "1 ola"]
    expect 1h <= lines[0].at - lines[1].at < 61m
  })
}

test "an old screen can't overwrite or clear a newer score, and is told who entered it" {
  play(() => {
    ((cup, id), ola, pat) = (one_game(), official("ola"), official("pat"))
    late = each(cup.entering("Owls", 1, "Bats", 0), cup.clearing("Owls", "Bats"))
    pat.send(cup.entering("Owls", 5, "Bats", 3))
    expect ola.send(late) fails e
      and e.message == "Nothing was saved. pat has entered Owls 5, Bats 3 in the meantime."
    expect cup.history(id) == ["pat: Owls 5, Bats 3"]
  })
}

test "a screen is still old if the score has been changed and changed back" {
  play(() => {
    ((cup, _), ola) = (one_game(), official("ola"))
    late = cup.entering("Owls", 1, "Bats", 0)
    cup.director.send(cup.entering("Owls", 5, "Bats", 3))
    cup.director.send(cup.clearing("Owls", "Bats"))
    expect ola.send(late) fails e and e.message.contains("The director has cleared this score")
  })
}

test "a score isn't saved or cleared for other teams than the game has" {
  play(() => {
    cup = Cup(signed_in("director"), ["Owls", "Bats", "Cats"])
    cup.add_result("Owls", 5, "Bats", 3)
    (home, away) = each(("Bats", "Owls"), ("Owls", "Cats"), ("Cats", "Bats"))
    (id, seen) =
      (cup.game("Owls", "Bats").id, Seen.of(Sight { teams: cup.pair(home, away), revision: 1 }))
    change = each(
      Server.scores.enter(cup.id, id, seen, Score { home: 1, away: 0 }),
      Server.scores.clear(cup.id, id, seen),
    )
    expect cup.director.send(change) fails e
      and e.message == "Nothing was saved. This game is now Owls against Bats."
    expect cup.history(id) == ["The director: Owls 5, Bats 3"]
  })
}

test "of four officials who save at once, exactly one succeeds" {
  play(() => {
    simulate(only: [], () => {
      ((cup, id), names) = (one_game(), ["ola", "pat", "quin", "rae"])
      officials = names.map(name => official(name))
      saves = List.filled_by(4, i => cup.entering("Owls", i, "Bats", 9))
      replies = tasks.map_index(4, i => officials[i].post_call(saves[i]))
      expect replies.count(reply => reply.status() == 200) == 1
      winner = replies.find_where(reply => reply.status() == 200) else panic("one succeeded")
      expect cup.history(id) == ["{names[winner]}: Owls {winner}, Bats 9"]
    })
  })
}

test "a save that's sent again after a restart doesn't undo a later correction" {
  play(() => {
    (cup, id) = one_game()
    (ola, save) =
      (official("ola").with_header("idempotency-key", "k1"), cup.entering("Owls", 5, "Bats", 3))
    ola.send(save)
    cup.director.send(cup.entering("Owls", 6, "Bats", 3))
    kill()
    start([])
    ola.send(save)
    expect cup.history(id) == ["The director: Owls 6, Bats 3", "ola: Owls 5, Bats 3"]
  })
}

test "a coach, a visitor and a former official can't change a score" {
  play(() => {
    ((cup, _), (former, former_id)) = (one_game(), invited("ola", :official))
    former.send(cup.entering("Owls", 5, "Bats", 3))
    cup.director.send(Server.people.set_role(former_id, :coach))
    change = each(cup.entering("Owls", 0, "Bats", 9), cup.clearing("Owls", "Bats"))
    expect anonymous().send(change) fails e and e.kind is :signed_out
    for member in [joined("cy"), former] {
      expect member.send(change) fails e
        and e.message == "Only an official or a director can change a score."
    }
  })
}

test "a score isn't lost by removing its game or one of its teams" {
  play(() => {
    (cup, _) = one_game()
    cup.director.send(cup.entering("Owls", 0, "Bats", 0))
    game = cup.game("Owls", "Bats")
    expect cup.director.send(Server.games.remove(cup.id, Seen.of(game))) fails e
      and e.message.starts_with("This game has a score.")
    expect cup.director.send(Server.teams.remove(cup.id, Seen.of(game.away))) fails e
      and e.message == "Bats can't be removed while one of its games has a score."

    cup.director.send(cup.clearing("Owls", "Bats"))
    late = cup.entering("Owls", 1, "Bats", 0)
    cup.director.send(Server.games.remove(cup.id, Seen.of(cup.game("Owls", "Bats"))))
    expect cup.director.send(late) fails e and e.message == "That game has been removed."
  })
}

test "a score and the removal of its team can race, and only one of them is saved" {
  play(() => {
    simulate(only: [], () => {
      (cup, _) = one_game()
      removing = Server.teams.remove(cup.id, Seen.of(cup.game("Owls", "Bats").home))
      changes = [cup.entering("Owls", 5, "Bats", 3), removing]
      is_saved = tasks.map_index(2, i => cup.director.post_call(changes[i]).status() == 200)
      expect is_saved[0] != is_saved[1]
      expect cup.games().map(game => game.score)
        == if is_saved[0] { [some(Score { home: 5, away: 3 })] } else { List<Score?>() }
    })
  })
}

// ## Through the page

fn type_score(tab: BrowserTab, owls: Str, bats: Str) {
  tab.type("Goals for Owls", owls)
  tab.type("Goals for Bats", bats)
}

test "an official enters a score, corrects it and clears it" with test_tabs {
  play(() => {
    (cup, _) = one_game()
    tab = official("ola").open_tab(cup.address("/games"))
    tab.click("Enter score for Owls against Bats")
    type_score(tab, "5", "-3")
    tab.click("Save score")
    expect tab.is_visible("Enter a whole number of goals, from 0 to 99.")
    for bats in ["3", "4"] {
      type_score(tab, "5", bats)
      tab.click("Save score")
      expect tab.texts(css(".scoreboard")) == ["Owls 5, Bats {bats}"]
    }

    tab.click("Games")
    tab.click("Owls 5, Bats 4")
    tab.click("Clear score")
    tab.click("Clear")
    expect tab.texts(css(".scoreboard")) == ["Not played yet"]
    expect tab.texts(css(".history span"))
      == ["ola cleared the score.", "ola entered Owls 5, Bats 4.", "ola entered Owls 5, Bats 3."]
  })
}

test "a score that arrives while an official is typing stops their save, once" with test_tabs {
  play(() => {
    (cup, id) = one_game()
    tab = official("ola").open_tab(cup.address("/games/{id}"))
    type_score(tab, "1", "0")
    official("pat").send(cup.entering("Owls", 5, "Bats", 3))
    expect becomes_true(5s, () => tab.is_visible("pat entered Owls 5, Bats 3."))
    tab.click("Save score")
    expect tab.has_text(css("form"), "Nothing was saved. pat has entered Owls 5, Bats 3")
    expect cup.history(id) == ["pat: Owls 5, Bats 3"]

    tab.click("Save score")
    expect cup.history(id) == ["ola: Owls 1, Bats 0", "pat: Owls 5, Bats 3"]
  })
}

test "so does one that arrives while they're being asked whether to clear it" with test_tabs {
  play(() => {
    ((cup, id), pat) = (one_game(), official("pat"))
    pat.send(cup.entering("Owls", 5, "Bats", 3))
    tab = official("ola").open_tab(cup.address("/games/{id}"))
    tab.click("Clear score")
    pat.send(cup.entering("Owls", 5, "Bats", 4))
    wait(5s)
    tab.click("Clear")
    expect tab.has_text(css("body"), "Nothing was saved. pat has entered Owls 5, Bats 4")
    expect cup.history(id) == ["pat: Owls 5, Bats 4", "pat: Owls 5, Bats 3"]
  })
}

test "a save that's overtaken on a slow connection is refused" with test_tabs {
  play(() => {
    ((cup, id), pat) = (one_game(), official("pat"))
    tab = official("ola").open_tab(cup.address("/games/{id}"))
    type_score(tab, "1", "0")
    tab.set_network(:late_request(3s))
    tab.click("Save score")
    pat.send(cup.entering("Owls", 5, "Bats", 3))
    wait(45s)
    expect tab.has_text(css("form"), "pat has entered Owls 5, Bats 3")
    expect cup.history(id) == ["pat: Owls 5, Bats 3"] and tab.value("Goals for Owls") == "1"
  })
}

test "a score that arrives while the schedule is being saved isn't overwritten unseen"
    with test_tabs {
  play(() => {
    ((cup, id), pat) = (one_game(), official("pat"))
    tab = cup.director.open_tab(cup.address("/games/{id}"))
    type_score(tab, "1", "0")
    tab.type("Round", "2")
    tab.set_network(:late_request(3s))
    tab.click("Save schedule")
    pat.send(cup.entering("Owls", 5, "Bats", 3))
    wait(45s)
    tab.click("Save score")
    expect cup.history(id) == ["pat: Owls 5, Bats 3"]
  })
}

test "nor is one that arrives while the reply to an official's own save is lost" with test_tabs {
  play(() => {
    ((cup, id), pat) = (one_game(), official("pat"))
    tab = official("ola").open_tab(cup.address("/games/{id}"))
    type_score(tab, "1", "0")
    tab.set_network(:lost_reply(1))
    tab.click("Save score")
    pat.send(cup.entering("Owls", 5, "Bats", 3))
    wait(45s)
    type_score(tab, "1", "1")
    tab.click("Save score")
    expect cup.history(id) == ["pat: Owls 5, Bats 3", "ola: Owls 1, Bats 0"]
  })
}

type Press = save_score | clear_score | save_schedule

fn press(tab: BrowserTab, what: Press, owls: Str) {
  match what {
    :save_score => {
      type_score(tab, owls, "0")
      tab.click("Save score")
    }
    :clear_score => {
      tab.click("Clear score")
      tab.click("Clear")
    }
    :save_schedule => {
      tab.type("Round", "2")
      tab.click("Save schedule")
    }
  }
}

test "whatever is under way when another's score arrives, it takes one warning to replace it"
    with test_tabs {
  play(() => {
    ((cup, id), pat) = (one_game(), official("pat"))
    pat.send(cup.entering("Owls", 5, "Bats", 3))
    tab = cup.director.open_tab(cup.address("/games/{id}"))
    tab.set_network(each(:late_request(3s), :late_reply(3s), :lost_request(2), :lost_reply(2)))
    press(tab, each(Press.all), "1")
    pat.send(cup.entering("Owls", 6, "Bats", 3))
    wait(45s)
    tab.set_network(:ok)

    // If the first press was overtaken, its refusal was the warning.
    next = each(Press.save_score, Press.clear_score)
    if not tab.has_text(css("body"), pats_warning) {
      press(tab, next, "2")
      expect cup.history(id)[0] == "pat: Owls 6, Bats 3"
      expect tab.has_text(css("body"), pats_warning)
    }

    press(tab, next, "2")
    replacement = if next is :save_score { "Owls 2, Bats 0" } else { "cleared" }
    expect cup.history(id)[..2] == ["The director: {replacement}", "pat: Owls 6, Bats 3"]
  })
}

const pats_warning = "Nothing was saved. pat has entered Owls 6, Bats 3"

test "a warning covers the score that it names, and not a later one" with test_tabs {
  play(() => {
    ((cup, id), pat) = (one_game(), official("pat"))
    tab = official("ola").open_tab(cup.address("/games/{id}"))
    is_behind = each(false, true)
    if is_behind { tab.set_network(:lost_request(1000), only: "/_calls/live") }
    for owls in [5, 6] {
      pat.send(cup.entering("Owls", owls, "Bats", 3))
      wait(5s)
      press(tab, :save_score, "1")
      expect tab.has_text(css("form"), "pat has entered Owls {owls}, Bats 3")
    }

    press(tab, :save_score, "1")
    expect cup.history(id) == ["ola: Owls 1, Bats 0", "pat: Owls 6, Bats 3", "pat: Owls 5, Bats 3"]
  })
}

test "an official's own saves never stop them, even those that change nothing" with test_tabs {
  play(() => {
    (cup, id) = one_game()
    tab = cup.director.open_tab(cup.address("/games/{id}"))
    for (what, owls) in [
      (Press.save_score, "1"), (:save_score, "1"), (:save_schedule, ""), (:save_score, "2"),
      (:clear_score, ""), (:save_score, "3"),
    ] {
      press(tab, what, owls)
    }

    expect cup.history(id).map(line => line.replace("The director: ", ""))
      == ["Owls 3, Bats 0", "cleared", "Owls 2, Bats 0", "Owls 1, Bats 0"]
  })
}

test "a score is saved once, whatever the network does" with test_tabs {
  play(() => {
    (cup, id) = one_game()
    tab = official("ola").open_tab(cup.address("/games/{id}"))
    type_score(tab, "5", "3")
    tab.set_network(each(:lost_request(1), :lost_reply(1), :repeat(5s)))
    tab.click("Save score")
    wait(45s)
    expect cup.history(id) == ["ola: Owls 5, Bats 3"] and tab.value("Goals for Owls") == ""
  })
}

test "a coach sees a game, but no form" with test_tabs {
  play(() => {
    (cup, _) = one_game()
    tab = joined("cy").open_tab(cup.address("/games"))
    expect tab.is_visible("To play") and not tab.is_visible("Enter score")
    tab.click("Owls against Bats")
    expect tab.is_visible("Not played yet") and tab.count(css("main form")) == 0
  })
}

test "a score isn't run into a name that ends in a digit, on any screen" with test_tabs {
  play(() => {
    (cup, coach) = (Cup(signed_in("director"), ["USA 1", "Canada"]), joined("cy"))
    tab = official("ola").open_tab(cup.address("/games/{cup.add_game("USA 1", "Canada")}"))
    late = cup.entering("USA 1", 0, "Canada", 0)
    _ = cup.add_game("Canada", "USA 1")
    coach.send(cup.trying("USA 1", 2, "Canada", 2))
    tab.type("Goals for USA 1", "5")
    tab.type("Goals for Canada", "1")
    tab.click("Save score")

    said = "USA 1 with 5 goals, Canada with 1 goal"
    expect tab.texts(css(".scoreboard")) == [said]
    expect tab.is_visible("Saved: {said}.") and tab.is_visible("ola entered {said}.")
    tab.click("Games")
    expect tab.texts(css(".games .played a")) == [said]
    tab.click("Standings")
    expect tab.is_visible("1 of 2 games played. Latest result: {said}.")
    expect cup.director.send(late) fails e
      and e.message == "Nothing was saved. ola has entered {said} in the meantime."
    expect coach.open_tab(cup.address("/trial"))
      .is_visible("An official score has taken the place of your trial: {said}.")
  })
}

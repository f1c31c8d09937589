// A pool game's scores. src/score_form/ has the tests of the form that enters them.
import tasks
import test_tabs { BrowserTab, css }
import server/scenarios { TestClient, anonymous, becomes_true, kill, start, wait }
import ./account { joined, signed_in }
import ./championship
import ./cup { Cup, one_game }
import ./games
import ./knockout_scores
import ./main { play }
import ./people { invited, official }
import ./score_form/helpers { type_goals }
import ./teams

with scenarios

test "officials enter, correct and clear a score, and each change is kept" {
  play(() => {
    ((cup, id), ola, pat) = (one_game(), official("ola"), official("pat"))
    ola.send(cup.entering("Owls", 5, "Bats", 3))
    pat.send(cup.entering("Owls", 5, "Bats", 4))
    ola.send(cup.entering("Owls", 5, "Bats", 4))
    expect cup.game("Owls", "Bats").score == Score { home: 5, away: 4 }
    ola.send(cup.clearing("Owls", "Bats"))
    expect cup.game("Owls", "Bats").score is none
    expect cup.history(id) == ["ola: cleared", "pat: Owls 5, Bats 4", "ola: Owls 5, Bats 3"]
  })
}

test "a history says when each change was made, and inviting its official again doesn't rename them" {
  play(() => {
    ((cup, id), ola) = (one_game(), official("ola"))
    ola.send(cup.entering("Owls", 5, "Bats", 3))
    wait(1h)
    ola.send(cup.entering("Owls", 5, "Bats", 4))
    expect cup.director.send(Server.people.invite("Pat", "ola@example.com", :coach)) fails e
      and e.kind is :invalid

    lines = anonymous().send(Server.scores.history(cup.id, id))
    expect lines.map(line => "{line.revision} {line.official}") == ["2 ola", "1 ola"]
    expect 1h <= lines[0].at - lines[1].at < 61m
  })
}

test "an old screen can't overwrite or clear a newer score, and is told who entered it" {
  play(() => {
    ((cup, id), ola, pat) = (one_game(), official("ola"), official("pat"))
    late = each(cup.entering("Owls", 1, "Bats", 0), cup.clearing("Owls", "Bats"))
    pat.send(cup.entering("Owls", 5, "Bats", 3))
    expect ola.send(late) fails e
      and e.message == "Nothing was saved. pat has entered Owls 5, Bats 3 in the meantime."
    expect cup.history(id) == ["pat: Owls 5, Bats 3"]
  })
}

test "a revision that a game has never had is refused, in a pool game or a knockout game" {
  play(() => {
    ((cup, id), event) = (one_game(), championship.before_semifinals())
    ahead = Seen.of(Sight { teams: cup.pair("Owls", "Bats"), revision: 1 })
    knockout_ahead = Seen.of(Sight { teams: event.pair("Owls", "Moles"), revision: 1 })
    change = each(
      Server.scores.clear(cup.id, id, ahead),
      Server.knockout_scores.clear(event.id, :semifinal_1, knockout_ahead),
    )
    expect cup.director.send(change) fails e
      and e.message == "Nothing was saved. This game has changed in the meantime."
  })
}

test "a screen is still old if the score has been changed and changed back" {
  play(() => {
    ((cup, _), ola) = (one_game(), official("ola"))
    late = cup.entering("Owls", 1, "Bats", 0)
    cup.director.send(cup.entering("Owls", 5, "Bats", 3))
    cup.director.send(cup.clearing("Owls", "Bats"))
    expect ola.send(late) fails e and e.message.contains("The director has cleared this score")
  })
}

test "a score isn't saved or cleared for other teams than the game has" {
  play(() => {
    cup = Cup(signed_in("director"), ["Owls", "Bats", "Cats"])
    cup.add_result("Owls", 5, "Bats", 3)
    (home, away) = each(("Bats", "Owls"), ("Owls", "Cats"), ("Cats", "Bats"))
    (id, seen) =
      (cup.game("Owls", "Bats").id, Seen.of(Sight { teams: cup.pair(home, away), revision: 1 }))
    change = each(
      Server.scores.enter(cup.id, id, seen, Score { home: 1, away: 0 }),
      Server.scores.clear(cup.id, id, seen),
    )
    expect cup.director.send(change) fails e
      and e.message == "Nothing was saved. This game is now Owls against Bats."
    expect cup.history(id) == ["The director: Owls 5, Bats 3"]
  })
}

test "of four officials who save at once, exactly one succeeds" {
  play(() => {
    simulate(only: [], () => {
      ((cup, id), names) = (one_game(), ["ola", "pat", "quin", "rae"])
      officials = names.map(name => official(name))
      saves = List.filled_by(4, i => cup.entering("Owls", i, "Bats", 9))
      replies = tasks.map_index(4, i => officials[i].post_call(saves[i]))
      expect replies.count(reply => reply.status() == 200) == 1
      winner = replies.find_where(reply => reply.status() == 200) else panic("one succeeded")
      expect cup.history(id) == ["{names[winner]}: Owls {winner}, Bats 9"]
    })
  })
}

test "a save that's sent again after a restart doesn't undo a later correction" {
  play(() => {
    (cup, id) = one_game()
    (ola, save) =
      (official("ola").with_header("idempotency-key", "k1"), cup.entering("Owls", 5, "Bats", 3))
    ola.send(save)
    cup.director.send(cup.entering("Owls", 6, "Bats", 3))
    kill()
    start([])
    ola.send(save)
    expect cup.history(id) == ["The director: Owls 6, Bats 3", "ola: Owls 5, Bats 3"]
  })
}

test "a coach, a visitor and a former official can't change a score" {
  play(() => {
    ((cup, _), (former, former_id)) = (one_game(), invited("ola", :official))
    former.send(cup.entering("Owls", 5, "Bats", 3))
    cup.director.send(Server.people.set_role(former_id, :coach))
    change = each(cup.entering("Owls", 0, "Bats", 9), cup.clearing("Owls", "Bats"))
    expect anonymous().send(change) fails e and e.kind is :signed_out
    for member in [joined("cy"), former] {
      expect member.send(change) fails e
        and e.message == "Only an official or a director can change a score."
    }
  })
}

test "a score isn't lost by removing its game or one of its teams" {
  play(() => {
    (cup, _) = one_game()
    cup.director.send(cup.entering("Owls", 0, "Bats", 0))
    game = cup.game("Owls", "Bats")
    expect cup.director.send(Server.games.remove(cup.id, Seen.of(game))) fails e
      and e.message.starts_with("This game has a score.")
    expect cup.director.send(Server.teams.remove(cup.id, Seen.of(game.away))) fails e
      and e.message == "Bats can't be removed while one of its games has a score."

    cup.director.send(cup.clearing("Owls", "Bats"))
    late = cup.entering("Owls", 1, "Bats", 0)
    cup.director.send(Server.games.remove(cup.id, Seen.of(cup.game("Owls", "Bats"))))
    expect cup.director.send(late) fails e and e.message == "That game has been removed."
  })
}

test "a score and the removal of its team can race, and only one of them is saved" {
  play(() => {
    simulate(only: [], () => {
      (cup, _) = one_game()
      removing = Server.teams.remove(cup.id, Seen.of(cup.game("Owls", "Bats").home))
      changes = [cup.entering("Owls", 5, "Bats", 3), removing]
      is_saved = tasks.map_index(2, i => cup.director.post_call(changes[i]).status() == 200)
      expect is_saved[0] != is_saved[1]
      expect cup.games().map(game => game.score)
        == if is_saved[0] { [some(Score { home: 5, away: 3 })] } else { List<Score?>() }
    })
  })
}

// ## Through the page

test "a score isn't run into a name that ends in a digit, on any screen" with test_tabs {
  play(() => {
    (cup, coach) = (Cup(signed_in("director"), ["USA 1", "Canada"]), joined("cy"))
    tab = official("ola").open_tab(cup.address("/games/{cup.add_game("USA 1", "Canada")}"))
    late = cup.entering("USA 1", 0, "Canada", 0)
    _ = cup.add_game("Canada", "USA 1")
    coach.send(cup.trying("USA 1", 2, "Canada", 2))
    type_goals(tab, "USA 1", 5, "Canada", 1)
    tab.click("Save score")

    said = "USA 1 with 5 goals, Canada with 1 goal"
    expect tab.texts(css(".scoreboard")) == [said]
    expect tab.is_visible("Saved: {said}.") and tab.is_visible("ola entered {said}.")
    tab.click("Games")
    expect tab.texts(css(".games .played a")) == [said]
    tab.click("Standings")
    expect tab.is_visible("1 of 2 games played. Latest result: {said}.")
    expect cup.director.send(late) fails e
      and e.message == "Nothing was saved. ola has entered {said} in the meantime."
    expect coach.open_tab(cup.address("/trial"))
      .is_visible("An official score has taken the place of your trial: {said}.")
  })
}

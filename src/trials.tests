import tasks
import test_tabs { BrowserTab, css, open_tab }
import server/scenarios { TestClient, anonymous, becomes_true, kill, start }
import ./account { joined, sign_in_by_form, signed_in }
import ./cup { Cup }
import ./main { play }
import ./standings { figures, ladder }
import ./games

with scenarios

// Owls have beaten Bats, and Cats have yet to play either.
pub fn half_played() -> Cup {
  cup = Cup(signed_in("director"), ["Owls", "Bats", "Cats"])
  cup.add_result("Owls", 5, "Bats", 3)
  _ = (cup.add_game("Bats", "Cats", round: 2), cup.add_game("Cats", "Owls", round: 3))
  cup
}

fn summary(rows: [Row]) -> Text { rows.map(row => "{row.name} {row.points}").join(", ") }

fn trial_table(cup: Cup, coach: TestClient) -> Text {
  summary(coach.send(Server.trials.mine(cup.id)).pools[0].standings.rows)
}

test "two coaches try scores at once, and change only their own tables" {
  play(() => {
    (cup, coaches) = (half_played(), [joined("cy"), joined("di")])
    official = anonymous().send(Server.standings.official(cup.id))
    tries = [cup.trying("Cats", 9, "Owls", 0), cup.trying("Cats", 1, "Owls", 1)]
    _ = tasks.map_index(2, i => coaches[i].post_call(tries[i]))
    kill()
    start([])
    expect trial_table(cup, coaches[0]) == "Cats 3, Owls 3, Bats 0"
    expect trial_table(cup, coaches[1]) == "Owls 4, Cats 1, Bats 0"
    expect coaches[0].send(Server.standings.official(cup.id)) == official
    expect anonymous().send(Server.standings.official(cup.id)) == official

    coaches[0].send(Server.trials.forget_all(cup.id))
    expect trial_table(cup, coaches[0]) == "Owls 3, Cats 0, Bats 0"
    expect trial_table(cup, coaches[1]) == "Owls 4, Cats 1, Bats 0"
  })
}

test "a director's trial is no more official than a coach's" {
  play(() => {
    cup = half_played()
    cup.director.send(cup.trying("Cats", 9, "Owls", 0))
    expect cup.game("Cats", "Owls").score is none
    expect anonymous().send(cup.trying("Cats", 9, "Owls", 0)) fails e and e.kind is :signed_out
  })
}

test "an official score takes a trial's place, until it's cleared" {
  play(() => {
    (cup, coach) = (half_played(), joined("cy"))
    coach.send(cup.trying("Cats", 9, "Owls", 0))
    cup.director.send(cup.entering("Cats", 0, "Owls", 1))
    expect trial_table(cup, coach) == "Owls 6, Cats 0, Bats 0"
    expect coach.send(cup.trying("Cats", 9, "Owls", 0)) fails e
      and e.message == "That game has been played now, so its official score counts."

    cup.director.send(cup.clearing("Cats", "Owls"))
    expect trial_table(cup, coach) == "Cats 3, Owls 3, Bats 0"
  })
}

test "a trial doesn't stop its game from being removed" {
  play(() => {
    (cup, coach) = (half_played(), joined("cy"))
    trying = cup.trying("Cats", 9, "Owls", 0)
    coach.send(trying)
    cup.director.send(Server.games.remove(cup.id, calls.Seen.of(cup.game("Cats", "Owls"))))
    expect trial_table(cup, coach) == "Owls 3, Cats 0, Bats 0"
    expect coach.send(trying) fails e and e.message == "That game has been removed."
  })
}

test "a score isn't tried for other teams than the game has" {
  play(() => {
    (cup, coach) = (half_played(), joined("cy"))
    (id, teams) =
      (cup.game("Cats", "Owls").id, each(cup.pair("Owls", "Cats"), cup.pair("Cats", "Bats")))
    expect coach.send(Server.trials.try_score(cup.id, id, teams, Score {
      home: 9,
      away: 0,
    })) fails e and e.message == "Nothing was saved. This game is now Cats against Owls."

    expect trial_table(cup, coach) == "Owls 3, Cats 0, Bats 0"
  })
}

// ## Through the page

pub fn try_by_form(tab: BrowserTab, home: Str, home_goals: Int, away: Str, away_goals: Int) {
  tab.type("Goals for {home}, playing {away}", "{home_goals}")
  tab.type("Goals for {away}, playing {home}", "{away_goals}")
  tab.click("Try this score for {home} against {away}")
}

test "a coach tries scores, hears who moves, and clears them" with test_tabs {
  play(() => {
    cup = half_played()
    tab = joined("cy").open_tab(cup.address("/trial"))
    expect tab.count(css(".trial-game")) == 2
    try_by_form(tab, "Cats", 9, "Owls", 0)
    expect tab.is_visible("With 1 trial score: Cats 1st, up from 2nd. Owls 2nd, down from 1st.")
    expect tab.texts(css(".movement")) == ["up from 2nd", "down from 1st"]
    expect tab.texts(css(".reason"))[0]
      == "Goal difference puts Cats above Owls, plus 9 against minus 7, with both level on 3 points."

    try_by_form(tab, "Bats", 5, "Cats", 0)
    expect ladder(tab) == ["1st Cats", "2nd Bats", "3rd Owls"]
    tab.click("Standings")
    expect ladder(tab) == ["1st Owls", "2nd Cats", "3rd Bats"]

    tab.click("Try results")
    expect tab.value("Goals for Cats, playing Owls") == "9"
    tab.click("Clear Cats against Owls")
    expect ladder(tab) == ["1st Bats", "2nd Owls", "3rd Cats"]
    expect tab.value("Goals for Cats, playing Owls") == ""
    tab.click("Clear all my trial scores")
    expect tab.is_visible("You haven't tried a score yet, so this is the official table.")
    expect tab.value("Goals for Bats, playing Cats") == ""
  })
}

test "a trial can end in lots, and has figures of its own" with test_tabs {
  play(() => {
    tab = joined("cy").open_tab(half_played().address("/trial"))
    try_by_form(tab, "Bats", 3, "Cats", 5)
    expect tab.texts(css(".effect"))
      == ["With 1 trial score: Cats joint 1st, up from 2nd. Owls joint 1st, instead of 1st."]
    expect tab.is_visible("No tiebreak is left, so Cats and Owls are marked for drawing lots.")
    expect figures(tab, 3) == "3rd|Bats|0|2|0|0|2|6|10|minus 4"
  })
}

test "a coach is told when an official score takes the place of their trial" with test_tabs {
  play(() => {
    cup = half_played()
    tab = joined("cy").open_tab(cup.address("/trial"))
    try_by_form(tab, "Cats", 0, "Owls", 1)
    expect tab.is_visible("With 1 trial score, no team changes place.")
    cup.director.send(cup.entering("Cats", 4, "Owls", 2))
    notice = "An official score has taken the place of your trial: Cats 4, Owls 2."
    expect becomes_true(5s, () => tab.is_visible(notice))
    expect tab.count(css(".trial-game")) == 1 and ladder(tab)[0] == "1st Cats"

    cup.director.send(cup.entering("Bats", 4, "Cats", 2))
    expect becomes_true(5s, () => tab.is_visible("There are no unplayed games to try."))
  })
}

test "a visitor who wants to try results signs in, and carries on" with test_tabs {
  play(() => {
    (cup, _) = (half_played(), joined("cy"))
    tab = open_tab(cup.address())
    tab.click("Try results")
    sign_in_by_form(tab, "cy", "a-password")
    expect tab.is_visible("Your trial standings")
  })
}

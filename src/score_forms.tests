// The score forms save what was meant, and warn once. The cases are those of the ticket that asked
// for that.
import test_tabs { BrowserTab, css, role }
import server/scenarios { anonymous, wait }
import ../share/score { Goals }
import ./account { signed_in }
import ./cup { Cup, one_game }
import ./knockout
import ./main { play }
import ./people { invited }

with scenarios, test_tabs

// Owls are in the final, and Hares have yet to play Bats for the other place.
pub fn one_finalist() -> Cup {
  pools: List<List<Text>> = [["Owls", "Bats"], ["Hares", "Moles"]]
  cup = Cup.with_pools(signed_in("director"), pools, 4)
  cup.add_result("Owls", 2, "Bats", 1)
  cup.add_result("Hares", 2, "Moles", 1)
  cup.end_play()
  cup.start_knockout()
  cup.director.send(cup.scoring(:semifinal_1, 3, 1))
  cup
}

// The final is Owls against Hares.
pub fn two_finalists() -> Cup {
  cup = one_finalist()
  cup.director.send(cup.scoring(:semifinal_2, 3, 1))
  cup
}

pub fn open_as_official(cup: Cup, screen: Str) -> BrowserTab {
  invited("ola", :official).0.open_tab(cup.address(screen))
}

fn gold(cup: Cup) -> Text? {
  anonymous().send(Server.knockout.follow(cup.id)).medals.gold?.name
}

fn type_goals(tab: BrowserTab, team: Str, goals: Int, other: Str, other_goals: Int) {
  tab.type("Goals for {team}", "{goals}")
  tab.type("Goals for {other}", "{other_goals}")
}

fn are_empty(tab: BrowserTab, team: Str, other: Str) -> Bool {
  tab.value("Goals for {team}") == "" and tab.value("Goals for {other}") == ""
}

// With no pause, Back shows the old score first.
fn come_back(tab: BrowserTab, links: [Str]) {
  wait(each(0s, 5s))
  if each(true, false) {
    tab.back()
  } else {
    for link in links { tab.click(link) }
  }

  wait(5s)
}

test "case 1: goals that were typed before leaving don't replace a newer score" {
  play(() => {
    (cup, id) = one_game()
    tab = open_as_official(cup, "/games/{id}")
    type_goals(tab, "Owls", 6, "Bats", 2)
    tab.click("Standings")
    cup.enter("Owls", 3, "Bats", 3)
    come_back(tab, ["Games", "Owls 3, Bats 3"])
    tab.click("Save score")
    expect cup.history(id) == ["The director: Owls 3, Bats 3"] and are_empty(tab, "Owls", "Bats")

    type_goals(tab, "Owls", 6, "Bats", 2)
    tab.click("Save score")
    expect cup.history(id) == ["ola: Owls 6, Bats 2", "The director: Owls 3, Bats 3"]
  })
}

test "case 2: nor do they in the final" {
  play(() => {
    cup = two_finalists()
    tab = open_as_official(cup, "/knockout/final")
    type_goals(tab, "Owls", 6, "Hares", 2)
    tab.click("Standings")
    cup.director.send(cup.scoring(:final, 1, 4))
    come_back(tab, ["Knockout", "Final"])
    tab.click("Save score")
    expect gold(cup) == "Hares" and are_empty(tab, "Owls", "Hares")

    type_goals(tab, "Owls", 6, "Hares", 2)
    tab.click("Save score")
    expect gold(cup) == "Owls"
  })
}

pub fn is_told(tab: BrowserTab, news: Str) -> Bool {
  tab.texts(role(:alert)).any(it => it.contains("Nothing was saved. {news}"))
}

// Someone else changes the second semifinal, and that reaches the screen.
fn correct_semifinal(cup: Cup, hares: Goals, bats: Goals) {
  cup.director.send(cup.scoring(:semifinal_2, hares, bats))
  wait(5s)
}

test "case 5: a semifinal that's cleared and entered the other way stops the final's save, once" {
  play(() => {
    cup = two_finalists()
    tab = open_as_official(cup, "/knockout/final")
    cup.director.send(cup.unscoring(:semifinal_2))
    wait(5s)
    correct_semifinal(cup, 1, 3)
    type_goals(tab, "Owls", 2, "Bats", 6)
    tab.click("Save score")
    expect is_told(tab, "This game is now Owls against Bats.") and are_empty(tab, "Owls", "Bats")
    expect gold(cup) is none

    type_goals(tab, "Owls", 2, "Bats", 6)
    tab.click("Save score")
    expect gold(cup) == "Bats"
  })
}

test "case 6: a final that was opened before its teams were known only stops for a newer score" {
  play(() => {
    cup = one_finalist()
    tab = open_as_official(cup, "/knockout/final")
    tab.set_network(:offline)
    cup.director.send(cup.scoring(:semifinal_2, 3, 1))
    has_score = each(true, false)
    if has_score { cup.director.send(cup.scoring(:final, 9, 0)) }
    tab.set_network(:ok)
    wait(45s)
    type_goals(tab, "Owls", 1, "Hares", 2)
    if has_score {
      tab.click("Save score")
      expect is_told(tab, "In the meantime, The director has entered Owls 9, Hares 0.")
      expect gold(cup) == "Owls"
    }

    tab.click("Save score")
    expect gold(cup) == "Hares"
  })
}

test "case 7: a clear that's refused for other teams empties the goals and the winner" {
  play(() => {
    cup = two_finalists()
    tab = open_as_official(cup, "/knockout/final")
    type_goals(tab, "Owls", 2, "Hares", 6)
    tab.type("Winner on extra throws", "Hares")
    correct_semifinal(cup, 1, 3)
    cup.director.send(cup.scoring(:final, 1, 0))
    wait(5s)
    tab.click("Clear score")
    tab.click("Clear")
    expect is_told(tab, "This game is now Owls against Bats.") and are_empty(tab, "Owls", "Bats")
    expect tab.value("Winner on extra throws") == ""
    expect tab.texts(css(".scoreboard")) == ["Owls 1, Bats 0."]
  })
}

test "case 7: a save that's overtaken by other teams is only refused once" {
  play(() => {
    cup = two_finalists()
    tab = open_as_official(cup, "/knockout/final")
    type_goals(tab, "Owls", 5, "Hares", 3)
    tab.set_network(each(:late_request(1s), :offline))
    tab.click("Save score")
    correct_semifinal(cup, 1, 3)
    tab.set_network(:ok)
    wait(20s)
    expect is_told(tab, "This game is now Owls against Bats.") and gold(cup) is none

    type_goals(tab, "Owls", 4, "Bats", 2)
    tab.click("Save score")
    expect tab.texts(css(".scoreboard")) == ["Owls 4, Bats 2."]
  })
}

test "case 4: goals that were typed during a change of teams that's then undone are refused, once" {
  play(() => {
    (cup, id) = one_game()
    tab = open_as_official(cup, "/games/{id}")
    (home, away, opponent) = each(("Bats", "Owls", "Bats"), ("Owls", "Foxes", "Foxes"))
    cup.change_teams(id, home, away)
    wait(5s)
    type_goals(tab, "Owls", 6, opponent, 2)
    cup.change_teams(id, "Owls", "Bats")
    wait(5s)
    tab.click("Save score")
    expect cup.history(id).is_empty()
    expect is_told(tab, "This game is now Owls against Bats.") and are_empty(tab, "Owls", "Bats")

    type_goals(tab, "Owls", 6, "Bats", 2)
    tab.click("Save score")
    expect cup.history(id) == ["ola: Owls 6, Bats 2"]
  })
}

test "case 5: so are a final's, when a semifinal's correction is undone" {
  play(() => {
    cup = two_finalists()
    tab = open_as_official(cup, "/knockout/final")
    correct_semifinal(cup, 1, 3)
    type_goals(tab, "Owls", 2, "Bats", 6)
    correct_semifinal(cup, 3, 1)
    tab.click("Save score")
    expect gold(cup) is none
    expect is_told(tab, "This game is now Owls against Hares.") and are_empty(tab, "Owls", "Hares")

    type_goals(tab, "Owls", 6, "Hares", 2)
    tab.click("Save score")
    expect gold(cup) == "Owls"
  })
}

test "teams that change while an official is asked whether to clear are named, once" {
  play(() => {
    (cup, id) = one_game()
    cup.enter("Owls", 3, "Bats", 3)
    tab = open_as_official(cup, "/games/{id}")
    tab.click("Clear score")
    tab.set_network(:offline)
    cup.director.send(cup.clearing("Owls", "Bats"))
    cup.change_teams(id, "Owls", "Foxes")
    cup.enter("Owls", 1, "Foxes", 0)
    tab.set_network(:ok)
    wait(20s)
    tab.click("Clear")
    expect is_told(tab, "This game is now Owls against Foxes.")

    type_goals(tab, "Owls", 6, "Foxes", 2)
    tab.click("Save score")
    expect is_told(tab, "The director has entered Owls 1, Foxes 0 in the meantime.")
    tab.click("Save score")
    expect cup.history(id) == [
      "ola: Owls 6, Foxes 2",
      "The director: Owls 1, Foxes 0",
      "The director: cleared",
      "The director: Owls 3, Bats 3",
    ]
  })
}

test "a save that's overtaken by a score and its correction is only refused once" {
  play(() => {
    (cup, id) = one_game()
    tab = open_as_official(cup, "/games/{id}")
    type_goals(tab, "Owls", 6, "Bats", 2)
    tab.set_network(:offline)
    tab.click("Save score")
    cup.enter("Owls", 5, "Bats", 5)
    cup.enter("Owls", 5, "Bats", 6)
    tab.set_network(:ok)
    wait(20s)
    expect is_told(tab, "The director has entered Owls 5, Bats 6 in the meantime.")

    tab.click("Save score")
    expect cup.history(id)
      == ["ola: Owls 6, Bats 2", "The director: Owls 5, Bats 6", "The director: Owls 5, Bats 5"]
  })
}

// README.md's example, step by step. If this has to change, so does that.
import test_tabs { css, open_tab }
import server/scenarios
import ./account { sign_in_by_form }
import ./main { play }
import ./score_form/helpers { type_goals }
import ./standings { ladder }

test "a new director lists three teams, enters their scores and reads why each stands where it does"
    with scenarios, test_tabs {
  play(() => {
    tab = open_tab("/")
    tab.click("Sign in")
    sign_in_by_form(tab, "director", "a-password")
    tab.type("Tournament name", "Spring Cup")
    tab.click("Create tournament")
    for name in ["Owls", "Bats", "Foxes"] {
      tab.type("New team", name)
      tab.click("Add team")
    }

    tab.click("Games")
    tab.click("Add a round robin")
    for (home, home_goals, away, away_goals) in [
      ("Foxes", 3, "Owls", 2), ("Owls", 5, "Bats", 3), ("Bats", 6, "Foxes", 3),
    ] {
      tab.click("Games")
      tab.click("Enter score for {home} against {away}")
      type_goals(tab, home, home_goals, away, away_goals)
      tab.click("Save score")
    }

    tab.click("Standings")
    expect ladder(tab) == ["1st Bats", "2nd Owls", "3rd Foxes"]
    expect tab.texts(css(".reason")) == [
      "Goals scored put Bats above Owls, 9 to 7, with both level on 3 points and on goal difference, after goal difference split a larger tie and the tiebreaks started again.",
      "Goal difference puts Owls above Foxes, plus 1 against minus 2, with Bats, Foxes and Owls level on 3 points.",
    ]
    expect tab.is_visible("Read aloud") and tab.is_visible("The tie on 3 points, step by step")
  })
}

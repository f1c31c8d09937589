import test_tabs { css }
import server/scenarios
import ./account { signed_in }
import ./main { play }
import ./score_form/helpers { type_goals }
import ./standings { ladder }

test "the samples show a restart and a tie that needs lots" with scenarios, test_tabs {
  play(() => {
    tab = signed_in("director").open_tab("/")
    tab.click("load three sample tournaments")
    expect tab.is_visible("6 teams. 12 of 15 games played.")
    tab.click("Sample: Regional Open")
    expect ladder(tab)[..3] == ["1st Granite City", "2nd Northern Lights", "3rd Riverside Rollers"]
    expect tab.texts(css(".reason"))[1].ends_with("the tiebreaks started again.")

    tab.click("Tournaments")
    tab.click("Sample: Youth Festival")
    expect ladder(tab)[1..3] == ["joint 2nd Cedar Park", "joint 2nd Maple Hill"]
    expect tab.is_visible("Reopen play") and tab.is_visible("Lots for 2nd place")
  })
}

test "a sample has two pools, and a knockout under way" with scenarios, test_tabs {
  play(() => {
    tab = signed_in("director").open_tab("/")
    tab.click("load three sample tournaments")
    tab.click("Sample: National Championship")
    expect tab.texts(css("hgroup h2")) == ["Pool A: Final standings", "Pool B: Final standings"]
    tab.click("The knockout has started. Follow it here.")
    expect tab.texts(css(".result"))
      == ["Capital Chimes 5, Coastal Comets 5. Coastal Comets won on extra throws."]
    expect tab.texts(css(".pairing"))[3]
      == "Coastal Comets, who beat Capital Chimes, against the winner of semifinal 2."
  })
}

test "loading the samples again adds three more, and leaves the first three as they were"
    with scenarios, test_tabs {
  play(() => {
    tab = signed_in("director").open_tab("/")
    tab.click("load three sample tournaments")
    tab.click("Sample: National Championship")
    tab.click("Knockout")
    tab.click("Semifinal 2")
    type_goals(tab, "Iron Valley", 3, "Highland Hawks", 1)
    tab.click("Save score")
    tab.click("Tournaments")
    tab.click("load three sample tournaments")

    summaries = tab.texts(css(".tournaments .muted"))
    expect summaries.size == 6
    expect summaries[0].ends_with("1 of 4 knockout games played.")
    expect summaries[3].ends_with("2 of 4 knockout games played.")

    // The newest is listed first, and a scene's day is March 1.
    tab.click(css(".tournaments li:first-child a"))
    tab.click("Knockout")
    expect tab.texts(css(".knockout h3"))
      == ["Semifinal 1", "Semifinal 2", "Bronze medal game", "Final"]
    expect tab.texts(css(".knockout small")) == [
      "March 1, 2027 at 10:00 AM",
      "March 1, 2027 at 6:00 PM",
      "March 2, 2027 at 1:00 PM",
      "March 2, 2027 at 3:00 PM",
    ]
  })
}

test "the list of games links to a knockout that has started" with scenarios, test_tabs {
  play(() => {
    (tab, link) = (signed_in("director").open_tab("/"), "The knockout has started. Follow it here.")
    tab.click("load three sample tournaments")
    tab.click("Sample: Regional Open")
    tab.click("Games")
    expect tab.is_visible("Showing 15 of 15 games.") and not tab.is_visible(link)

    tab.click("Tournaments")
    tab.click("Sample: National Championship")
    tab.click("Games")
    expect tab.is_visible("Showing 12 of 12 games.") and tab.is_visible(link)
    tab.click("Only games still to play")
    expect tab.is_visible("Showing 0 of 12 games.")
    tab.click(link)
    tab.click("Semifinal 2")
    expect tab.is_visible("Save schedule") and not tab.is_visible("First team")
  })
}

// This has Chromium's own voice. With a fake one, a test hangs if the page sends a request in
// mid-sentence, so read_aloud.tests has the presses that come during a reading.
test "nothing that a director presses or types breaks the page" with scenarios, test_tabs {
  set_time_limit(2m)
  play(() => {
    tab = signed_in("director").open_tab("/")
    tab.click("load three sample tournaments")
    (sample, section) = each(
      ("Sample: Regional Open", "Games"),
      ("Sample: Regional Open", "Try results"),
      ("Sample: National Championship", "Knockout"),
    )

    tab.click(sample)
    tab.click(section)
    tab.run_random_steps(60)
  })
}

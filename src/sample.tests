import test_tabs { css }
import server/scenarios
import ../site/src/voice { Voice }
import ./account { signed_in }
import ./main { play }
import ./read_aloud { FakeVoice }
import ./standings { ladder }

test "the samples show a restart and a tie that needs lots" with scenarios, test_tabs {
  play(() => {
    tab = signed_in("director").open_tab("/")
    tab.click("load two sample tournaments")
    expect tab.is_visible("6 teams. 12 of 15 games played.")
    tab.click("Sample: Regional Open")
    expect ladder(tab)[..3] == ["1st Granite City", "2nd Northern Lights", "3rd Riverside Rollers"]
    expect tab.texts(css(".reason"))[1].ends_with("the tiebreaks started again.")

    tab.click("Tournaments")
    tab.click("Sample: Youth Festival")
    expect ladder(tab)[1..3] == ["joint 2nd Cedar Park", "joint 2nd Maple Hill"]
    expect tab.is_visible("Reopen play") and tab.is_visible("Lots for 2nd place")
  })
}

test "nothing that a director presses or types breaks the page"
    with scenarios, test_tabs, Voice = FakeVoice {} {
  set_time_limit(2m)
  play(() => {
    tab = signed_in("director").open_tab("/")
    tab.click("load two sample tournaments")
    tab.click("Sample: Regional Open")
    tab.click(each("Games", "Try results"))
    tab.run_random_steps(60)
  })
}

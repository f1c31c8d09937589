// The score form enters, corrects and clears a score, when nobody else is changing the game.
import test_tabs { css }
import server/scenarios { wait }
import ../account { joined }
import ../championship
import ../cup { one_game }
import ../main { play }
import ./helpers { open_as_official, type_goals }

with scenarios, test_tabs

test "an official enters a score, corrects it and clears it" {
  play(() => {
    (cup, _) = one_game()
    tab = open_as_official(cup, "/games")
    tab.click("Enter score for Owls against Bats")
    type_goals(tab, "Owls", 5, "Bats", -3)
    tab.click("Save score")
    expect tab.is_visible("Enter a whole number of goals, from 0 to 99.")
    for bats in [3, 4] {
      type_goals(tab, "Owls", 5, "Bats", bats)
      tab.click("Save score")
      expect tab.texts(css(".scoreboard")) == ["Owls 5, Bats {bats}"]
    }

    tab.click("Games")
    tab.click("Owls 5, Bats 4")
    tab.click("Clear score")
    tab.click("Clear")
    expect tab.texts(css(".scoreboard")) == ["Not played yet"]
    expect tab.texts(css(".history span"))
      == ["ola cleared the score.", "ola entered Owls 5, Bats 4.", "ola entered Owls 5, Bats 3."]
  })
}

test "an official enters a level knockout score, corrects it and clears it" {
  play(() => {
    cup = championship.before_semifinals()
    tab = open_as_official(cup, "/knockout")
    expect tab.count(css(".knockout .button")) == 2
    tab.click("Enter score for semifinal 1")
    type_goals(tab, "Owls", 4, "Moles", 4)
    tab.click("Save score")
    expect tab.is_visible("The score is level, so say who won on extra throws.")
    for winner in ["Moles", "Moles", "Owls"] {
      tab.type("Winner on extra throws", winner)
      type_goals(tab, "Owls", 4, "Moles", 4)
      tab.click("Save score")
      expect tab.texts(css(".scoreboard")) == ["Owls 4, Moles 4. {winner} won on extra throws."]
    }

    type_goals(tab, "Owls", 5, "Moles", 4)
    tab.click("Save score")
    tab.click("Clear score")
    tab.click("Clear")
    expect tab.texts(css(".history span")) == [
      "ola cleared the score.",
      "ola entered Owls 5, Moles 4.",
      "ola entered Owls 4, Moles 4. Owls won on extra throws.",
      "ola entered Owls 4, Moles 4. Moles won on extra throws.",
    ]

    tab.click("Knockout")
    tab.click("Final")
    expect tab.is_visible("This game can take a score once both its teams are known.")
    expect not tab.is_visible("Save schedule")
  })
}

test "a score is saved once, whatever the network does" {
  play(() => {
    (cup, id) = one_game()
    tab = open_as_official(cup, "/games/{id}")
    type_goals(tab, "Owls", 5, "Bats", 3)
    tab.set_network(each(:lost_request(1), :lost_reply(1), :repeat(5s)))
    tab.click("Save score")
    wait(45s)
    expect cup.history(id) == ["ola: Owls 5, Bats 3"] and tab.value("Goals for Owls") == ""
  })
}

test "a coach sees a game, but no form" {
  play(() => {
    (cup, _) = one_game()
    tab = joined("cy").open_tab(cup.address("/games"))
    expect tab.is_visible("To play") and not tab.is_visible("Enter score")
    tab.click("Owls against Bats")
    expect tab.is_visible("Not played yet") and tab.count(css("main form")) == 0
  })
}

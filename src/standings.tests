import test_tabs { BrowserTab, css, open_tab }
import server/scenarios { becomes_true, wait }
import ./account { signed_in }
import ./cup { circle_cup, Cup }
import ./main { play }

with scenarios, test_tabs

// Reads the ladder as "1st Owls", "2nd Bats" and so on.
pub fn ladder(tab: BrowserTab) -> List<Text> {
  (places, names) = (tab.texts(css(".ladder .place")), tab.texts(css(".ladder h3")))
  List.filled_by(names.size, i => "{places[i]} {names[i]}")
}

pub fn figures(tab: BrowserTab, row: Int) -> Text {
  tab.texts(css(".figures tbody tr:nth-child({row}) td")).join("|")
}

test "a visitor reads each team's place, its figures, and why it stands above the next" {
  play(() => {
    circle_cup(signed_in("director")).end_play()
    tab = open_tab("/")
    expect tab.is_visible("4 teams. Every game has been played.")
    expect tab.is_visible("In 1st place: Owls, with 6 points.")
    tab.click("Spring Cup")
    expect tab.is_visible("Final standings")
    expect ladder(tab) == ["1st Owls", "2nd Cats", "3rd Bats", "4th Dogs"]
    expect tab.texts(css(".points")) == ["6 points", "6 points", "6 points", "0 points"]
    expect tab.texts(css(".record"))[2..] == ["2 wins and 1 loss", "3 losses"]

    shown = tab.texts(css(".reason"))
    expect shown.size == 3 and shown[2] == "Points put Bats above Dogs, 6 to 0."
    expect shown[0].starts_with("Goal difference puts Owls above Cats, plus 4 against zero,")
    expect shown[1].starts_with("Goals scored put Cats above Bats, 13 to 6,")
    expect tab.is_visible(
      "Bats and Cats are still level, so the tiebreaks start again for just them."
    )

    expect figures(tab, 1) == "1st|Owls|6|3|2|0|1|10|6|plus 4"
    expect figures(tab, 4) == "4th|Dogs|0|3|0|0|3|6|10|minus 4"
  })
}

test "level teams are marked for lots, and an open screen follows the scores" {
  play(() => {
    cup = Cup(signed_in("director"), ["Owls", "Bats", "Cats"])
    _ = cup.add_game("Cats", "Owls")
    cup.add_result("Owls", 2, "Bats", 2)
    tab = open_tab(cup.address())
    expect ladder(tab) == ["joint 1st Bats", "joint 1st Owls", "3rd Cats"]
    expect tab.texts(css(".record")) == ["1 tie", "1 tie", "no games yet"]
    expect tab.count(css(".ladder .badge", text: "Marked for drawing lots")) == 2
    expect tab.is_visible("1 of 2 games played. Latest result: Owls 2, Bats 2.")
    expect tab.texts(css(".alert")) == ["Lots wait until play has ended."]
    expect figures(tab, 2) == "joint 1st|Owls|1|1|0|1|0|2|2|zero"
    expect open_tab("/").is_visible("In joint 1st place: Bats and Owls, with 1 point.")

    wait(1m)
    cup.director.send(cup.entering("Cats", 4, "Owls", 0))
    expect becomes_true(5s, () => ladder(tab) == ["1st Cats", "2nd Bats", "3rd Owls"])
    expect tab.is_visible(
      "Every game listed so far has been played. Latest result: Cats 4, Owls 0."
    )
    expect tab.count(css(".ladder .badge")) == 0 and tab.count(css(".alert")) == 0
    expect open_tab("/").is_visible("3 teams. Every game listed so far has been played.")

    cup.director.send(cup.clearing("Cats", "Owls"))
    expect becomes_true(
      5s,
      () => tab.is_visible("1 of 2 games played. Latest result: Owls 2, Bats 2."),
    )
  })
}

test "a correction to an earlier game becomes the latest result" {
  play(() => {
    cup = circle_cup(signed_in("director"))
    wait(1m)
    cup.director.send(cup.entering("Bats", 3, "Cats", 3))
    tab = open_tab(cup.address())
    expect tab.is_visible(
      "Every game listed so far has been played. Latest result: Bats 3, Cats 3."
    )
    expect tab.texts(css(".record"))
      == ["2 wins and 1 tie", "2 wins and 1 loss", "1 win, 1 tie and 1 loss", "3 losses"]
  })
}

test "a tournament that has no teams says so, and so does one that doesn't exist" {
  play(() => {
    tab = open_tab(Cup(signed_in("director"), []).address())
    expect tab.is_visible("The director hasn't listed any teams yet.")
    tab.visit("/tournaments/gone")
    expect tab.is_visible("That tournament doesn't exist any more.")
  })
}

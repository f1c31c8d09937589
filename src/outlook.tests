import test_tabs { BrowserTab, css }
import server/scenarios
import ../share/tiebreak { usual_order }
import ./account { joined }
import ./main { play }
import ./ranking { entrants, games_from, meetings_first }
import ./trials { half_played, try_by_form }

// Returns A's prospects in a game against B.
fn lines(order: [Tiebreak], names: Str, games: Str) -> List<Text> {
  prospects(order, entrants(names, games_from(games)), "A", "B")
    .map(it => "{it.result}: {it.place}")
}

test "with two teams and no games, only a tie needs lots" {
  expect lines(usual_order, "A B", "")
    == ["Any win: 1st", "A tie: 1st or 2nd, by drawing lots", "Any loss: 2nd"]
}

test "margins that lead to the same place are grouped" {
  // B has 3 points and is plus 4, and C is minus 4. A win by 2 leaves A and B both on plus 2, with
  // B ahead on goals. A loss by 4 leaves A level with C, which has scored 1.
  expect lines(usual_order, "A B C", "B 5 C 1") == [
    "A win by 3 or more goals: 1st",
    "A win by 1 or 2 goals: 2nd",
    "A tie: 2nd",
    "A loss by 1 to 3 goals: 2nd",
    "A loss by 4 goals: 2nd or 3rd, depending on the exact score and perhaps on drawing lots",
    "A loss by 5 or more goals: 3rd",
  ]
}

test "the director's order and the exact score both count" {
  expect lines(meetings_first, "A B C", "B 5 C 1")[0] == "Any win: 1st"

  // A win by 1 leaves A and C on 3 points and level on goal difference. A has then scored 4 and up.
  expect lines(usual_order, "A B C", "C 5 A 3, B 4 C 1, B 1 D 0")[1]
    == "A win by 1 goal: 2nd or 3rd, depending on the exact score"
}

fn shown(tab: BrowserTab) -> List<Text> {
  (results, places) = (tab.texts(css(".outlook dt")), tab.texts(css(".outlook dd")))
  List.filled_by(results.size, i => "{results[i]}: {places[i]}")
}

test "a coach's outlook counts their trials of other games, but not of this one"
    with scenarios, test_tabs {
  play(() => {
    tab = joined("cy").open_tab(half_played().address("/trial"))
    tab.type("Your team", "Owls")
    expect tab.is_visible("Where the next game, against Cats, would leave Owls:")
    expect tab.has_text(css(".outlook"), "1 other game has no score yet")
    expect shown(tab)
      == ["Any win: 1st", "A tie: 1st", "A loss by 1 goal: 1st", "A loss by 2 or more goals: 2nd"]

    try_by_form(tab, "Bats", 0, "Cats", 9)
    try_by_form(tab, "Cats", 0, "Owls", 9)
    expect shown(tab) == ["Any win: 1st", "A tie: 2nd", "Any loss: 2nd"]
    expect not tab.has_text(css(".outlook"), "no score yet")
  })
}

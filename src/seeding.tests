// Who goes through, and the first pairings.
import test_tabs { BrowserTab, css, open_tab }
import server/scenarios { wait }
import ../site/src/voice { Voice }
import ./account { joined, signed_in }
import ./championship
import ./cup { Cup }
import ./main { play }
import ./read_aloud { FakeVoice, said }
import ./trials { try_by_form }

with scenarios, test_tabs, Voice = FakeVoice {}

pub fn pairings(tab: BrowserTab) -> List<Text> { tab.texts(css(".pairings li")) }

const through = "in a place to go through"
const level = "level for a place to go through"

test "the tables say who would go through, and who would meet" {
  play(() => {
    tab = open_tab(championship.nearly_played().address())
    expect tab.texts(css(".team:has(.through) h3")) == ["Owls", "Bats", "Hares", "Lynx", "Moles"]
    expect tab.texts(css(".through")) == [through, through, through, level, level]
    expect pairings(tab) == [
      "Semifinal 1: Owls, 1st in Pool A, against 2nd in Pool B, not settled.",
      "Semifinal 2: Hares, 1st in Pool B, against Bats, 2nd in Pool A.",
    ]

    for subject in ["Pool A", "Pool B", "first pairings"] {
      tab.click("Read aloud: {subject}")
      wait(5s)
    }

    expect said().filter(sentence => sentence.starts_with("In ")) == [
      "In 1st place, Owls, with 6 points, in a place to go through.",
      "In 2nd place, Bats, with 3 points, in a place to go through.",
      "In 3rd place, Foxes, with 0 points.",
      "In 1st place, Hares, with 6 points, in a place to go through.",
      "In joint 2nd place, Lynx, with 0 points, level for a place to go through.",
      "In joint 2nd place, Moles, with 0 points, level for a place to go through.",
    ]
    expect said()[said().size - 2..] == pairings(tab)
  })
}

test "a trial has pairings of its own, and the official ones stay" {
  play(() => {
    cup = championship.nearly_played()
    (before, tab) = (cup.official(), joined("cy").open_tab(cup.address("/trial")))
    tab.type("Your team", "Moles")
    expect tab.texts(css(".outlook dt")) == ["Any win", "A tie", "Any loss"]
    expect tab.texts(css(".outlook dd")) == ["2nd", "2nd or 3rd, by drawing lots", "3rd"]
    try_by_form(tab, "Lynx", 2, "Moles", 4)
    expect tab.texts(css(".team:has(.through) h3")) == ["Owls", "Bats", "Hares", "Moles"]
    expect pairings(tab)[0] == "Semifinal 1: Owls, 1st in Pool A, against Moles, 2nd in Pool B."
    expect cup.official() == before
  })
}

// Each team is named for its pool and place, and has beaten all those below it.
pub fn in_order(sizes: [Int], knockout_size: Int) -> Cup {
  pools = List.filled_by(sizes.size, pool => {
    List.filled_by(sizes[pool], i => Text("{["A", "B", "C", "D"][pool]}{i + 1}"))
  })

  cup = Cup.with_pools(signed_in("director"), pools, knockout_size)
  for names in pools {
    for i, lower in names {
      for upper in names[..i] { cup.add_result(upper, 1, lower, 0) }
    }
  }

  cup
}

pub fn matchups(cup: Cup) -> List<Text> {
  cup.official().pairings.map(it => "{it.home.team?.name else "?"} {it.away.team?.name else "?"}")
}

test "seeds go by place and then pool, and the best meets the worst" {
  play(() => {
    expect matchups(in_order([4, 4], 8)) == ["A1 B4", "B2 A3", "B1 A4", "A2 B3"]
    expect matchups(in_order([4, 3], 8)) == ["A1 ?", "B2 A3", "B1 A4", "A2 B3"]
    expect matchups(in_order([2, 2, 2, 2], 8)) == ["A1 D2", "D1 A2", "B1 C2", "C1 B2"]
    expect matchups(in_order([2, 2, 2, 2], 4)) == ["A1 D1", "B1 C1"]
    expect matchups(in_order([2, 2], 2)) == ["A1 B1"]
  })
}

test "teams that share a place above the line go through, though their seeds aren't settled" {
  play(() => {
    cup = Cup.with_pools(signed_in("director"), [["Owls", "Bats", "Foxes"]], 2)
    cup.add_result("Owls", 3, "Bats", 3)
    tab = open_tab(cup.address())
    expect tab.texts(css(".through")) == [through, through]
    expect pairings(tab)
      == ["Final: 1st in the standings, not settled, against 2nd in the standings, not settled."]
  })
}

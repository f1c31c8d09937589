// Pools, from setting them up to their tables.
import calls { Edit }
import tasks
import test_tabs { css, open_tab }
import server/scenarios { wait }
import ../share/format { Format }
import ../share/listed { Slot }
import ../site/src/voice { Voice }
import ./account { joined, signed_in }
import ./championship
import ./cup { Cup }
import ./games
import ./lots { drawing }
import ./main { play }
import ./people { invited }
import ./read_aloud { FakeVoice }
import ./standings { ladder }
import ./teams
import ./trials { try_by_form }

with scenarios

test "a round robin fills both pools in the same rounds, which then stay apart" {
  play(() => {
    (cup, (ola, _)) = (championship.listed(), invited("ola", :official))
    expect cup.fixtures() == [
      "1 Foxes-Owls", "1 Lynx-Moles", "2 Owls-Bats", "2 Moles-Hares", "3 Bats-Foxes",
      "3 Hares-Lynx",
    ]

    before = cup.setup()
    expect cup.add_game("Owls", "Hares") fails e
      and e.message == "Owls and Hares are in different pools."
    expect cup.director.send(cup.moving("Owls", :a, :b)) fails e
      and e.message == "Owls can't change pools while it has a game."
    expect cup.director.send(cup.formatting(1, 4)) fails e
      and e.message == "Pool B can't be removed while it has a team, such as Hares."
    expect ola.send(cup.formatting(2, 8)) fails e and e.message == "Only a director can do that."
    expect cup.setup() == before
  })
}

test "a round robin's new rounds begin together, whatever each pool has played" {
  play(() => {
    cup = Cup.with_pools(signed_in("director"), [["A", "B", "C"], ["D", "E"], ["F"], []], 0)
    _ = cup.add_game("B", "C", round: 4)
    expect cup.director.send(Server.games.add_round_robin(cup.id)) == 3
    expect cup.fixtures() == ["4 B-C", "5 C-A", "5 D-E", "6 A-B"]

    alone = Cup.with_pools(cup.director, [["A"], ["B"]], 0)
    expect cup.director.send(Server.games.add_round_robin(alone.id)) fails e
      and e.message == "Put at least two teams in a pool first."
  })
}

test "a team goes in a pool that exists, and stays there when it's renamed" {
  play(() => {
    cup = Cup(signed_in("director"), ["Owls"])
    director = cup.director
    expect cup.setup().format == Format { pool_count: 1, knockout_size: 0 }
    expect director.send(cup.moving("Owls", :a, :b)) fails e
      and e.message == "This tournament has no Pool B."
    _ = director.send(cup.formatting(2, 0))
    expect director.send(Server.teams.add(cup.id, "Bats", pool: :c)) fails e
      and e.message == "This tournament has no Pool C."

    _ = director.send(cup.moving("Owls", :a, :b))
    expect director.send(cup.moving("Owls", :a, :a)) fails e and e.code == "changed_elsewhere"
    _ = director.send(Server.teams.rename(cup.id, cup.team("Owls"), Edit.of("Owls", "Wrens")))
    expect cup.setup().teams[0].pool is :b
    _ = (director.send(cup.moving("Owls", :b, :a)), director.send(cup.formatting(1, 0)))
  })
}

test "the pools can't change while play is ended, but the knockout's size can" {
  play(() => {
    cup = Cup.with_pools(signed_in("director"), [["Owls", "Bats", "Foxes"], []], 0)
    cup.add_result("Owls", 1, "Bats", 0)
    cup.end_play()
    reopen_first = "Play has ended. A director has to reopen play first."
    expect cup.director.send(cup.moving("Foxes", :a, :b)) fails e and e.message == reopen_first
    expect cup.director.send(cup.formatting(each(1, 4), 0)) fails e and e.message == reopen_first
    expect cup.director.send(cup.formatting(2, 2)).knockout_size == 2
  })
}

test "moving a team can race a game for it, or its new pool's removal, and only one is saved" {
  play(() => {
    is_adding = each(true, false)
    simulate(only: [], () => {
      cup = Cup.with_pools(signed_in("director"), [["Owls", "Bats"], []], 0)
      adding = Server.games.add(cup.id, cup.team("Owls"), cup.team("Bats"), Slot { round: 1 })
      rival = if is_adding {
        cup.director.new_call(adding)
      } else {
        cup.director.new_call(cup.formatting(1, 0))
      }

      changes = [cup.director.new_call(cup.moving("Owls", :a, :b)), rival]
      is_saved = tasks.map_index(2, i => changes[i].send().status() == 200)
      expect is_saved[0] != is_saved[1] and (cup.setup().teams[1].pool is :b) == is_saved[0]
    })
  })
}

test "a director sets up pools on the page, and puts each team in one" with test_tabs {
  play(() => {
    cup = Cup(signed_in("director"), ["Owls", "Hares"])
    tab = cup.director.open_tab(cup.address("/setup"))
    expect not tab.screen().contains("Pool A")
    tab.type("Pools", "Two pools")
    tab.click("Save pools and knockout")
    tab.type("Its pool", "Pool B")
    for name in ["Lynx", "Moles"] {
      tab.type("New team", name)
      tab.click("Add team")
    }

    expect tab.value("Its pool") == "b"
    tab.click("Move Hares to another pool")
    tab.type("Pool for Hares", "Pool B")
    tab.click("Save")
    expect tab.texts(css(".teams strong")) == ["Hares", "Lynx", "Moles", "Owls"]
    expect tab.texts(css(".teams small")) == ["Pool B", "Pool B", "Pool B", "Pool A"]

    tab.click("Games")
    tab.type("First team", "Owls in Pool A")
    tab.type("Second team", "Lynx in Pool B")
    tab.click("Add game")
    expect tab.is_visible("Owls and Lynx are in different pools.")
    tab.click("Add a round robin")
    expect tab.count(css(".games small", text: "Pool B")) == 3
  })
}

test "four pools with a knockout of two are refused, whichever is set first" with test_tabs {
  play(() => {
    cup = Cup(signed_in("director"), [])
    tab = cup.director.open_tab(cup.address("/setup"))
    var choices = [("Pools", "Four pools"), ("Teams in the knockout", "2 teams")]
    if each(false, true) { choices.reverse() }
    tab.type(choices[0].0, choices[0].1)
    tab.click("Save pools and knockout")
    first = cup.setup().format
    tab.type(choices[1].0, choices[1].1)
    tab.click("Save pools and knockout")
    reason = "Four pools can't share a knockout of 2 teams equally."
    expect tab.is_visible(reason)

    expect first != Format {} and cup.setup().format == first
  })
}

// ## The tables

test "each pool has its own table, progress and explanations" with test_tabs {
  play(() => {
    tab = open_tab(championship.nearly_played().address())
    expect tab.texts(css("hgroup h2"))
      == ["Pool A: Official standings", "Pool B: Official standings"]
    expect ladder(tab)
      == ["1st Owls", "2nd Bats", "3rd Foxes", "1st Hares", "joint 2nd Lynx", "joint 2nd Moles"]
    expect tab.texts(css(".progress")) == [
      "Every game listed so far has been played. Latest result: Bats 4, Foxes 1.",
      "2 of 3 games played. Latest result: Moles 2, Hares 7.",
    ]
    expect tab.texts(css(".reason"))[..3] == [
      "Points put Owls above Bats, 6 to 3.",
      "Points put Bats above Foxes, 3 to 0.",
      "Points put Hares above Lynx, 6 to 0.",
    ]
    expect tab.texts(css(".working h2")) == ["The tie on 0 points in Pool B, step by step"]
    expect tab.is_visible("Lynx and Moles are level on 0 points.")
    expect tab.count(css(".alert")) == 1 and tab.count(css(".tiebreaks")) == 1
    expect tab.count(css(".figures")) == 2
    expect open_tab("/").texts(css(".leaders")) == [
      "In 1st place in Pool A: Owls, with 6 points. In 1st place in Pool B: Hares, with 6 points.",
    ]
  })
}

test "a coach's trial, and what their team needs, are within its pool" with test_tabs {
  play(() => {
    cup = championship.nearly_played()
    cup.director.send(cup.clearing("Owls", "Bats"))
    tab = joined("cy").open_tab(cup.address("/trial"))
    tab.type("Your team", "Moles")
    expect tab.texts(css(".outlook dt")) == ["Any win", "A tie", "Any loss"]
    expect tab.texts(css(".outlook dd")) == ["2nd", "2nd or 3rd, by drawing lots", "3rd"]
    expect not tab.has_text(css(".outlook"), "no score yet")

    try_by_form(tab, "Lynx", 2, "Moles", 4)
    expect ladder(tab)[3..] == ["1st Hares", "2nd Moles", "3rd Lynx"]
    expect tab.texts(css(".effect")) == [
      "You haven't tried a score in Pool A yet, so this is the official table.",
      "With 1 trial score in Pool B: Moles 2nd, instead of joint 2nd. Lynx 3rd, down from joint 2nd.",
    ]
  })
}

test "each pool draws its own lots, and is final once it has" with test_tabs {
  play(() => {
    cup = Cup.with_pools(signed_in("director"), [["Owls", "Bats"], ["Hares", "Lynx"]], 0)
    cup.add_result("Owls", 3, "Bats", 3)
    cup.add_result("Hares", 3, "Lynx", 3)
    tab = cup.director.open_tab(cup.address())
    tab.click("End play")
    expect tab.texts(css(".draw h2"))
      == ["Lots for 1st place in Pool A", "Lots for 1st place in Pool B"]
    expect cup.director.send(drawing(cup, ["Owls", "Bats", "Hares", "Lynx"])) fails e
      and e.message.starts_with("Lots are only for teams that nothing separates")

    cup.director.send(drawing(cup, ["Lynx", "Hares"]))
    wait(5s)
    expect tab.texts(css("hgroup h2")) == ["Pool A: Official standings", "Pool B: Final standings"]
    tab.click("Record this order")
    expect ladder(tab) == ["1st Bats", "2nd Owls", "1st Lynx", "2nd Hares"]
  })
}

test "each pool is read aloud by itself, and one reading stops another"
    with test_tabs, Voice = FakeVoice {} {
  play(() => {
    cup = Cup.with_pools(signed_in("director"), [["Owls", "Bats"], ["Hares"]], 0)
    cup.add_result("Owls", 3, "Bats", 1)
    tab = open_tab(cup.address())
    tab.click("Read aloud: Pool B")
    wait(5s)
    expect read_aloud.said() == [
      "Standings in Pool B for Spring Cup.",
      "No games have been listed yet.",
      "In 1st place, Hares, with 0 points.",
    ]

    tab.click("Read aloud: Pool A")
    tab.click("Read aloud: Pool B")
    expect tab.is_visible("Read aloud: Pool A") and tab.is_visible("Stop reading: Pool B")
    wait(5s)
    expect not read_aloud.said().has("In 2nd place, Bats, with 0 points.")
  })
}

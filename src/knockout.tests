// Starting, canceling and following the knockout.
import calls { Edit, Seen }
import tasks
import test_tabs { css, open_tab }
import server/scenarios { becomes_true, kill, wait }
import ../share/tiebreak { usual_order }
import ../site/src/voice { Voice }
import ./account { joined, signed_in }
import ./championship
import ./cup { circle_cup, Cup }
import ./lots { drawing }
import ./main { play }
import ./people { invited }
import ./read_aloud { FakeVoice, said }
import ./seeding { in_order, matchups, pairings }
import ./teams
import ./tournaments

with scenarios

test "a director starts the knockout, once play is ended and the lots are drawn" {
  play(() => {
    (cup, (ola, _)) = (championship.nearly_played(), invited("ola", :official))
    cup.enter("Lynx", 3, "Moles", 3)
    expect cup.start_knockout() fails e
      and e.message == "The knockout can't start until play has ended."
    cup.end_play()
    expect cup.table(pool: :a).is_final and not cup.table(pool: :b).is_final
    expect cup.start_knockout() fails e
      and e.message
        == "The knockout can't start, since Lynx and Moles have to draw lots for 2nd place in Pool B."

    cup.director.send(drawing(cup, ["Moles", "Lynx"]))
    expect ola.send(Server.knockout.start(cup.id)) fails e and e.kind is :forbidden
    expect matchups(cup) == ["Owls Moles", "Hares Bats"]
    tables = cup.official().pools
    for _ in 0..2 { cup.start_knockout() }
    expect cup.official().has_knockout_started and cup.official().pools == tables
    expect matchups(cup).is_empty()
    expect ola.send(Server.knockout.cancel(cup.id)) fails e and e.kind is :forbidden
  })
}

const cancel_first = "The knockout has started. A director has to cancel it first."

fn would_move(places: Str) -> Text {
  "The knockout has started, and that would change or unsettle who is {places}."
}

test "once the knockout has started, a change is refused just if it would move a seed" {
  play(() => {
    cup = championship.before_semifinals()
    director = cup.director
    cup.enter("Owls", 6, "Bats", 3)
    _ = director.send(Server.tournaments.order_tiebreaks(cup.id, Edit.of(usual_order, [
      :head_to_head, :goals_scored, :goal_difference,
    ])))
    _ = director.send(Server.tournaments.rename(cup.id, Edit.of("Spring Cup", "Shield")))
    _ = director.send(Server.teams.rename(cup.id, cup.team("Foxes"), Edit.of("Foxes", "Ants")))

    before = (cup.setup(), cup.official())
    expect cup.enter("Owls", 3, "Bats", 5) fails e
      and e.message == would_move("1st in Pool A and 2nd in Pool A")
    expect cup.enter("Hares", 7, "Lynx", 3) fails e and e.message == would_move("2nd in Pool B")
    draw = Seen.of(director.send(Server.lots.list(cup.id))[0])
    expect director.send(Server.lots.withdraw(cup.id, draw)) fails e
      and e.message == would_move("2nd in Pool B")
    expect director.send(cup.formatting(2, each(0, 2, 8))) fails e and e.message == cancel_first
    expect director.send(cup.reopening()) fails e and e.message == cancel_first
    expect (cup.setup(), cup.official()) == before

    cup.cancel_knockout()
    cup.enter("Hares", 7, "Lynx", 3)
    expect matchups(cup) == ["Owls Lynx", "Hares Bats"]
  })
}

test "the tiebreaks can't be reordered if that would move a seed" {
  play(() => {
    cup = circle_cup(signed_in("director"))
    cup.end_play()
    expect cup.start_knockout() fails e and e.message == "This tournament has no knockout."
    _ = cup.director.send(cup.formatting(1, 2))
    cup.start_knockout()
    reordering = Server.tournaments.order_tiebreaks(cup.id, Edit.of(usual_order, [
      :head_to_head, :goal_difference, :goals_scored,
    ]))
    expect cup.director.send(reordering) fails e and e.message == would_move("2nd in the standings")
  })
}

test "the knockout can't start with a seed's place empty" {
  play(() => {
    cup = in_order([4, 3], 8)
    cup.end_play()
    expect cup.start_knockout() fails e
      and e.message
        == "The knockout can't start, since there are too few teams to fill 4th place in Pool B."
  })
}

test "lots that settle no seed don't hold up the knockout, and can still be drawn" {
  play(() => {
    cup = Cup.with_pools(signed_in("director"), [["Owls", "Bats", "Foxes", "Hares"]], 2)
    cup.add_result("Owls", 6, "Foxes", 2)
    cup.add_result("Bats", 6, "Hares", 2)
    cup.add_result("Owls", 3, "Bats", 2)
    cup.end_play()
    expect cup.director.send(Server.lots.list(cup.id)).map(tie => tie.place) == [3]
    cup.start_knockout()
    [final] =
      cup.director.send(Server.knockout.follow(cup.id)).games else panic("it has only a final")
    expect final.stage is :final and final.home.description == "Owls, 1st in the standings"
    expect final.away.description == "Bats, 2nd in the standings"

    cup.director.send(drawing(cup, ["Hares", "Foxes"]))
    draw = Seen.of(cup.director.send(Server.lots.list(cup.id))[0])
    cup.director.send(Server.lots.withdraw(cup.id, draw))
  })
}

test "the knockout's start can race a change that unsettles a seed, and only one is saved" {
  play(() => {
    is_reopening = each(true, false)
    simulate(only: [], () => {
      cup = in_order([2], 2)
      cup.end_play()
      rival = if is_reopening { cup.reopening() } else { cup.entering("A1", 0, "A2", 0) }
      changes = [Server.knockout.start(cup.id), rival]
      is_saved = tasks.map_index(2, i => cup.director.post_call(changes[i]).status() == 200)
      expect is_saved[0] != is_saved[1] and cup.official().has_knockout_started == is_saved[0]
    })
  })
}

test "a tournament isn't deleted if its knockout has changed since the director looked" {
  play(() => {
    (cup, is_canceled) = (championship.before_knockout(), each(false, true))
    if not is_canceled { cup.start_knockout() }
    seen = Seen.of(cup.setup())
    cup.start_knockout()
    cup.director.send(cup.scoring(:semifinal_1, 1, 0))
    if is_canceled {
      cup.director.send(cup.unscoring(:semifinal_1))
      cup.cancel_knockout()
    }

    expect cup.director.send(Server.tournaments.delete(seen)) fails e
      and e.code == "changed_elsewhere"
    cup.director.send(Server.tournaments.delete(Seen.of(cup.setup())))
  })
}

// ## Through the page

test "a director starts and cancels the knockout on the page, and a visitor follows"
    with test_tabs {
  play(() => {
    cup = championship.before_knockout()
    (tab, visitor) =
      (cup.director.open_tab(cup.address(each("", "/knockout"))), open_tab(cup.address()))
    expect visitor.texts(css("hgroup h2")) == ["Pool A: Final standings", "Pool B: Final standings"]
    visitor.click("Knockout")
    expect visitor.is_visible("The knockout hasn't started.") and pairings(visitor).size == 2
    expect not visitor.is_visible("Start the knockout")

    tab.click("Start the knockout")
    expect tab.is_focused("Cancel the knockout") and pairings(tab).is_empty()
    expect becomes_true(5s, () => visitor.is_visible("0 of 4 knockout games played."))
    expect visitor.texts(css(".knockout h3"))
      == ["Semifinal 1", "Semifinal 2", "Bronze medal game", "Final"]
    expect visitor.texts(css(".pairing")) == [
      "Owls, 1st in Pool A, against Moles, 2nd in Pool B.",
      "Hares, 1st in Pool B, against Bats, 2nd in Pool A.",
      "The loser of semifinal 1 against the loser of semifinal 2.",
      "The winner of semifinal 1 against the winner of semifinal 2.",
    ]

    tab.click("Cancel the knockout")
    expect becomes_true(5s, () => pairings(visitor).size == 2)
  })
}

test "a visitor reads and hears who has the medals, after a restart too"
    with test_tabs, Voice = FakeVoice {} {
  play(() => {
    cup = championship.before_final()
    (tables, home) = (cup.official(), open_tab("/"))
    expect home.is_visible(
      "6 teams. Every pool game has been played. 2 of 4 knockout games played."
    )
    expect home.has_text(css(".leaders"), "In 1st place in Pool A: Owls, with 6 points.")
    tab = open_tab(cup.address("/knockout"))
    expect tab.count(css(".medals p")) == 0
    cup.director.send(cup.scoring(:final, 1, 5))
    wait(1m)
    cup.director.send(cup.scoring(:bronze, 2, 3))
    expect becomes_true(
      5s,
      () => tab.is_visible("The knockout is over. Latest result: Owls 2, Bats 3."),
    )

    kill()
    scenarios.start([])
    tab.reload()
    expect tab.texts(css(".medals p"))
      == ["Gold goes to Hares.", "Silver goes to Moles.", "Bronze goes to Bats."]
    expect tab.texts(css(".result"))[0] == "Owls 4, Moles 4. Moles won on extra throws."
    tab.click("Read aloud")
    wait(5s)
    expect said() == [
      "Knockout for Spring Cup.",
      "The knockout is over.",
      "Gold goes to Hares.",
      "Silver goes to Moles.",
      "Bronze goes to Bats.",
      "Semifinal 1: Owls, 1st in Pool A, against Moles, 2nd in Pool B.",
      "Owls 4, Moles 4. Moles won on extra throws.",
      "Semifinal 2: Hares, 1st in Pool B, against Bats, 2nd in Pool A.",
      "Hares 6, Bats 2.",
      "Bronze medal game: Owls, who lost to Moles, against Bats, who lost to Hares.",
      "Owls 2, Bats 3.",
      "Final: Moles, who beat Owls, against Hares, who beat Bats.",
      "Moles 1, Hares 5.",
    ]
    expect open_tab("/").texts(css(".leaders")) == ["Champion: Hares."] and cup.official() == tables
  })
}

test "the list of games only links to the knockout while that has started" with test_tabs {
  play(() => {
    (cup, link) = (championship.before_knockout(), "The knockout has started. Follow it here.")
    tab = open_tab(cup.address("/games"))
    expect not tab.is_visible(link)
    cup.start_knockout()
    expect becomes_true(5s, () => tab.is_visible(link))
    cup.cancel_knockout()
    expect becomes_true(5s, () => not tab.is_visible(link))
  })
}

test "a coach is told that a knockout game can't be tried" with test_tabs {
  play(() => {
    (cup, coach) = (championship.before_knockout(), joined("cy"))
    tab = coach.open_tab(cup.address("/trial"))
    expect tab.is_visible(
      "There are no unplayed pool games to try, and a knockout game can't be tried."
    )
    expect pairings(tab).size == 2
    cup.start_knockout()
    expect becomes_true(5s, () => pairings(tab).is_empty())
  })
}

test "a medal goes when its game is cleared" with test_tabs {
  play(() => {
    cup = championship.finished()
    cup.director.send(cup.unscoring(:final))
    tab = open_tab(cup.address("/knockout"))
    expect tab.texts(css(".medals p")) == ["Bronze goes to Bats."]
    expect open_tab("/").has_text(css(".leaders"), "In 1st place in Pool B: Hares")
    cup.director.send(cup.unscoring(:bronze))
    expect becomes_true(5s, () => tab.count(css(".medals p")) == 0)
  })
}

test "a tournament that has no knockout doesn't offer one" with test_tabs {
  play(() => {
    cup = circle_cup(signed_in("director"))
    tab = cup.director.open_tab(cup.address())
    expect not tab.screen().lower_ascii().contains(each("knockout", "pool", "through"))
    tab.visit(cup.address("/knockout"))
    expect tab.is_visible("This tournament has no knockout.")
      and not tab.is_visible("Start the knockout")
  })
}

import calls { Edit, Seen }
import tasks
import test_tabs { css }
import server/scenarios { anonymous, kill, start, wait }
import ../share/listed { Slot }
import ../share/tiebreak { usual_order }
import ./account { signed_in }
import ./cup { circle_cup, Cup }
import ./lots { drawing, places }
import ./main { play }
import ./people { invited }
import ./teams
import ./tournaments

with scenarios

test "only a director ends or reopens play, once every game has a score" {
  play(() => {
    (cup, (ola, _)) = (Cup(signed_in("director"), ["Owls", "Bats"]), invited("ola", :official))
    expect cup.end_play() fails e
      and e.message == "Play can't end, since no games have been listed."
    _ = (cup.add_game("Owls", "Bats"), cup.add_game("Bats", "Owls"))
    expect cup.end_play() fails e and e.message == "Play can't end, since 2 games have no score."
    ola.send(cup.entering("Owls", 3, "Bats", 3))
    expect cup.end_play() fails e and e.message == "Play can't end, since 1 game has no score."
    ola.send(cup.entering("Bats", 1, "Owls", 0))
    expect ola.send(Server.ending.end_play(cup.id)) fails e and e.kind is :forbidden
    expect not cup.official().is_ended

    cup.end_play()
    expect ola.send(cup.reopening()) fails e and e.kind is :forbidden
    expect anonymous().send(cup.reopening()) fails e and e.kind is :signed_out
    kill()
    start([])
    expect cup.official().is_ended
    cup.director.send(cup.reopening())
    expect not cup.official().is_ended
  })
}

test "ending play changes no place, and no other tournament" {
  play(() => {
    director = signed_in("director")
    (cup, other) = (circle_cup(director), circle_cup(director))
    before = cup.table()
    cup.end_play()
    expect cup.table().standings == before.standings and not other.official().is_ended
  })
}

// Owls and Bats have tied the only game, and Foxes have none.
fn one_tie() -> Cup {
  cup = Cup(signed_in("director"), ["Owls", "Bats", "Foxes"])
  cup.add_result("Owls", 3, "Bats", 3)
  cup
}

const reopen_first = "Play has ended. A director has to reopen play first."

test "while play is ended, no team or game comes or goes, and no score is cleared" {
  play(() => {
    cup = one_tie()
    cup.end_play()
    (director, before) = (cup.director, cup.setup())
    replies = [
      director.post_call(Server.games.add(cup.id, cup.team("Owls"), cup.team("Foxes"), Slot {
        round: 2,
      })),
      director.post_call(Server.games.add_round_robin(cup.id)),
      director.post_call(Server.games.remove(cup.id, Seen.of(before.games[0]))),
      director.post_call(Server.teams.add(cup.id, "Hares")),
      director.post_call(Server.teams.remove(cup.id, Seen.of(before.teams[1]))),
      director.post_call(cup.clearing("Owls", "Bats")),
    ]
    for reply in replies { expect reply.contains(reopen_first) }
    expect cup.setup() == before and before.teams[1].name == "Foxes"
  })
}

test "a round robin is refused while play is ended, even if it has nothing to add" {
  play(() => {
    cup = circle_cup(signed_in("director"))
    cup.end_play()
    expect cup.director.send(Server.games.add_round_robin(cup.id)) fails e
      and e.message == reopen_first
  })
}

test "correcting, moving, renaming, reordering and deleting still work while play is ended" {
  play(() => {
    cup = one_tie()
    cup.end_play()
    (director, game) = (cup.director, cup.game("Owls", "Bats"))
    director.send(cup.entering("Owls", 3, "Bats", 4))
    _ = director.send(Server.games.move(cup.id, game.id, Edit.of(game.slot, Slot { round: 2 })))
    _ = director.send(Server.teams.rename(cup.id, game.away.id, Edit.of("Bats", "Wrens")))
    _ = director.send(Server.tournaments.rename(cup.id, Edit.of("Spring Cup", "Shield")))
    _ = director.send(Server.tournaments.order_tiebreaks(cup.id, Edit.of(usual_order, [
      :goals_scored, :head_to_head, :goal_difference,
    ])))
    expect cup.official().is_ended and cup.table().standings.rows[0].name == "Wrens"
    director.send(Server.tournaments.delete(Seen.of(cup.setup())))
    expect cup.games() fails e and e.kind is :not_found
  })
}

test "ending play can race a change that leaves a game unplayed, and only one is saved" {
  play(() => {
    is_clearing = each(true, false)
    simulate(only: [], () => {
      cup = one_tie()
      rival = if is_clearing {
        cup.director.new_call(cup.clearing("Owls", "Bats"))
      } else {
        cup.director.new_call(Server.games.add_round_robin(cup.id))
      }

      changes = [cup.director.new_call(Server.ending.end_play(cup.id)), rival]
      is_saved = tasks.map_index(2, i => changes[i].send().status() == 200)
      expect is_saved[0] != is_saved[1] and cup.official().is_ended == is_saved[0]
      expect cup.games().all(game => game.score is not none) == is_saved[0]
    })
  })
}

test "a screen that hasn't had a draw can't discard it" {
  play(() => {
    cup = one_tie()
    cup.end_play()
    late = cup.reopening()
    cup.director.send(drawing(cup, ["Owls", "Bats"]))
    expect cup.director.send(late) fails e and e.code == "changed_elsewhere"
    expect places(cup) == "1 Owls, 2 Bats, 3 Foxes"
  })
}

// ## Through the page

test "a director ends and reopens play from the standings, and an official can't" with test_tabs {
  play(() => {
    cup = one_tie()
    _ = cup.add_game("Foxes", "Owls")
    tab = cup.director.open_tab(cup.address())
    tab.click("End play")
    expect tab.screen().contains("Play can't end, since 1 game has no score.")

    cup.director.send(cup.entering("Foxes", 1, "Owls", 0))
    expect not invited("ola", :official).0.open_tab(cup.address()).is_visible("End play")
    tab.click("End play")
    expect cup.official().is_ended and tab.is_focused("Reopen play")
    tab.click("Set up")
    tab.type("New team", "Hares")
    tab.click("Add team")
    expect tab.screen().contains(reopen_first)

    tab.click("Standings")
    tab.click("Reopen play")
    expect not cup.official().is_ended and tab.is_focused("End play")
  })
}

test "a director is warned before a draw is discarded, even one that's set aside" with test_tabs {
  play(() => {
    cup = one_tie()
    tab = cup.director.open_tab(cup.address())
    tab.click("End play")
    tab.click("Record this order")
    expect tab.is_visible("Final standings")
    if each(false, true) {
      cup.director.send(cup.entering("Owls", 4, "Bats", 3))
      wait(5s)
    }

    tab.click("Reopen play")
    expect tab.has_text(css("dialog"), "1 recorded draw will be discarded for good.")
    tab.click("Cancel")
    expect cup.official().is_ended
    tab.click("Reopen play")
    tab.click("Reopen")
    expect not cup.official().is_ended and tab.is_visible("Official standings")

    cup.director.send(cup.entering("Owls", 3, "Bats", 3))
    tab.click("End play")
    expect places(cup) == "1 Bats, 1 Owls, 3 Foxes" and tab.is_visible("Record this order")
  })
}

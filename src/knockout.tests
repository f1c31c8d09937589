// Starting, canceling and following the knockout. The cases are those of the ticket that added it.
import calls { Edit, Seen }
import tasks
import server/scenarios
import ../share/tiebreak { usual_order }
import ./account { signed_in }
import ./cup { circle_cup, Cup }
import ./lots { drawing }
import ./main { play }
import ./people { invited }
import ./pools { nearly_played }
import ./seeding { in_order, matchups }
import ./teams
import ./tournaments

with scenarios

// Play is ended, and Moles have won the draw for 2nd place in Pool B.
pub fn ready() -> Cup {
  cup = nearly_played()
  cup.enter("Lynx", 3, "Moles", 3)
  cup.end_play()
  cup.director.send(drawing(cup, ["Moles", "Lynx"]))
  cup
}

// As at the end of case 3, Owls are to play Moles, and Hares are to play Bats.
pub fn started() -> Cup {
  cup = ready()
  cup.start_knockout()
  cup
}

test "case 3: a director starts the knockout, once play is ended and the lots are drawn" {
  play(() => {
    (cup, (ola, _)) = (nearly_played(), invited("ola", :official))
    cup.enter("Lynx", 3, "Moles", 3)
    expect cup.start_knockout() fails e
      and e.message == "The knockout can't start until play has ended."
    cup.end_play()
    expect cup.table(pool: :a).is_final and not cup.table(pool: :b).is_final
    expect cup.start_knockout() fails e
      and e.message
        == "The knockout can't start, since Lynx and Moles have to draw lots for 2nd place in Pool B."

    cup.director.send(drawing(cup, ["Moles", "Lynx"]))
    expect ola.send(Server.knockout.start(cup.id)) fails e and e.kind is :forbidden
    expect matchups(cup) == ["Owls Moles", "Hares Bats"]
    tables = cup.official().pools
    for _ in 0..2 { cup.start_knockout() }
    expect cup.official().has_knockout_started and cup.official().pools == tables
    expect matchups(cup).is_empty()
    expect ola.send(Server.knockout.cancel(cup.id)) fails e and e.kind is :forbidden
  })
}

const cancel_first = "The knockout has started. A director has to cancel it first."

fn would_move(places: Str) -> Text {
  "The knockout has started, and that would change or unsettle who is {places}."
}

test "case 4: once it has started, a change is refused just if it would move a seed" {
  play(() => {
    cup = started()
    director = cup.director
    cup.enter("Owls", 6, "Bats", 3)
    _ = director.send(Server.tournaments.order_tiebreaks(cup.id, Edit.of(usual_order, [
      :head_to_head, :goals_scored, :goal_difference,
    ])))
    _ = director.send(Server.tournaments.rename(cup.id, Edit.of("Spring Cup", "Shield")))
    _ = director.send(Server.teams.rename(cup.id, cup.team("Foxes"), Edit.of("Foxes", "Ants")))

    before = (cup.setup(), cup.official())
    expect cup.enter("Owls", 3, "Bats", 5) fails e
      and e.message == would_move("1st in Pool A and 2nd in Pool A")
    expect cup.enter("Hares", 7, "Lynx", 3) fails e and e.message == would_move("2nd in Pool B")
    draw = Seen.of(director.send(Server.lots.list(cup.id))[0])
    expect director.send(Server.lots.withdraw(cup.id, draw)) fails e
      and e.message == would_move("2nd in Pool B")
    expect director.send(cup.formatting(2, each(0, 2, 8))) fails e and e.message == cancel_first
    expect director.send(cup.reopening()) fails e and e.message == cancel_first
    expect (cup.setup(), cup.official()) == before

    cup.cancel_knockout()
    cup.enter("Hares", 7, "Lynx", 3)
    expect matchups(cup) == ["Owls Lynx", "Hares Bats"]
  })
}

test "the tiebreaks can't be reordered if that would move a seed" {
  play(() => {
    cup = circle_cup(signed_in("director"))
    cup.end_play()
    expect cup.start_knockout() fails e and e.message == "This tournament has no knockout."
    _ = cup.director.send(cup.formatting(1, 2))
    cup.start_knockout()
    reordering = Server.tournaments.order_tiebreaks(cup.id, Edit.of(usual_order, [
      :head_to_head, :goal_difference, :goals_scored,
    ]))
    expect cup.director.send(reordering) fails e and e.message == would_move("2nd in the standings")
  })
}

test "case 7: it can't start with a seed's place empty" {
  play(() => {
    cup = in_order([4, 3], 8)
    cup.end_play()
    expect cup.start_knockout() fails e
      and e.message
        == "The knockout can't start, since there are too few teams to fill 4th place in Pool B."
  })
}

test "case 7: lots that settle no seed don't hold it up, and can still be drawn" {
  play(() => {
    cup = Cup.with_pools(signed_in("director"), [["Owls", "Bats", "Foxes", "Hares"]], 2)
    cup.add_result("Owls", 6, "Foxes", 2)
    cup.add_result("Bats", 6, "Hares", 2)
    cup.add_result("Owls", 3, "Bats", 2)
    cup.end_play()
    expect cup.director.send(Server.lots.list(cup.id)).map(tie => tie.place) == [3]
    cup.start_knockout()

    cup.director.send(drawing(cup, ["Hares", "Foxes"]))
    draw = Seen.of(cup.director.send(Server.lots.list(cup.id))[0])
    cup.director.send(Server.lots.withdraw(cup.id, draw))
  })
}

test "starting can race a change that unsettles a seed, and only one is saved" {
  play(() => {
    is_reopening = each(true, false)
    simulate(only: [], () => {
      cup = in_order([2], 2)
      cup.end_play()
      rival = if is_reopening { cup.reopening() } else { cup.entering("A1", 0, "A2", 0) }
      changes = [Server.knockout.start(cup.id), rival]
      is_saved = tasks.map_index(2, i => cup.director.post_call(changes[i]).status() == 200)
      expect is_saved[0] != is_saved[1] and cup.official().has_knockout_started == is_saved[0]
    })
  })
}

import server/scenarios { anonymous, kill, start }
import ./account { signed_in }
import ./cup { circle_cup, Cup }
import ./main { play }
import ./people { invited }

with scenarios

test "only a director ends or reopens play, once every game has a score" {
  play(() => {
    (cup, (ola, _)) = (Cup(signed_in("director"), ["Owls", "Bats"]), invited("ola", :official))
    expect cup.end_play() fails e
      and e.message == "Play can't end, since no games have been listed."
    _ = (cup.add_game("Owls", "Bats"), cup.add_game("Bats", "Owls"))
    expect cup.end_play() fails e and e.message == "Play can't end, since 2 games have no score."
    ola.send(cup.entering("Owls", 3, "Bats", 3))
    expect cup.end_play() fails e and e.message == "Play can't end, since 1 game has no score."
    ola.send(cup.entering("Bats", 1, "Owls", 0))
    expect ola.send(Server.ending.end_play(cup.id)) fails e and e.kind is :forbidden
    expect not cup.official().is_ended

    cup.end_play()
    expect ola.send(cup.reopening()) fails e and e.kind is :forbidden
    expect anonymous().send(cup.reopening()) fails e and e.kind is :signed_out
    kill()
    start([])
    expect cup.official().is_ended
    cup.director.send(cup.reopening())
    expect not cup.official().is_ended
  })
}

test "ending play changes no place, and no other tournament" {
  play(() => {
    director = signed_in("director")
    (cup, other) = (circle_cup(director), circle_cup(director))
    before = cup.official()
    cup.end_play()
    expect cup.official().standings == before.standings and not other.official().is_ended
  })
}

import tasks
import server/scenarios { TestClient, anonymous, kill, start }
import ./account { joined, signed_in }
import ./cup { Cup }
import ./main { play }

with scenarios

// Owls have beaten Bats, and Cats have yet to play either.
pub fn half_played() -> Cup {
  cup = Cup(signed_in("director"), ["Owls", "Bats", "Cats"])
  cup.add_result("Owls", 5, "Bats", 3)
  _ = (cup.add_game("Bats", "Cats", round: 2), cup.add_game("Cats", "Owls", round: 3))
  cup
}

fn summary(rows: [Row]) -> Text { rows.map(row => "{row.name} {row.points}").join(", ") }

fn trial_table(cup: Cup, coach: TestClient) -> Text {
  summary(coach.send(Server.trials.mine(cup.id)).standings.rows)
}

test "two coaches try scores at once, and change only their own tables" {
  play(() => {
    (cup, coaches) = (half_played(), [joined("cy"), joined("di")])
    official = anonymous().send(Server.standings.official(cup.id))
    tries = [cup.trying("Cats", 9, "Owls", 0), cup.trying("Cats", 1, "Owls", 1)]
    _ = tasks.map_index(2, i => coaches[i].post_call(tries[i]))
    kill()
    start([])
    expect trial_table(cup, coaches[0]) == "Cats 3, Owls 3, Bats 0"
    expect trial_table(cup, coaches[1]) == "Owls 4, Cats 1, Bats 0"
    expect coaches[0].send(Server.standings.official(cup.id)) == official
    expect anonymous().send(Server.standings.official(cup.id)) == official

    coaches[0].send(Server.trials.forget_all(cup.id))
    expect trial_table(cup, coaches[0]) == "Owls 3, Cats 0, Bats 0"
    expect trial_table(cup, coaches[1]) == "Owls 4, Cats 1, Bats 0"
  })
}

test "a director's trial is no more official than a coach's" {
  play(() => {
    cup = half_played()
    cup.director.send(cup.trying("Cats", 9, "Owls", 0))
    expect cup.game("Cats", "Owls").score is none
    expect anonymous().send(cup.trying("Cats", 9, "Owls", 0)) fails e and e.kind is :signed_out
  })
}

test "an official score takes a trial's place, until it's cleared" {
  play(() => {
    (cup, coach) = (half_played(), joined("cy"))
    coach.send(cup.trying("Cats", 9, "Owls", 0))
    cup.director.send(cup.entering("Cats", 0, "Owls", 1))
    expect trial_table(cup, coach) == "Owls 6, Cats 0, Bats 0"
    expect coach.send(cup.trying("Cats", 9, "Owls", 0)) fails e
      and e.message == "That game has been played now, so its official score counts."

    cup.director.send(cup.clearing("Cats", "Owls"))
    expect trial_table(cup, coach) == "Cats 3, Owls 3, Bats 0"
  })
}

test "a trial doesn't stop its game from being removed" {
  play(() => {
    (cup, coach) = (half_played(), joined("cy"))
    trying = cup.trying("Cats", 9, "Owls", 0)
    coach.send(trying)
    cup.director.send(Server.games.remove(cup.id, calls.Seen.of(cup.game("Cats", "Owls"))))
    expect trial_table(cup, coach) == "Owls 3, Cats 0, Bats 0"
    expect coach.send(trying) fails e and e.message == "That game has been removed."
  })
}

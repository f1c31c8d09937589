// Pools, from setting them up to their tables. The cases are those of the ticket that added them.
import calls { Edit }
import tasks
import server/scenarios
import ../share/format { Format }
import ./account { signed_in }
import ./cup { Cup }
import ./games
import ./main { play }
import ./people { invited }
import ./records { Slot }
import ./teams

with scenarios

// Two pools of three have their games listed, and a knockout of four is to follow.
pub fn event() -> Cup {
  pools: List<List<Text>> = [["Owls", "Bats", "Foxes"], ["Hares", "Lynx", "Moles"]]
  cup = Cup.with_pools(signed_in("director"), pools, 4)
  expect cup.director.send(Server.games.add_round_robin(cup.id)) == 6
  cup
}

fn fixtures(cup: Cup) -> List<Text> {
  cup.games().map(game => "{game.slot.round} {game.home.name}-{game.away.name}")
}

test "case 1: a round robin fills both pools in the same rounds, which then stay apart" {
  play(() => {
    (cup, (ola, _)) = (event(), invited("ola", :official))
    expect fixtures(cup) == [
      "1 Foxes-Owls", "1 Lynx-Moles", "2 Owls-Bats", "2 Moles-Hares", "3 Bats-Foxes",
      "3 Hares-Lynx",
    ]

    before = cup.setup()
    expect cup.add_game("Owls", "Hares") fails e
      and e.message == "Owls and Hares are in different pools."
    expect cup.director.send(cup.moving("Owls", :a, :b)) fails e
      and e.message == "Owls can't change pools while it has a game."
    expect cup.director.send(cup.formatting(1, 4)) fails e
      and e.message == "Pool B can't be removed while it has a team, such as Hares."
    expect ola.send(cup.formatting(2, 8)) fails e and e.message == "Only a director can do that."
    expect cup.setup() == before
  })
}

test "a round robin's new rounds begin together, whatever each pool has played" {
  play(() => {
    cup = Cup.with_pools(signed_in("director"), [["A", "B", "C"], ["D", "E"], ["F"], []], 0)
    _ = cup.add_game("B", "C", round: 4)
    expect cup.director.send(Server.games.add_round_robin(cup.id)) == 3
    expect fixtures(cup) == ["4 B-C", "5 C-A", "5 D-E", "6 A-B"]

    alone = Cup.with_pools(cup.director, [["A"], ["B"]], 0)
    expect cup.director.send(Server.games.add_round_robin(alone.id)) fails e
      and e.message == "Put at least two teams in a pool first."
  })
}

test "a team goes in a pool that exists, and stays there when it's renamed" {
  play(() => {
    cup = Cup(signed_in("director"), ["Owls"])
    director = cup.director
    expect cup.setup().format == Format { pool_count: 1, knockout_size: 0 }
    expect director.send(cup.moving("Owls", :a, :b)) fails e
      and e.message == "This tournament has no Pool B."
    _ = director.send(cup.formatting(2, 0))
    expect director.send(Server.teams.add(cup.id, "Bats", pool: :c)) fails e
      and e.message == "This tournament has no Pool C."

    _ = director.send(cup.moving("Owls", :a, :b))
    expect director.send(cup.moving("Owls", :a, :a)) fails e and e.code == "changed_elsewhere"
    _ = director.send(Server.teams.rename(cup.id, cup.team("Owls"), Edit.of("Owls", "Wrens")))
    expect cup.setup().teams[0].pool is :b
    _ = (director.send(cup.moving("Owls", :b, :a)), director.send(cup.formatting(1, 0)))
  })
}

test "the pools can't change while play is ended, but the knockout's size can" {
  play(() => {
    cup = Cup.with_pools(signed_in("director"), [["Owls", "Bats", "Foxes"], []], 0)
    cup.add_result("Owls", 1, "Bats", 0)
    cup.end_play()
    reopen_first = "Play has ended. A director has to reopen play first."
    expect cup.director.send(cup.moving("Foxes", :a, :b)) fails e and e.message == reopen_first
    expect cup.director.send(cup.formatting(each(1, 4), 0)) fails e and e.message == reopen_first
    expect cup.director.send(cup.formatting(2, 2)).knockout_size == 2
  })
}

test "moving a team can race a game for it, or its new pool's removal, and only one is saved" {
  play(() => {
    is_adding = each(true, false)
    simulate(only: [], () => {
      cup = Cup.with_pools(signed_in("director"), [["Owls", "Bats"], []], 0)
      adding = Server.games.add(cup.id, cup.team("Owls"), cup.team("Bats"), Slot { round: 1 })
      rival = if is_adding {
        cup.director.new_call(adding)
      } else {
        cup.director.new_call(cup.formatting(1, 0))
      }

      changes = [cup.director.new_call(cup.moving("Owls", :a, :b)), rival]
      is_saved = tasks.map_index(2, i => changes[i].send().status() == 200)
      expect is_saved[0] != is_saved[1] and (cup.setup().teams[1].pool is :b) == is_saved[0]
    })
  })
}

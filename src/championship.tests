// One tournament that many scenes share, at each stage from its list of games to its medals. Pool A
// has Owls, Bats and Foxes, Pool B has Hares, Lynx and Moles, and a knockout of four follows.
import ./account { signed_in }
import ./cup { Cup }
import ./games
import ./lots { drawing }

// Each pool has a round robin, and nothing has been played.
pub fn listed() -> Cup {
  pools: List<List<Text>> = [["Owls", "Bats", "Foxes"], ["Hares", "Lynx", "Moles"]]
  cup = Cup.with_pools(signed_in("director"), pools, 4)
  expect cup.director.send(Server.games.add_round_robin(cup.id)) == 6
  cup
}

// Only Lynx and Moles have still to play.
pub fn nearly_played() -> Cup {
  cup = listed()
  cup.enter("Owls", 5, "Bats", 3)
  cup.enter("Owls", 6, "Foxes", 2)
  cup.enter("Bats", 4, "Foxes", 1)
  cup.enter("Hares", 7, "Lynx", 2)
  cup.enter("Hares", 7, "Moles", 2)
  cup
}

// Play is ended, and Moles have won the draw for 2nd place in Pool B.
pub fn before_knockout() -> Cup {
  cup = nearly_played()
  cup.enter("Lynx", 3, "Moles", 3)
  cup.end_play()
  cup.director.send(drawing(cup, ["Moles", "Lynx"]))
  cup
}

// The knockout has started. Owls are to play Moles, and Hares are to play Bats.
pub fn before_semifinals() -> Cup {
  cup = before_knockout()
  cup.start_knockout()
  cup
}

// Moles have beaten Owls on extra throws, and Hares have beaten Bats.
pub fn before_final() -> Cup {
  cup = before_semifinals()
  cup.director.send(cup.scoring(:semifinal_1, 4, 4, extra_throws: :away))
  cup.director.send(cup.scoring(:semifinal_2, 6, 2))
  cup
}

// Hares have gold, Moles silver and Bats bronze.
pub fn finished() -> Cup {
  cup = before_final()
  cup.director.send(cup.scoring(:final, 1, 5))
  cup.director.send(cup.scoring(:bronze, 2, 3))
  cup
}

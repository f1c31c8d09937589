// Proves that a pool's table depends on no other scores than its own. Nothing calls this code.
import ../share/format { Pool }
import ../share/listed { ListedGame }
import ../share/stage { Stage }
import ./league { League }
import ./privacy { agree }
import ./records { KnockoutEntry }
import ./standings
import ./state { State }

pub fn knockout_scores_change_no_table(
  db: State,
  id: Text,
  knockout_id: Text,
  stage: Stage,
  entry: KnockoutEntry,
) -> ProofOnly<Bool> fails nothing {
  claim result

  var changed = copy db

  // allow(lost-edit): This copy is only for comparing.
  changed.add_knockout_entry(knockout_id, stage, entry)
  agree(db, changed, it => standings.official(it, id))
}

// `standings.official` and `trials.mine` claim that a pool's table is made from just `in_pool`.
pub proof fn other_pools_change_no_table(before: League, after: League, pool: Pool) {
  require after == League { ..before, games: after.games }
  require differ_outside(before.games, after.games, pool)
  claim after.in_pool(pool) == before.in_pool(pool)

  same_games(before.games, after.games, pool)
}

// They're the same games, and only another pool's have other scores or revisions.
spec fn differ_outside(before: [ListedGame], after: [ListedGame], pool: Pool) -> Bool {
  after.size == before.size and every i, game in before {
    after[i] == game or (game.home.pool != pool and after[i].home == game.home)
  }
}

proof fn same_games(before: [ListedGame], after: [ListedGame], pool: Pool) {
  require differ_outside(before, after, pool)
  claim after.filter(game => game.home.pool == pool)
    == before.filter(game => game.home.pool == pool)

  if before.size > 0 {
    same_games(before[..before.size - 1], after[..after.size - 1], pool)
  }
}

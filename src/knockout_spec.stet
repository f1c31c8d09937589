// Who has to be seeded, and who has to play in each knockout game. None of this runs: seeding.stet,
// bracket.stet and knockout.stet are proved to agree with it.
import ../share/format { Pool }
import ../share/score { KnockoutScore }
import ../share/stage { Stage }
import ./league { League }
import ./ranking
import ./records { KnockoutEntry }
import ./state { State }

// ## From the tables

// The seed at this index, counting from 0, is the team that has its place to itself in its pool's
// ranking, or none if no team does. Seeds go by place and then pool.
pub spec fn is_seed(source: League, index: Int, team_id: Text?) -> Bool {
  pool_count = source.format.pool_count
  index >= 0 and is_alone_in(source, Pool.all[index % pool_count], index / pool_count + 1, team_id)
}

pub spec fn is_alone_in(source: League, pool: Pool, place: Int, team_id: Text?) -> Bool {
  ranked = ranking.standings(source.tiebreaks, source.in_pool(pool).entrants())
  match team_id {
    some(id) => any it in ranked {
      it.team.id == id and place == it.places.best == it.places.worst
    }
    none => every it in ranked { it.places.best != place or it.places.worst != place }
  }
}

// ## From the saved rows

pub spec fn history_size(db: State, id: Str, stage: Stage) -> Int {
  db.knockout_scores.count_in(:under((id, stage.number)))
}

pub spec fn last_entry(db: State, id: Str, stage: Stage) -> KnockoutEntry? {
  size = history_size(db, id, stage)
  if size > Int.max_value() { return none }  // A proof's numbers have no limit, but a key's do.
  db.knockout_scores.row((id, stage.number, size))
}

pub spec fn last_score(db: State, id: Str, stage: Stage) -> KnockoutScore? {
  (try last_entry(db, id, stage)).score
}

// Extra throws only count if the goals are level.
spec fn has_home_won(score: KnockoutScore) -> Bool {
  score.goals.home > score.goals.away
    or (score.goals.home == score.goals.away and score.extra_throws is some(:home))
}

pub spec fn winner(db: State, id: Str, stage: Stage) -> Text? {
  entry = try last_entry(db, id, stage)
  if has_home_won(try entry.score) { entry.teams.home } else { entry.teams.away }
}

pub spec fn loser(db: State, id: Str, stage: Stage) -> Text? {
  entry = try last_entry(db, id, stage)
  if has_home_won(try entry.score) { entry.teams.away } else { entry.teams.home }
}

// The numbers of the seeds that meet in one of the first games.
pub spec fn seeds_meeting(size: Int, stage: Stage) -> (Int, Int)? {
  match (size, stage) {
    (8, :quarterfinal_1) => (1, 8)
    (8, :quarterfinal_2) => (4, 5)
    (8, :quarterfinal_3) => (2, 7)
    (8, :quarterfinal_4) => (3, 6)
    (4, :semifinal_1) => (1, 4)
    (4, :semifinal_2) => (2, 3)
    (2, :final) => (1, 2)
    else => none
  }
}

// The ids of the teams that the seeds and the earlier results give a game, where they're known.
pub spec fn due_teams(db: State, id: Str, stage: Stage) -> (Text?, Text?) {
  seeds = db.tournaments.row(id)?.seeds else return (none, none)
  if seeds_meeting(seeds.size, stage) is some((home, away)) {
    return (seeds[home - 1], seeds[away - 1])
  }

  match (seeds.size, stage) {
    (8, :semifinal_1) => (winner(db, id, :quarterfinal_1), winner(db, id, :quarterfinal_2))
    (8, :semifinal_2) => (winner(db, id, :quarterfinal_3), winner(db, id, :quarterfinal_4))
    (4 | 8, :final) => (winner(db, id, :semifinal_1), winner(db, id, :semifinal_2))
    (4 | 8, :bronze) => (loser(db, id, :semifinal_1), loser(db, id, :semifinal_2))
    else => (none, none)
  }
}

// Every score was entered for the teams that its game now has.
pub spec fn scores_fit(db: State, id: Str) -> Bool {
  every stage: Stage {
    if last_entry(db, id, stage) is some(entry) and entry.score is not none {
      due_teams(db, id, stage) == (some(entry.teams.home), some(entry.teams.away))
    }
  }
}

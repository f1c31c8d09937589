// Who the pool tables send through to the knockout, and who would meet first.
import calls
import ../share/format { Format, Pool }
import ../share/listed { ListedTeam }
import ../share/stage { Stage }
import ../share/words
import ./knockout_spec { is_seed, seeds_meeting }
import ./league { League }
import ./ranking { Standing }
import ./state { State }

pub data Seed {
  pool: Pool,
  place: Int,
  team_id: Text?,     // This is none if the place is shared or empty.
  level: List<Text>,  // The names of the teams that may take the place.
}

// Seeds go by place and then pool: A1, B1, A2, B2 and so on.
pub fn seeds(source: League) -> List<Seed> {
  claim result.size == source.format.knockout_size
  claim every i, seed in result { is_seed(source, i, seed.team_id) }

  format = source.format
  rankings = format.pools().map(pool => {
    ranking.standings(source.tiebreaks, source.in_pool(pool).entrants())
  })

  List.filled_by(format.knockout_size, i => {
    (pool, place) = origin(format, i + 1)
    seed_at(pool, place, rankings[Int(pool)])
  })
}

fn origin(format: Format, number: Int) -> (Pool, Int) {
  (Pool.all[(number - 1) % format.pool_count], (number - 1) / format.pool_count + 1)
}

fn seed_at(pool: Pool, place: Int, ranked: [Standing]) -> Seed {
  Seed {
    pool,
    place,
    team_id: ranked.first_where(
      it => it.places.best == place and it.places.worst == place
    )?.team.id,
    level: ranked
      .filter(it => it.places.best <= place <= it.places.worst)
      .map(it => copy it.team.name),
  }
}

// Whether a knockout that has started still has the seeds that its pools give it.
pub fn holds(db: State, tournament_id: Str) -> Bool {
  claim if not db.has_knockout_started(tournament_id) { result }
  claim if result and db.has_knockout_started(tournament_id) {
    db.is_saved_as_ended(tournament_id) and league.official(db, tournament_id) succeeds
  }

  claim if result and db.has_knockout_started(tournament_id) {
    (source, saved) = (league.official(db, tournament_id), db.seeds(tournament_id))
    saved.size == source.format.knockout_size and every i, id in saved { is_seed(source, i, id) }
  }

  if not db.has_knockout_started(tournament_id) { return true }
  official = league.official(db, tournament_id) catch _ { return false }
  official.play is :ended(_)
    and team_ids(official) == db.seeds(tournament_id).map(id => some(copy id))
}

fn team_ids(source: League) -> List<Text?> { seeds(source).map(seed => copy seed.team_id) }

// A mutation that could move a place calls this after its edit, which a refusal undoes.
pub fn check_holds(db: State, tournament_id: Str) {
  claim succeeds == holds(db, tournament_id)

  if not holds(db, tournament_id) { fail calls.invalid(why_not(db, tournament_id)) }
}

fn why_not(db: State, tournament_id: Str) -> Text {
  (official, saved) = (league.official(db, tournament_id), db.seeds(tournament_id))
  var moved = List<Text>()
  for i, id in team_ids(official) {
    if id != saved.get(i) { moved.push(title(official.format, i + 1)) }
  }

  "The knockout has started, and that would change or unsettle who is {words.list(moved)}."
}

// As in "1st in Pool A".
pub fn title(format: Format, number: Int) -> Text {
  (pool, place) = origin(format, number)
  "{words.ordinal(place)} in {format.name_of(pool) else "the standings"}"
}

// One side of a knockout game. The description says who is there and why, or else who will be.
pub data Berth { team: ListedTeam?, description: Text }

pub fn berth(format: Format, number: Int, team: ListedTeam?) -> Berth {
  place = title(format, number)
  settled = team else return Berth { team: none, description: "{place}, not settled" }
  Berth { team, description: "{settled.name}, {place}" }
}

pub data Pairing { key stage: Stage, home: Berth, away: Berth }

// The knockout's first games, as the tables now stand.
pub fn first_pairings(source: League) -> List<Pairing> {
  spec size = source.format.knockout_size
  claim every stage: Stage {
    if seeds_meeting(size, stage) is not none {
      any it in result { it.stage == stage }
    }
  }

  claim every it in result {
    seeds_meeting(size, it.stage) is some((home, away))
      and is_seed(source, home - 1, it.home.team?.id)
      and is_seed(source, away - 1, it.away.team?.id)
  }

  format = source.format
  if format.knockout_size == 0 { return [] }
  seeded = seeds(source).map(seed => source.teams.first_where(team => team.id == seed.team_id))
  prove every i, team in seeded { is_seed(source, i, team?.id) }
  Stage.all.filter_map(stage => {
    (:seed(home), :seed(away)) = try stage.sources(format.knockout_size) else return none
    Pairing {
      stage,
      home: berth(format, home, seeded[home - 1]),
      away: berth(format, away, seeded[away - 1]),
    }
  })
}

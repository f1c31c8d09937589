// What a team has to be told about its next game. None of this runs: outlook.stet is proved to
// agree with it. `us` and `them` are positions in `teams`.
import ../share/listed { ListedGame, Slot }
import ../share/tiebreak { Tiebreak }
import ./entrant { Entrant, Result }
import ./games
import ./outlook { Band, most_goals }
import ./ranking { Places }

pub spec fn is_left_for(game: ListedGame, team_id: Str) -> Bool {
  game.score is none and (game.home.id == team_id or game.away.id == team_id)
}

// No game that the team has left is sooner, and any that's just as soon is later in the list.
pub spec fn is_next(games: [ListedGame], at: Int, team_id: Str) -> Bool {
  next = games.get(at) else return false
  is_left_for(next, team_id) and every i, other in games {
    if is_left_for(other, team_id) {
      if i < at { is_sooner(next.slot, other.slot) } else { not is_sooner(other.slot, next.slot) }
    }
  }
}

// Games that have a day come first: by day, then time, with no time last, and then round.
spec fn is_sooner(slot: Slot, other: Slot) -> Bool {
  day = slot.day else return false
  other_day = other.day else return true
  if day != other_day { return day < other_day }
  if slot.time == other.time { return slot.round < other.round }
  start = slot.time else return false
  other_start = other.time else return true
  start < other_start
}

// Where the ranking would put the team, once the game had been played with this score.
pub spec fn places_after(
  order: [Tiebreak],
  teams: [Entrant],
  us: Int,
  them: Int,
  ours: Int,
  theirs: Int,
) -> Places {
  opaque

  is_game =
    0 <= us < teams.size and 0 <= them < teams.size and 0 <= ours <= 99 and 0 <= theirs <= 99
  if not is_game { return Places { best: 0, worst: 0 } }

  (a, b) = (teams[us], teams[them])
  team = Entrant {
    ..a,
    results: a.results + [Result { opponent: b.id, scored: ours, conceded: theirs }],
  }

  opponent = Entrant {
    ..b,
    results: b.results + [Result { opponent: a.id, scored: theirs, conceded: ours }],
  }

  ranking.places(order, teams.with_item_at(us, team).with_item_at(them, opponent), team)
}

// Of the scores that have this margin, and give the opponent up to `most` goals, none puts the team
// outside these places. One of them gives it the best, and one the worst.
pub spec fn spans(
  places: Places,
  order: [Tiebreak],
  teams: [Entrant],
  us: Int,
  them: Int,
  margin: Int,
  most: Int,
) -> Bool {
  least = max(0, -margin)
  is_inside = every theirs in least..=most {
    reached = places_after(order, teams, us, them, theirs + margin, theirs)
    places.best <= reached.best and reached.worst <= places.worst
  }

  reaches_best = any theirs in least..=most {
    places_after(order, teams, us, them, theirs + margin, theirs).best == places.best
  }

  reaches_worst = any theirs in least..=most {
    places_after(order, teams, us, them, theirs + margin, theirs).worst == places.worst
  }

  is_inside and reaches_best and reaches_worst
}

// A band is all wins, the tie or all losses, and each of its margins leads to just its places.
pub spec fn is_true_of_each_margin(
  band: Band,
  order: [Tiebreak],
  teams: [Entrant],
  us: Int,
  them: Int,
) -> Bool {
  -most_goals <= band.lowest <= band.highest <= most_goals
    and (band.lowest > 0 or band.highest < 0 or band.lowest == band.highest)
    and every margin in band.lowest..=band.highest {
      spans(band.spread.places, order, teams, us, them, margin, most_goals - max(0, margin))
    }
}

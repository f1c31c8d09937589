// What a team has to be told about its next game. None of this runs: outlook.stet is proved to
// agree with it. `us` and `them` are positions in `teams`.
import ../share/tiebreak { Tiebreak }
import ./entrant { Entrant, Result }
import ./outlook { Band, most_goals }
import ./ranking { Places }

// Where the ranking would put the team, once the game had been played with this score.
pub spec fn places_after(
  order: [Tiebreak],
  teams: [Entrant],
  us: Int,
  them: Int,
  ours: Int,
  theirs: Int,
) -> Places {
  opaque

  is_game =
    0 <= us < teams.size and 0 <= them < teams.size and 0 <= ours <= 99 and 0 <= theirs <= 99
  if not is_game { return Places { best: 0, worst: 0 } }

  (a, b) = (teams[us], teams[them])
  team = Entrant {
    ..a,
    results: a.results + [Result { opponent: b.id, scored: ours, conceded: theirs }],
  }

  opponent = Entrant {
    ..b,
    results: b.results + [Result { opponent: a.id, scored: theirs, conceded: ours }],
  }

  ranking.places(order, teams.with_item_at(us, team).with_item_at(them, opponent), team)
}

// Of the scores that have this margin, and give the opponent up to `most` goals, none puts the team
// outside these places. One of them gives it the best, and one the worst.
pub spec fn spans(
  places: Places,
  order: [Tiebreak],
  teams: [Entrant],
  us: Int,
  them: Int,
  margin: Int,
  most: Int,
) -> Bool {
  least = max(0, -margin)
  is_inside = every theirs in least..=most {
    reached = places_after(order, teams, us, them, theirs + margin, theirs)
    places.best <= reached.best and reached.worst <= places.worst
  }

  reaches_best = any theirs in least..=most {
    places_after(order, teams, us, them, theirs + margin, theirs).best == places.best
  }

  reaches_worst = any theirs in least..=most {
    places_after(order, teams, us, them, theirs + margin, theirs).worst == places.worst
  }

  is_inside and reaches_best and reaches_worst
}

// A band is all wins, the tie or all losses, and each of its margins leads to just its places.
pub spec fn is_true_of_each_margin(
  band: Band,
  order: [Tiebreak],
  teams: [Entrant],
  us: Int,
  them: Int,
) -> Bool {
  -most_goals <= band.lowest <= band.highest <= most_goals
    and (band.lowest > 0 or band.highest < 0 or band.lowest == band.highest)
    and every margin in band.lowest..=band.highest {
      spans(band.spread.places, order, teams, us, them, margin, most_goals - max(0, margin))
    }
}

// What a team needs from its next game. This tries every likely score, and groups them by margin.
import server/backend { User }
import ../share/listed { ListedGame, Slot }
import ../share/score { Goals }
import ../share/tiebreak { Tiebreak }
import ../share/words
import ./entrant { Entrant, Result }
import ./games
import ./league { League }
import ./outlook_spec { is_left_for, is_next, is_true_of_each_margin, places_after, spans }
import ./ranking { Places }
import ./state { State }
import ./trials

// A goalball game ends once a team leads by ten, so few scores are higher than this.
pub const most_goals = 20

pub data Prospect { key result: Text, place: Text }

pub data Outlook { team: Text, opponent: Text, prospects: List<Prospect>, assumptions: Text }

// Returns none if the team has no game left. The user's trial scores count for the other games in
// its pool.
export query for_team(user: User, db: State, tournament_id: Text, team_id: Text) -> Outlook? {
  official = league.official(db, tournament_id)
  next = try next_game(official.games, team_id)
  (team, opponent) = if next.home.id == team_id {
    (next.home, next.away)
  } else {
    (next.away, next.home)
  }

  var others = trials.league_for(db, user, tournament_id).in_pool(team.pool)
  others.games.retain(game => game.id != next.id)
  Outlook {
    team: team.name,
    opponent: opponent.name,
    prospects: prospects(others.tiebreaks, others.entrants(), team.id, opponent.id),
    assumptions: assumptions(others),
  }
}

fn next_game(listed: [ListedGame], team_id: Str) -> ListedGame? {
  claim match result {
    some(next) => any at, game in listed { game == next and is_next(listed, at, team_id) }
    none => every game in listed { not is_left_for(game, team_id) }
  }

  listed
    .filter(game => game.score is none and game.involves(team_id))
    .min_by(game => calendar_order(game.slot))
}

// Games that have no day come last, and are all equal, so that the list's order decides among them.
fn calendar_order(slot: Slot) -> (Int, Int, Int) {
  day = slot.day else return (Int.max_value(), 0, 0)
  (day.day_number(), slot.time?.ms_since_midnight() else Int.max_value(), slot.round)
}

fn assumptions(others: League) -> Text {
  covered = "This covers every score up to {most_goals} goals a side, and counts your trial scores for other games."
  match others.games.size - others.played_count() {
    0 => covered
    1 => "{covered} 1 other game has no score yet, and could change it."
    left => "{covered} {left} other games have no score yet, and could change it."
  }
}

// Where a set of scores would leave the team.
pub data Spread { places: Places, depends_on_score: Bool = false, may_draw_lots: Bool }

fn Spread.including(self, places: Places) -> Spread {
  Spread {
    places: Places {
      best: min(@places.best, places.best),
      worst: max(@places.worst, places.worst),
    },
    depends_on_score: @depends_on_score or places != @places,
    may_draw_lots: @may_draw_lots or places.worst > places.best,
  }
}

// Margins that have the same spread. They're negative for a loss.
pub data Band { highest: Int, lowest: Int, spread: Spread }

fn prospects(
  order: [Tiebreak],
  take teams: List<Entrant>,
  team_id: Str,
  opponent_id: Str,
) -> List<Prospect> {
  us = teams.find_where(team => team.id == team_id) else panic("a game's teams are listed")
  them = teams.find_where(team => team.id == opponent_id) else panic("a game's teams are listed")
  bands_for(order, teams, us, them)
    .map(band => Prospect { result: result_text(band), place: place_text(band.spread) })
}

// `us` and `them` are positions in `teams`.
fn bands_for(order: [Tiebreak], take teams: List<Entrant>, us: Int, them: Int) -> List<Band> {
  require 0 <= us < teams.size and 0 <= them < teams.size and us != them

  // The bands run from the biggest win to the biggest loss, with no gap and no overlap.
  claim result.first()?.highest == 20 and result.last()?.lowest == -20
  claim every i in 1..result.size { result[i].highest == result[i - 1].lowest - 1 }
  claim every band in result { is_true_of_each_margin(band, order, old teams, us, them) }

  var bands = List<Band>()
  for margin in reverse -most_goals..=most_goals {
    invariant identical(teams, old teams)
    invariant (bands.last()?.lowest else most_goals + 1) == margin + 1
    invariant every band in bands { is_true_of_each_margin(band, order, old teams, us, them) }

    spread = spread_for(order, edit teams, us, them, margin)
    is_same_kind = margin != 0 and margin != -1  // A band is all wins, the tie, or all losses.
    if is_same_kind and bands.last()?.spread == spread {
      bands[bands.size - 1].lowest = margin
    } else {
      bands.push(Band { highest: margin, lowest: margin, spread })
    }
  }

  bands
}

fn spread_for(
  order: [Tiebreak],
  edit teams: List<Entrant>,
  us: Int,
  them: Int,
  margin: Int,
) -> Spread {
  require 0 <= us < teams.size
    and 0 <= them < teams.size
    and us != them
    and -most_goals <= margin <= most_goals
  claim identical(teams, old teams)
  claim spans(result.places, order, old teams, us, them, margin, most_goals - max(0, margin))

  var spread: Spread? = none
  for theirs in max(0, -margin)..=min(most_goals, most_goals - margin) {
    invariant identical(teams, old teams)
    invariant (spread is none) == (theirs == max(0, -margin))
    invariant if spread is some(so_far) {
      spans(so_far.places, order, old teams, us, them, margin, theirs - 1)
    }

    places = try_score(order, edit teams, us, them, theirs + margin, theirs)
    spread = (spread else Spread { places, may_draw_lots: false }).including(places)
  }

  spread else panic("every margin has a score")
}

// Adds the game to both teams' results, and takes it out again, which saves copying them all.
fn try_score(
  order: [Tiebreak],
  edit teams: List<Entrant>,
  us: Int,
  them: Int,
  ours: Goals,
  theirs: Goals,
) -> Places {
  require 0 <= us < teams.size and 0 <= them < teams.size and us != them
  claim identical(teams, old teams)
  claim result == places_after(order, old teams, us, them, ours, theirs)

  teams[us].results.push(Result { opponent: teams[them].id, scored: ours, conceded: theirs })
  teams[them].results.push(Result { opponent: teams[us].id, scored: theirs, conceded: ours })
  places = ranking.places(order, teams, teams[us])
  _ = (teams[us].results.pop(), teams[them].results.pop())
  places
}

fn result_text(band: Band) -> Text {
  if band.highest == 0 { return "A tie" }
  (kind, least, most) = if band.highest > 0 {
    ("win", band.lowest, band.highest)
  } else {
    ("loss", -band.highest, -band.lowest)
  }

  if least == 1 and most == most_goals { return "Any {kind}" }
  if least == most { return "A {kind} by {least.with_noun("goal", "goals")}" }
  if most == most_goals { return "A {kind} by {least} or more goals" }
  "A {kind} by {least} {if most == least + 1 { "or" } else { "to" }} {most} goals"
}

fn place_text(spread: Spread) -> Text {
  (best, worst) = (words.ordinal(spread.places.best), words.ordinal(spread.places.worst))
  range: Text = match spread.places.worst - spread.places.best {
    0 => return best
    1 => "{best} or {worst}"
    else => "Between {best} and {worst}"
  }

  match (spread.depends_on_score, spread.may_draw_lots) {
    (true, true) => "{range}, depending on the exact score and perhaps on drawing lots"
    (true, false) => "{range}, depending on the exact score"
    (false, _) => "{range}, by drawing lots"
  }
}

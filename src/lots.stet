// Lots are drawn by people, at the venue. Afterward a director records the order that came out.
import calls { Seen }
import server/backend { Tx, User }
import ../share/format { Pool }
import ../share/listed { ListedTeam }
import ./access
import ./league { League }
import ./ranking
import ./records { Draw }
import ./seeding
import ./state { State }
import ./teams

// Teams that every test leaves level when play has ended. Once their draw has been recorded,
// they're in its order.
pub data Deadlock { pool: Pool, place: Int, teams: List<ListedTeam>, is_drawn: Bool }

fn deadlocks(official: League) -> List<Deadlock> {
  if official.play is :open { return [] }
  official.format.pools().flat_map(pool => deadlocks_in(official.in_pool(pool), pool))
}

fn deadlocks_in(official: League, pool: Pool) -> List<Deadlock> {
  undrawn = League { ..official, play: :ended([]) }
  var by_place = Map<Int, List<ListedTeam>>()
  for standing in ranking.standings(undrawn.tiebreaks, undrawn.entrants()) {
    team = official.teams.first_where(it => it.id == standing.team.id) else panic("it was ranked")
    by_place.get_or_insert(standing.places.best, []).push(team)
  }

  by_place.retain((_, level) => level.size > 1)
  by_place.keys().map(place => deadlock(pool, place, by_place[place], official.play.draws()))
}

fn deadlock(pool: Pool, place: Int, level: List<ListedTeam>, draws: [Draw]) -> Deadlock {
  draw = draws.first_where(it => has_just(level, it.order))
    else return Deadlock { pool, place, teams: level, is_drawn: false }
  Deadlock {
    pool,
    place,
    teams: level.sorted_by(team => draw.order.find(team.id) else 0),
    is_drawn: true,
  }
}

// The draws whose teams are level, as the scores now stand.
pub fn counting_draws(source: League) -> List<Draw> {
  ties = deadlocks(source)
  source.play.draws().filter(draw => ties.any(tie => has_just(tie.teams, draw.order)))
}

fn has_just(level: [ListedTeam], ids: [Text]) -> Bool {
  level.size == ids.size and level.all(team => ids.has(team.id))
}

export query list(user: User, db: State, tournament_id: Text) -> List<Deadlock> {
  claim if succeeds and not result.is_empty() { db.is_saved_as_ended(tournament_id) }

  access.check_director(user)
  deadlocks(league.official(db, tournament_id))
}

// `order` has the teams' ids, with the winner of the draw first.
export mutation record(edit db: State, edit tx: Tx, tournament_id: Text, order: List<Text>) {
  claim if succeeds { (old db).is_saved_as_ended(tournament_id) }

  access.permit(tx, :direct)
  var draws = recorded_draws(db, tournament_id)
  tie = deadlocks(league.official(db, tournament_id)).first_where(it => has_just(it.teams, order))
    else fail calls.invalid("Lots are only for teams that nothing separates after the last game.")
  if tie.is_drawn {
    fail calls.invalid("A draw has already been recorded for those teams.")
  }

  // An earlier draw may be left over from before a score was corrected.
  draws.retain(draw => not draw.order.any(id => order.has(id)))
  draws.push(Draw { order })
  db.set_play(tournament_id, :ended(draws))
  seeding.check_holds(db, tournament_id)
}

// For a draw that was recorded wrongly. Its teams are marked for drawing lots again.
export mutation withdraw(edit db: State, edit tx: Tx, tournament_id: Text, seen: Seen<Deadlock>) {
  access.permit(tx, :direct)
  var draws = recorded_draws(db, tournament_id)
  order = seen.value.teams.map(team => copy team.id)
  at = draws.find_where(draw => draw.order == order)
    else fail calls.invalid("That draw has already been withdrawn.")
  _ = draws.remove(at)
  db.set_play(tournament_id, :ended(draws))
  seeding.check_holds(db, tournament_id)
}

fn recorded_draws(db: State, tournament_id: Str) -> List<Draw> {
  :ended(draws) = access.tournament(db, tournament_id).play
    else fail calls.invalid("Lots wait until play has ended.")
  draws
}

// The knockout, which a director starts from the pool tables and anyone can follow.
import calls
import server/backend { Tx }
import ../share/format { Format }
import ../share/words
import ./access
import ./league
import ./seeding { Seed }
import ./state { State }

export mutation start(edit db: State, edit tx: Tx, tournament_id: Text) {
  access.permit(tx, :direct)
  official = league.official(db, tournament_id)
  if db.has_started(tournament_id) { return }
  if official.format.knockout_size == 0 { fail calls.invalid("This tournament has no knockout.") }
  if official.play is :open {
    fail calls.invalid("The knockout can't start until play has ended.")
  }

  seeds = seeding.seeds(official)
  if seeds.first_where(seed => seed.team_id is none) is some(seed) {
    fail calls.invalid("The knockout can't start, since {why_unsettled(official.format, seed)}.")
  }

  db.set_seeds(tournament_id, seeds.filter_map(seed => copy seed.team_id))
  seeding.check_holds(db, tournament_id)
}

fn why_unsettled(format: Format, seed: Seed) -> Text {
  place = "{words.ordinal(seed.place)} place{words.in_pool(format.name_of(seed.pool))}"
  if seed.level.is_empty() { return "there are too few teams to fill {place}" }
  "{words.list(seed.level)} have to draw lots for {place}"
}

export mutation cancel(edit db: State, edit tx: Tx, tournament_id: Text) {
  access.permit(tx, :direct)
  _ = access.tournament(db, tournament_id)
  db.set_seeds(tournament_id, [])
}

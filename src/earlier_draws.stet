// Converts the draws that were saved before play could be ended. Whether one counted depends on the
// games, which a row's `upgrade` can't see, so the server does this as it starts.
import server/rules
import ./access
import ./league { League }
import ./lots
import ./records { Draw, Play }
import ./seeding
import ./state { database, State }

pub fn convert_saved() {
  for id in unconverted(database.state()) {
    database.change(rules.no_caller(), (db, _) => convert(edit db, id))
  }
}

fn unconverted(db: State) -> List<Text> {
  db.tournaments.all()
    .to_list()
    .filter(it => not it.1.earlier_draws.is_empty())
    .map(it => copy it.0)
}

fn convert(edit db: State, id: Str) {
  tournament = access.tournament(db, id)
  if tournament.earlier_draws.is_empty() { return }
  db.convert_draws(id, play_for(db, id, tournament.earlier_draws))
  seeding.check_holds(db, id)
}

// No director has said that it's over, so play is only ended if a place depends on that. A draw
// that wasn't counting is dropped, or it could settle a tie that nobody drew for.
fn play_for(db: State, id: Str, draws: List<Draw>) -> Play {
  if not db.is_all_played(id) { return :open }
  counting = lots.counting_draws(League { ..league.official(db, id), play: :ended(draws) })
  if counting.is_empty() { :open } else { :ended(counting) }
}

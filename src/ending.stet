// A director says when play is over, since the app can't tell whether more games will be listed.
import calls
import server/backend { Tx }
import ./access
import ./games
import ./state { State }

export mutation end_play(edit db: State, edit tx: Tx, tournament_id: Text) {
  access.permit(tx, :direct)
  listed = games.in_tournament(db, tournament_id)
  if listed.is_empty() {
    fail calls.invalid("Play can't end, since no games have been listed.")
  }

  unplayed = listed.count(game => game.score is none)
  if unplayed > 0 {
    fail calls.invalid(
      "Play can't end, since {unplayed.with_noun("game has", "games have")} no score."
    )
  }

  // Ending it again mustn't lose its draws.
  if not db.is_ended(tournament_id) { db.set_play(tournament_id, :ended([])) }
}

// This discards every draw.
export mutation reopen_play(edit db: State, edit tx: Tx, tournament_id: Text) {
  access.permit(tx, :direct)
  _ = access.tournament(db, tournament_id)
  db.set_play(tournament_id, :open)
}

// A director says when play is over, since the app can't tell whether more games will be listed.
import calls { Seen }
import server/backend { Tx, User }
import ./access
import ./games
import ./records { Play }
import ./state { State }

// This has every draw that reopening would discard, even one that a correction has set aside.
export query status(user: User, db: State, tournament_id: Text) -> Play {
  access.check_director(user)
  access.tournament(db, tournament_id).play
}

export mutation end_play(edit db: State, edit tx: Tx, tournament_id: Text) {
  claim if succeeds {
    db.is_saved_as_ended(tournament_id) and db.has_every_score(tournament_id)
  }

  // It brings back no draw, and loses none.
  claim if succeeds {
    (old db).tournaments.row(tournament_id) is some(was)
      and db.tournaments.row(tournament_id) is some(now)
      and now.play.draws() == was.play.draws()
  }

  access.permit(tx, :direct)
  listed = games.in_tournament(db, tournament_id)
  if listed.is_empty() {
    fail calls.invalid("Play can't end, since no games have been listed.")
  }

  unplayed = listed.count(game => game.score is none)
  if unplayed > 0 {
    fail calls.invalid(
      "Play can't end, since {unplayed.with_noun("game has", "games have")} no score."
    )
  }

  prove db.tournaments.has(tournament_id) and db.has_every_score(tournament_id)
  if not db.has_play_ended(tournament_id) { db.set_play(tournament_id, :ended([])) }
  prove (old db).is_saved_as_ended(tournament_id)
    or db.tournaments.row(tournament_id)?.play == Play.ended([])
}

export mutation reopen_play(edit db: State, edit tx: Tx, tournament_id: Text, seen: Seen<Play>) {
  // Every draw is discarded, and the director's screen had them all, so it could warn of them.
  claim if succeeds {
    (old db).tournaments.row(tournament_id)?.play == seen.value
      and db.tournaments.row(tournament_id)?.play == Play.open
  }

  access.permit(tx, :direct)
  access.check_knockout_waits(db, tournament_id)
  seen.check_unchanged(access.tournament(db, tournament_id).play)
  db.set_play(tournament_id, :open)
}

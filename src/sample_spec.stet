// What loading the samples is proved to do, whatever the samples are.
import ./knockout_spec { scores_fit }
import ./state { State }

// No game that was already there gains or loses a line of history.
pub spec fn leaves_scores_alone(before: State, after: State) -> Bool {
  every key: (Text, Text, Int) {
    if before.games.has((key.0, key.1)) { after.scores.row(key) == before.scores.row(key) }
  }
}

// Rows are only added, to new tournaments, and any score is in this user's name.
pub spec fn adds_new_tournaments(before: State, after: State, user_id: Str) -> Bool {
  keeps_games_and_histories(before, after)
    and leaves_tournaments_alone(before, after)
    and identical(after.trials, before.trials)
    and (every key: (Text, Text) {
      if before.teams.has(key) { after.teams.has(key) }
    })
    and (every key: (Text, Text) {
      if before.games.row(key) is none and after.games.row(key) is some(game) {
        after.teams.has((key.0, game.home)) and after.teams.has((key.0, game.away))
      }
    })
    and (every key: (Text, Text, Int) {
      if before.scores.row(key) is none and after.scores.row(key) is some(entry) {
        entry.official_id == user_id
      }
    })
    and every key: (Text, Int, Int) {
      after.knockout_scores.row(key) == before.knockout_scores.row(key)
        or (not before.tournaments.has(key.0)
          and before.knockout_scores.row(key) is none
          and after.knockout_scores.row(key)?.official_id == user_id)
    }
}

// No pool game, and no line of a history, is changed or removed.
spec fn keeps_games_and_histories(before: State, after: State) -> Bool {
  (every key: (Text, Text) {
    if before.games.row(key) is some(game) { after.games.row(key) == game }
  })
    and every key: (Text, Text, Int) {
      if before.scores.row(key) is some(entry) { after.scores.row(key) == entry }
    }
}

// A tournament that was already there has the same row, teams, games and pool scores.
spec fn leaves_tournaments_alone(before: State, after: State) -> Bool {
  (every id: Text {
    if before.tournaments.has(id) { after.tournaments.row(id) == before.tournaments.row(id) }
  })
    and (every key: (Text, Text) {
      if before.tournaments.has(key.0) {
        after.teams.row(key) == before.teams.row(key)
          and after.games.row(key) == before.games.row(key)
      }
    })
    and every key: (Text, Text, Int) {
      if before.tournaments.has(key.0) { after.scores.row(key) == before.scores.row(key) }
    }
}

// Loading has got this far, and `ids` are the tournaments that it has added. Each keeps the rules
// about ending play and knockout scores.
pub spec fn is_partly_loaded(before: State, after: State, ids: [Text], user_id: Str) -> Bool {
  adds_new_tournaments(before, after, user_id)
    and leaves_scores_alone(before, after)
    and (every id in ids { not before.tournaments.has(id) })
    and every id: Text {
      if not before.tournaments.has(id) {
        (ids.has(id) or not after.tournaments.has(id))
          and (not after.is_saved_as_ended(id) or after.has_every_score(id))
          and (scores_fit(after, id) or not scores_fit(before, id))
      }
    }
}

// No new tournament has got further than open play.
pub spec fn are_all_in_play(before: State, after: State) -> Bool {
  identical(after.knockout_scores, before.knockout_scores) and every id: Text {
    if not before.tournaments.has(id) and after.tournaments.row(id) is some(it) {
      it.play is :open and it.seeds.is_empty()
    }
  }
}

// One tournament gets further, by the rules. Just its own row and its knockout change, and the
// knockout's history only grows, in this user's name.
pub spec fn advances_one(before: State, after: State, id: Str, user_id: Str) -> Bool {
  identical(after.teams, before.teams)
    and identical(after.games, before.games)
    and identical(after.scores, before.scores)
    and identical(after.trials, before.trials)
    and after.tournaments.differs_only_at(before.tournaments, id)
    and (before.is_saved_as_ended(id)
      or not after.is_saved_as_ended(id)
      or before.has_every_score(id))
    and (every other: Text { scores_fit(after, other) or not scores_fit(before, other) })
    and every key: (Text, Int, Int) {
      after.knockout_scores.row(key) == before.knockout_scores.row(key)
        or (key.0 == id
          and before.knockout_scores.row(key) is none
          and after.knockout_scores.row(key)?.official_id == user_id)
    }
}

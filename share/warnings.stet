// The refusals that warn an official of someone else's change. The game may have changed again by
// the time that one reaches the page, so each carries the revision or the teams that it told of.
import calls { CallError }
import json

pub fn score_changed(news: Str, revision: Int) -> CallError {
  warning(news).with_code("changed_elsewhere").with_value("revision", "{revision}")
}

// Both the page and the server may find that a game isn't the one that an official opened.
pub fn teams_changed(home_id: Str, away_id: Str, home_name: Str, away_name: Str) -> CallError {
  warning("This game is now {home_name} against {away_name}")
    .with_code("teams_changed")
    .with_value("home_id", home_id)
    .with_value("away_id", away_id)
}

// The news is a value, so that braces in a name aren't taken for a placeholder.
fn warning(news: Str) -> CallError {
  calls.invalid(`Nothing was saved. {news}.`).with_value("news", news)
}

pub fn revision_in(error: CallError) -> Int? { (try value_in(error, "revision")).to_int() }

pub fn team_ids_in(error: CallError) -> (Text, Text)? {
  (try value_in(error, "home_id"), try value_in(error, "away_id"))
}

// This page's errors come without their templates, so the values are read from the reply itself.
fn value_in(error: CallError, name: Str) -> Text? {
  body = json.decode<calls.RefusalBody>(try error.reply) catch _ { return none }
  (try body.template).values.first_where(it => it.0 == name)?.1
}

expect teams_changed("1", "2", `{away_id}`, "Bats").message
  == `Nothing was saved. This game is now {away_id} against Bats.`

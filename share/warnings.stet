// The refusals that warn an official of someone else's change. The game may have changed again by
// the time that one reaches the page, so each carries the revision or the teams that it told of.
import calls { CallError }
import json
import ./history { SpokenLine }
import ./pairs { TeamIds, TeamNames }

pub type GameKind = pool | knockout

// `latest` is the newest line of the game's history, if it has any.
pub fn score_changed(kind: GameKind, latest: SpokenLine?) -> CallError {
  warning(score_news(kind, latest))
    .with_code("changed_elsewhere")
    .with_value("revision", "{latest?.revision else 0}")
}

// A knockout result has to come last, since it may end with a sentence about extra throws.
fn score_news(kind: GameKind, latest: SpokenLine?) -> Text {
  line = latest else return "This game has changed in the meantime"
  result = line.result else return "{line.official} has cleared this score in the meantime"
  match kind {
    :pool => "{line.official} has entered {result} in the meantime"
    :knockout => "In the meantime, {line.official} has entered {result}"
  }
}

const teams_code = "teams_changed"

// Both the page and the server may find that a game isn't the one that an official opened.
pub fn teams_changed(ids: TeamIds, names: TeamNames) -> CallError {
  warning("This game is now {names.home} against {names.away}")
    .with_code(teams_code)
    .with_value("home_id", ids.home)
    .with_value("away_id", ids.away)
}

// The news is a value, so that braces in a name aren't taken for a placeholder.
fn warning(news: Str) -> CallError {
  calls.invalid(`Nothing was saved. {news}.`).with_value("news", news)
}

// Whether the form's goals were typed for other teams, so that a second press mustn't save them.
pub fn voids_goals(error: CallError) -> Bool { error.code == teams_code }

pub fn revision_in(error: CallError) -> Int? { (try value_in(error, "revision")).to_int() }

pub fn team_ids_in(error: CallError) -> TeamIds? {
  TeamIds { home: try value_in(error, "home_id"), away: try value_in(error, "away_id") }
}

// This page's errors come without their templates, so the values are read from the reply itself.
fn value_in(error: CallError, name: Str) -> Text? {
  body = json.decode<calls.RefusalBody>(try error.reply) catch _ { return none }
  (try body.template).values.first_where(it => it.0 == name)?.1
}

test "a team's name isn't taken for a placeholder" {
  (ids, names) = (TeamIds { home: "1", away: "2" }, TeamNames { home: `{away_id}`, away: "Bats" })
  expect teams_changed(ids, names).message
    == `Nothing was saved. This game is now {away_id} against Bats.`
}

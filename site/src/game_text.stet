// How a game is put into words.
import locale
import ../../share/listed { ListedGame, Slot }
import ../../src/knockout { KnockoutGame }
import ../../src/records { When }
import ../../src/seeding { Berth }

pub fn matchup(game: ListedGame) -> Text { "{game.home.name} against {game.away.name}" }

pub fn result(game: ListedGame) -> Text? {
  game.score.map(score => score.spoken(game.home.name, game.away.name))
}

pub fn round_and_time(slot: Slot) -> Text {
  time = when(slot)
  if time.is_empty() { "Round {slot.round}" } else { "Round {slot.round}, {time}" }
}

// This is empty if neither the day nor the time has been set.
pub fn when(slot: Slot) -> Text { day_and_time(When { day: slot.day, time: slot.time }) }

pub fn day_and_time(set: When) -> Text {
  match (set.day, set.time) {
    (some(day), some(time)) => "{locale.date(day, :long)} at {locale.time(time)}"
    (some(day), none) => locale.date(day, :long)
    (none, some(time)) => locale.time(time)
    (none, none) => ""
  }
}

// Says why each team is in a knockout game.
pub fn pairing(home: Berth, away: Berth) -> Text {
  pause = if home.description.contains(",") { "," } else { "" }
  first: Text = if home.team is none and home.description.strip_prefix("the ") is some(rest) {
    "The {rest}"
  } else {
    home.description
  }

  "{first}{pause} against {away.description}."
}

pub fn knockout_result(game: KnockoutGame) -> Text? {
  "{(try game.score).spoken((try game.home.team).name, (try game.away.team).name)}."
}

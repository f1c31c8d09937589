// How a game is put into words.
import locale
import ../../src/games { ListedGame }
import ../../src/records { Slot }

pub fn matchup(game: ListedGame) -> Text { "{game.home.name} against {game.away.name}" }

pub fn result(game: ListedGame) -> Text? {
  game.score.map(score => score.spoken(game.home.name, game.away.name))
}

pub fn round_and_time(slot: Slot) -> Text {
  time = when(slot)
  if time.is_empty() { "Round {slot.round}" } else { "Round {slot.round}, {time}" }
}

// This is empty if neither the day nor the time has been set.
pub fn when(slot: Slot) -> Text {
  match (slot.day, slot.time) {
    (some(day), some(time)) => "{locale.date(day, :long)} at {locale.time(time)}"
    (some(day), none) => locale.date(day, :long)
    (none, some(time)) => locale.time(time)
    (none, none) => ""
  }
}

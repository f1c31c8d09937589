// How a team's row is put into words.
import ../../share/words
import ../../src/standings { Row }

pub fn place(row: Row) -> Text {
  if row.draws_lots { "joint {words.ordinal(row.place)}" } else { words.ordinal(row.place) }
}

pub fn going_through(row: Row) -> Text? {
  match row.going_through {
    :yes => "in a place to go through"
    :level => "level for a place to go through"
    :no => none
  }
}

// Leaves out what a team has none of, as in "3 wins and 1 loss".
pub fn record(row: Row) -> Text {
  var parts = List<Text>()
  if row.won > 0 { parts.push(row.won.with_noun("win", "wins")) }
  if row.tied > 0 { parts.push(row.tied.with_noun("tie", "ties")) }
  if row.lost > 0 { parts.push(row.lost.with_noun("loss", "losses")) }
  if parts.is_empty() { "no games yet" } else { words.list(parts) }
}

// Compares a row of a trial with the official table, and returns none if its place is the same.
pub fn movement(row: Row, official: [Row]) -> Text? {
  was = try official.first_where(other => other.id == row.id)
  if place(row) == place(was) { return none }
  if row.place < was.place { return "up from {place(was)}" }
  if row.place > was.place { return "down from {place(was)}" }
  "instead of {place(was)}"
}

// How a team's row is put into words.
import ../../share/words
import ../../src/standings { Row }

pub fn place(row: Row) -> Text {
  if row.draws_lots { "joint {words.ordinal(row.place)}" } else { words.ordinal(row.place) }
}

// Leaves out what a team has none of, as in "3 wins and 1 loss".
pub fn record(row: Row) -> Text {
  var parts = List<Text>()
  if row.won > 0 { parts.push(row.won.with_noun("win", "wins")) }
  if row.tied > 0 { parts.push(row.tied.with_noun("tie", "ties")) }
  if row.lost > 0 { parts.push(row.lost.with_noun("loss", "losses")) }
  if parts.is_empty() { "no games yet" } else { words.list(parts) }
}

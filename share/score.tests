// A name is any text, then a last character that's heard, and perhaps something that isn't.
table Last           | text: Str  | is_digit: Bool {
  zero               | "0"        | true
  nine               | "9"        | true
  wide_two           | "\u{ff12}" | true
  arabic_three       | "\u{663}"  | true
  letter             | "s"        | false
  roman_two          | " II"      | false
  word               | " One"     | false
  letter_after_digit | " 1B"      | false
}

table Unheard    | text: Str {
  nothing        | ""
  invisible_mark | "\u{200b}"
  space_and_mark | " \u{200e}"
}

data Name { start: Text, last: Last, unheard: Unheard }

fn Name.text(self) -> Text { "{@start}{@last.text}{@unheard.text}" }

fn goals_heard(count: Goals) -> Text {
  if count == 1 { "1 goal" } else { "{count} goals" }
}

test "goals are set apart from both names just when either ends in a digit" (
  home: Name,
  away: Name,
  score: Score,
) {
  expect score.spoken(home.text(), away.text())
    == if home.last.is_digit or away.last.is_digit {
      "{home.text()} with {goals_heard(score.home)}, {away.text()} with {goals_heard(score.away)}"
    } else {
      "{home.text()} {score.home}, {away.text()} {score.away}"
    }
}

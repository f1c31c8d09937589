// Figures and lists, written so that a person or a screen reader says them the right way.

// A screen reader may skip a sign, so it's spelled out.
pub fn signed(number: Int) -> Text {
  if number > 0 { "plus {number}" } else if number < 0 { "minus {number.abs()}" } else { "zero" }
}

pub fn ordinal(number: Int) -> Text {
  suffix = match number % 10 {
    _ if 11 <= number % 100 <= 13 => "th"
    1 => "st"
    2 => "nd"
    3 => "rd"
    else => "th"
  }

  "{number}{suffix}"
}

pub fn points(number: Int) -> Text { number.with_noun("point", "points") }

// Ends a phrase with its pool, as in "2nd place in Pool B", unless there's only one.
pub fn in_pool(name: Text?) -> Text {
  if name is some(pool) { " in {pool}" } else { "" }
}

pub const teams_unknown = "A game can't take a score until both its teams are known."

pub fn list(items: [Text]) -> Text {
  last = items.last() else return ""
  if items.size == 1 { last } else { "{items[..items.size - 1].join(", ")} and {last}" }
}

expect [3, 0, -2].map(signed) == ["plus 3", "zero", "minus 2"]

expect [1, 2, 3, 4, 11, 12, 13, 21, 22].map(ordinal).join(" ")
  == "1st 2nd 3rd 4th 11th 12th 13th 21st 22nd"

expect list([]) == "" and list(["a"]) == "a" and list(["a", "b", "c"]) == "a, b and c"

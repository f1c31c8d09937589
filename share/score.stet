// A game's score, whether it's official or a coach's trial.
import unicode

pub type Goals = Int where 0 <= it <= 99, "Enter a whole number of goals, from 0 to 99."

pub data Score { home: Goals, away: Goals }

// This is how a score is read out, as in "Owls 5, Bats 3".
pub fn Score.spoken(self, home_name: Str, away_name: Str) -> Text {
  if ends_in_digit(home_name) or ends_in_digit(away_name) {
    "{with_goals(home_name, @home)}, {with_goals(away_name, @away)}"
  } else {
    "{home_name} {@home}, {away_name} {@away}"
  }
}

pub type Side = home | away

// The goals include overtime. If they're level, `extra_throws` says who won.
pub data KnockoutScore { goals: Score, extra_throws: Side? = none }
  where (goals.home == goals.away) == (extra_throws is not none)

pub fn KnockoutScore.winner(self) -> Side {
  @extra_throws else (if @goals.home > @goals.away { :home } else { :away })
}

// As in "Owls 4, Moles 4. Moles won on extra throws".
pub fn KnockoutScore.spoken(self, home_name: Str, away_name: Str) -> Text {
  goals = @goals.spoken(home_name, away_name)
  side = @extra_throws else return goals
  "{goals}. {if side is :home { home_name } else { away_name }} won on extra throws"
}

// In "USA 1 5", a listener can't tell where the name stops.
fn with_goals(name: Str, goals: Goals) -> Text { "{name} with {goals.with_noun("goal", "goals")}" }

// A name that was pasted may have an invisible mark at its end, which nobody hears.
fn ends_in_digit(name: Str) -> Bool {
  heard = unicode.trim_where(name, it => it.is_space() or unicode.is_default_ignorable(it))
  (_, digits) = unicode.split_suffix_where(heard, unicode.is_digit)
  not digits.is_empty()
}

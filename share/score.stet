// A game's score, whether it's official or a coach's trial.

pub type Goals = Int where 0 <= it <= 99, "Enter a whole number of goals, from 0 to 99."

pub data Score { home: Goals, away: Goals }

// This is how a score is read out, as in "Owls 5, Bats 3".
pub fn Score.spoken(self, home_name: Str, away_name: Str) -> Text {
  "{home_name} {@home}, {away_name} {@away}"
}

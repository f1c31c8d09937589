// The tests that separate teams that are level on points.

pub type Tiebreak = goal_difference | goals_scored | head_to_head

// A director chooses the order, but can't leave a tiebreak out.
pub type TiebreakOrder = List<Tiebreak>
  where it.size == 3
      and it.has(:goal_difference)
      and it.has(:goals_scored)
      and it.has(:head_to_head), "List each tiebreak once."

pub const usual_order: TiebreakOrder = [:goal_difference, :goals_scored, :head_to_head]

pub table Tiebreak.title(self) -> Str {
  :goal_difference => "Goal difference"
  :goals_scored    => "Goals scored"
  :head_to_head    => "Results among the tied teams"
}

pub table Tiebreak.meaning(self) -> Str {
  :goal_difference => "Goals scored less goals against, in all of a team's games."
  :goals_scored    => "Goals in all of a team's games."
  :head_to_head    => "Points from the games between just the teams that are still level."
}

// The games of a knockout, and where each gets its teams.

// A game's saved rows go by its `number`, so that can't change.
pub table Stage  | number: Int | title: Str          | phrase: Str {
  quarterfinal_1 | 1           | "Quarterfinal 1"    | "quarterfinal 1"
  quarterfinal_2 | 2           | "Quarterfinal 2"    | "quarterfinal 2"
  quarterfinal_3 | 3           | "Quarterfinal 3"    | "quarterfinal 3"
  quarterfinal_4 | 4           | "Quarterfinal 4"    | "quarterfinal 4"
  semifinal_1    | 5           | "Semifinal 1"       | "semifinal 1"
  semifinal_2    | 6           | "Semifinal 2"       | "semifinal 2"
  bronze         | 7           | "Bronze medal game" | "the bronze medal game"
  final          | 8           | "Final"             | "the final"
}

// Seeds count from 1.
pub type Source = seed(Int) | winner(Stage) | loser(Stage)

// This is none if a knockout of `size` teams has no such game.
pub table Stage.sources(self, size: Int) -> (Source, Source)? {
  :quarterfinal_1 | 8      => (:seed(1), :seed(8))
  :quarterfinal_2 | 8      => (:seed(4), :seed(5))
  :quarterfinal_3 | 8      => (:seed(2), :seed(7))
  :quarterfinal_4 | 8      => (:seed(3), :seed(6))
  :semifinal_1    | 8      => (:winner(:quarterfinal_1), :winner(:quarterfinal_2))
  :semifinal_2    | 8      => (:winner(:quarterfinal_3), :winner(:quarterfinal_4))
  :semifinal_1    | 4      => (:seed(1), :seed(4))
  :semifinal_2    | 4      => (:seed(2), :seed(3))
  :bronze         | 4 or 8 => (:loser(:semifinal_1), :loser(:semifinal_2))
  :final          | 4 or 8 => (:winner(:semifinal_1), :winner(:semifinal_2))
  :final          | 2      => (:seed(1), :seed(2))
  _               | _      => none
}

// Whether this game's winner or loser plays in `later`.
pub fn Stage.feeds(self, later: Stage, size: Int) -> Bool {
  (home, away) = later.sources(size) else return false
  home.game() == self or away.game() == self
}

table Source.game(self) -> Stage? {
  :seed(_)                        => none
  :winner(stage) or :loser(stage) => stage
}

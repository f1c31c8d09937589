// The rows that the server saves. A form shows the message that follows each `where`.
import time
import server/store
import ../share/format { Format, Pool }
import ../share/listed { Slot, TeamName }
import ../share/pairs { TeamIds, TeamNames }
import ../share/score { KnockoutScore, Score }
import ../share/tiebreak { TiebreakOrder, usual_order }

pub type UserName = Text
  where not it.is_blank() and it.char_count() <= 100, "Enter a name of up to 100 characters."

pub type Title = Text
  where not it.is_blank() and it.char_count() <= 80, "Enter a name of up to 80 characters."

// The ids of teams that have drawn lots, with the winner first.
pub data Draw { order: List<Text> }

// Draws belong to the end of play, so there's nowhere to keep one once it's reopened.
pub type Play = open | ended(draws: List<Draw>)

pub fn Play.draws(self) -> [Draw] {
  claim if self is :open { result.is_empty() }

  if self is :ended(draws) { draws } else { [] }
}

pub data Tournament {
  title: Title,
  tiebreaks: TiebreakOrder = usual_order,
  play: Play = :open,
  earlier_draws: List<Draw> = [],  // earlier_draws.stet empties this as the server starts.
  format: Format = Format {},
  seeds: List<Text> = [],  // The ids of the knockout's teams, best first, once it has started.
}

pub Tournament is store.Row { earlier_draws as "draws" }

pub data Team { name: TeamName, pool: Pool = :a }

// The standings are worked out afresh for each reader, so a table can't be of any size.
pub const max_teams = 24
pub const max_games = 600  // That's enough for the most teams to play each other twice.

// `home` and `away` are teams' ids. They only say which team is named first.
pub data Game { home: Text, away: Text, slot: Slot, earlier: List<EarlierTeams> = [] }
  where home != away

// The teams that a game had up to a revision, after which a director changed them. Their names are
// kept too, since a team can be removed once it's out of the game.
pub data EarlierTeams { teams: TeamIds, names: TeamNames, revision: Int }

pub fn Game.teams(self) -> TeamIds { TeamIds { home: @home, away: @away } }

pub fn Game.earlier_at(self, revision: Int) -> read EarlierTeams? {
  @earlier.first_where(it => revision <= it.revision)
}

// The teams that a line of its history was entered for. Revision 0 gives those that it began with.
pub fn Game.teams_at(self, revision: Int) -> TeamIds { @earlier_at(revision)?.teams else @teams() }

pub fn Game.involves(self, team_id: Str) -> Bool { @home == team_id or @away == team_id }

// One line of a game's history. It has no score if the official cleared the one before.
pub data ScoreEntry { score: Score?, official_id: Text, at: Moment }

// When a knockout game is played.
pub data When { day: time.Date? = none, time: time.TimeOfDay? = none }

pub data KnockoutSlot { when: When }

// One line of a knockout game's history, with the teams that it was entered for. Their names are
// kept too, since a team can be removed after the knockout is canceled.
pub data KnockoutEntry {
  teams: TeamIds,
  names: TeamNames,
  score: KnockoutScore?,
  official_id: Text,
  at: Moment,
}

// One that has no teams was saved before those could change, so it's for the game's first two.
pub data TrialScore { score: Score, teams: TeamIds? = none }

// Each team keeps the goals that were tried for it, and no other team gets them.
pub fn TrialScore.score_in(self, game: Game) -> Score? {
  spec pair = @teams else game.teams_at(0)
  claim (result is not none)
    == (pair.home != pair.away and game.involves(pair.home) and game.involves(pair.away))
  claim if result is some(score) {
    every id: Text {
      goals_for(id, game.teams(), score) == goals_for(id, pair, @score)
    }
  }

  tried = @teams else game.teams_at(0)
  if tried == game.teams() { return @score }
  if tried.home != game.away or tried.away != game.home { return none }
  Score { home: @score.away, away: @score.home }
}

spec fn goals_for(id: Str, teams: TeamIds, score: Score) -> Int? {
  if id == teams.home { score.home } else if id == teams.away { score.away } else { none }
}

test "a trial score stays with its own teams" {
  trial = TrialScore { score: Score { home: 5, away: 3 }, teams: TeamIds { home: "a", away: "b" } }

  (home, away, expected) = each(
    ("a", "b", some(trial.score)),
    ("b", "a", some(Score { home: 3, away: 5 })),
    ("a", "c", none),
    ("c", "a", none),
    ("b", "c", none),
    ("c", "b", none),
  )

  expect trial.score_in(Game { home, away, slot: Slot { round: 1 } }) == expected
}

// Teams and pool games as the server lists them. They're here so that the page has their methods.
import time
import ./format { Pool }
import ./pairs { TeamIds, TeamNames }
import ./score { Score }

pub type TeamName = Text
  where not it.is_blank() and it.char_count() <= 40, "Enter a name of up to 40 characters."

pub data ListedTeam { key id: Text, name: TeamName, pool: Pool }

// The two teams in a pool game or a knockout game.
pub data Opponents { home: ListedTeam, away: ListedTeam }

pub fn Opponents.ids(self) -> TeamIds { TeamIds { home: @home.id, away: @away.id } }
pub fn Opponents.names(self) -> TeamNames { TeamNames { home: @home.name, away: @away.name } }

pub type Round = Int where 1 <= it <= 999, "Enter a round from 1 to 999."

// When a game is played. The day and the time are those at the venue.
pub data Slot { round: Round, day: time.Date? = none, time: time.TimeOfDay? = none }

pub data ListedGame {
  key id: Text,
  home: ListedTeam,
  away: ListedTeam,
  slot: Slot,
  score: Score?,
  revision: Int,
}

pub fn ListedGame.opponents(self) -> Opponents { Opponents { home: @home, away: @away } }

pub fn ListedGame.team_ids(self) -> TeamIds { @opponents().ids() }

pub fn ListedGame.involves(self, team_id: Str) -> Bool {
  @home.id == team_id or @away.id == team_id
}

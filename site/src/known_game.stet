// What an official is taken to know of the game whose score form they have open. The page follows
// other people's changes, but can't tell whether they've noticed one. So they only know what they
// opened, what they've done themselves, and what they've been warned of.
import ../../share/pairs { TeamIds }
import ./scored_game { ScoredGame }

// A knockout game may be opened before it has teams. The teams that they know of are `outdated`
// once the screen has had others, even if it then gets them back, since goals may have been typed
// between.
type KnownTeams = not_yet | these(TeamIds) | outdated

pub type KnownGame { pub readonly revision: Int, teams: KnownTeams }

pub fn KnownGame.as_opened(game: ScoredGame) -> KnownGame {
  teams: KnownTeams = if game.team_ids() is some(ids) { :these(ids) } else { :not_yet }
  KnownGame { revision: game.revision(), teams }
}

pub fn KnownGame.has_teams(self, ids: TeamIds) -> Bool { @teams == :these(ids) }

// The screen now has this game. That tells them nothing, unless these are its first teams.
pub fn KnownGame.compare_with(edit self, shown: ScoredGame) {
  ids = shown.team_ids() else return
  if @teams is :not_yet { @teams = :these(ids) }
  if not @has_teams(ids) { @teams = :outdated }
}

// They've chosen these teams, or been warned of them. The screen may have others by now.
pub fn KnownGame.learn_teams(edit self, ids: TeamIds, shown: ScoredGame) {
  @teams = :these(ids)
  @compare_with(shown)
}

// They've saved this revision, or been warned of it.
pub fn KnownGame.learn_revision(edit self, revision: Int) { @revision = revision }

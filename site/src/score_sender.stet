// Sends an official's presses along with what they know of the game, so that each is refused once
// if there's a change that they don't know of. `calls.deciding_on` won't do here, since it takes
// whatever arrives during a save for the official's own change.
import calls { Seen }
import router
import ../../share/pairs { TeamIds }
import ../../share/warnings
import ../../share/words
import ../../src/scores { Sight }
import ./known_game { KnownGame }
import ./scored_game { Entry, ScoredGame }

// The changes of teams that a director has made on this screen. The count tells a new one from the
// last, which may have been to the same teams.
pub data OwnChanges { count: Int = 0, last_teams: TeamIds? = none }

pub fn OwnChanges.add(edit self, teams: TeamIds) {
  @count += 1
  @last_teams = teams
}

pub helper score_sender(tournament_id: Text, game: ScoredGame, own_changes: OwnChanges) {
  var known = KnownGame.as_opened(game)

  // A handler keeps the `game` that it began with, so whatever follows a wait reads this.
  var latest = game

  task follow_game {
    restart on game

    @latest = game
    @known.compare_with(game)
  }

  task follow_own_changes {
    restart on own_changes

    if own_changes.last_teams is some(chosen) { @known.learn_teams(chosen, @latest) }
  }

  // Back shows the game as it was left, and then catches up. That's still part of opening it,
  // unless the official has begun to use the form.
  var has_begun = false

  pub fn begin() { @has_begun = true }

  task finish_opening {
    run while not @has_begun

    if router.arrival is not :back_forward { return }
    opened = await scored_game.fetch(tournament_id, game) catch _ { return }
    await until @latest == opened
    @known = KnownGame.as_opened(opened)
  }

  // None clears the score.
  pub fn send(entry: Entry?) {
    opponents = @latest.opponents() else fail calls.invalid(words.teams_unknown)
    teams = opponents.ids()

    // The server can't tell that teams have changed and changed back, so the page warns of these.
    if not @known.has_teams(teams) {
      @known.learn_teams(teams, @latest)
      fail warnings.teams_changed(teams, opponents.names())
    }

    revision = @known.revision
    adds_revision = @latest.revision() == revision and entry != @latest.entry()

    // allow(unchecked-edit): A refresh never changes the known revision.
    seen = Seen.of(Sight { teams, revision })
    await scored_game.record(tournament_id, game, seen, entry) catch error {
      await learn_from(error)
      fail error
    }

    if adds_revision { @known.learn_revision(revision + 1) }
  }

  fn learn_from(refusal: calls.CallError) {
    if warnings.revision_in(refusal) is some(revision) { @known.learn_revision(revision) }
    if warnings.team_ids_in(refusal) is some(teams) {
      await next_draw()  // The reply has brought the game as it is now.
      @known.learn_teams(teams, @latest)
    }
  }
}

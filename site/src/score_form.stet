// An official's form for the score of a pool game or a knockout game.
import calls { Seen }
import page
import router
import widgets/dialog
import widgets/toasts
import ../../share/pairs { TeamIds }
import ../../share/score { Goals, Score, Side }
import ../../share/warnings
import ../../share/words
import ../../src/scores { Sight }
import ./layout { Field }
import ./scored_game { Entry, ScoredGame }

// The teams that an official first saw, chose or was last warned of. They're `outdated` once the
// screen has had others, even if it then gets them back, since goals may have been typed between.
type KnownTeams = not_yet | these(TeamIds) | outdated

// The page follows other people's changes, but can't tell whether the official has noticed one. So
// the form sends the last revision that they've opened, saved or been warned of, and the server's
// refusal reads out any newer score. `calls.deciding_on` won't do here, since it takes whatever
// arrives during a save for the official's own change.
//
// In the same way, a press is stopped once if the game doesn't have the teams that they know of. A
// director isn't stopped by `own_choices`, the teams that they've given it, which only empty the
// goals.
pub view ScoreForm(tournament_id: Text, game: ScoredGame, own_choices: List<TeamIds> = []) {
  var known_revision = game.revision()
  var known_teams = KnownTeams.not_yet
  var visit = page.uuid()
  var has_begun = false

  // A handler keeps the `game` that it began with, so whatever follows a wait reads this.
  var latest = game

  fn compare_teams() {
    shown = @latest.opponents()?.ids() else return
    if @known_teams is :not_yet { @known_teams = :these(shown) }
    if @known_teams != :these(shown) { @known_teams = :outdated }
  }

  fn learn_teams(known: KnownTeams) {
    @known_teams = known
    compare_teams()
  }

  task follow_game {
    restart on game

    @latest = game
    compare_teams()
  }

  task follow_own_choices {
    restart on own_choices

    if own_choices.last() is some(chosen) { learn_teams(:these(chosen)) }
  }

  // Back shows the game as it was left, and then catches up. That's still part of opening it.
  task finish_opening {
    run while not @has_begun

    if router.arrival is not :back_forward { return }
    opened = await scored_game.fetch(tournament_id, game) catch _ { return }
    await until @latest == opened
    @known_revision = opened.revision()
    learn_teams(:not_yet)
  }

  // None clears the score.
  fn send(entry: Entry?) {
    opponents = @latest.opponents() else fail calls.invalid(words.teams_unknown)
    teams = opponents.ids()
    if @known_teams != :these(teams) {
      learn_teams(:these(teams))
      fail warnings.teams_changed(teams, opponents.names())
    }

    known = @known_revision
    adds_revision = @latest.revision() == known and entry != @latest.entry()

    // allow(unchecked-edit): A refresh never changes the known revision.
    seen = Seen.of(Sight { teams, revision: known })
    await scored_game.record(tournament_id, game, seen, entry) catch error {
      if warnings.revision_in(error) is some(revision) { @known_revision = revision }
      if warnings.team_ids_in(error) is some(told) {
        await next_draw()  // The reply has brought the game as it is now.
        learn_teams(:these(told))
      }

      fail error
    }

    if adds_revision { @known_revision = known + 1 }
  }

  fn save(home: Goals, away: Goals, extra_throws: Side?) {
    typed_for = game.opponents()?.names() else fail calls.invalid(words.teams_unknown)
    entry = Entry { goals: Score { home, away }, extra_throws }
    await send(entry)
    toasts.show("Saved: {entry.spoken(typed_for.home, typed_for.away)}.", kind: :success)
  }

  fn clear() {
    @has_begun = true
    detail = "The game will count as unplayed. Its history is kept."
    if await dialog.confirm(
      "Clear this score?",
      detail: detail,
      accept: "Clear",
      is_destructive: true,
    ) {
      await send(none)
    }
  }

  if game.opponents() is none {
    <p class="card">"This game can take a score once both its teams are known."</p>
  }

  names = game.opponents()?.names() else return

  // Typing that came back could be older than the score. So none is stored for a reload, and the
  // key keeps it from being put back after a link.
  <form
    class="card"
    key={@visit}
    data-never-store=""
    on.input={@has_begun = true}
    on.submit={
      await save(form) catch error {
        // These goals were typed for other teams, so a second press mustn't save them.
        if error.code == "teams_changed" { form.reset() }
        fail error
      }

      form.reset()
    }
  >
    <h3>
      if game.entry() is none { "Enter the score" } else { "Correct the score" }
    </h3>
    if game is :knockout(_) { <p>"Include any goals in overtime."</p> }
    <div class="fields goals" key={own_choices.size}>
      <Field
        label="Goals for {names.home}"
        name="home"
        inputmode="numeric"
        autocomplete="off"
        required
      />
      <Field
        label="Goals for {names.away}"
        name="away"
        inputmode="numeric"
        autocomplete="off"
        required
      />
    </div>
    if game is :knockout(_) {
      <div>
        <label>
          "Winner on extra throws"
          <select name="extra_throws" autocomplete="off">
            <option value="">"None, since the score isn't level"</option>
            <option value="home">{names.home}</option>
            <option value="away">{names.away}</option>
          </select>
        </label>
      </div>
    }
    <footer>
      <button class="primary">"Save score"</button>
      if game.entry() is not none {
        <button
          type="button"
          class="ghost"
          on.click={await clear() catch error {
            if error.code == "teams_changed" { form.reset() }
            fail error
          }}
        >
          "Clear score"
        </button>
      }
    </footer>
  </form>
}

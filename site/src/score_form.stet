// An official's form for a game's score.
import calls { Seen }
import page
import router
import widgets/dialog
import widgets/toasts
import ../../share/score { Goals, Score }
import ../../share/words
import ../../src/games { ListedGame }
import ../../src/records { Pair }
import ../../src/scores { Sight }
import ./game_teams { teams_of }
import ./layout { Field }

// The page follows other people's changes, but can't tell whether the official has noticed one. So
// the form sends the last revision that they've opened, saved or been warned of, and the server's
// refusal reads out any newer score. `calls.deciding_on` won't do here, since it takes whatever
// arrives during a save for the official's own change.
//
// In the same way, a press is stopped once if the game no longer has `known_teams`. A director
// isn't stopped by their own change, which only empties the goals.
pub view ScoreForm(
  tournament_id: Text,
  game: ListedGame,
  edit known_teams: Pair,
  own_changes: Int,
) {
  var known_revision = game.revision
  var visit = page.uuid()

  // The server can name the new teams before the page has them, and one warning is enough.
  var servers_warning: Text? = none
  var has_begun = false

  // Back shows the game as it was left, and then catches up. That's still part of opening it.
  task finish_opening {
    run while not @has_begun

    if router.arrival is not :back_forward { return }
    opened = await Server.games.one(tournament_id, game.id) catch _ { return }
    await until game == opened
    @known_revision = game.revision
    @known_teams = teams_of(game)
  }

  fn check_teams() {
    if teams_of(game) == @known_teams { return }
    @known_teams = teams_of(game)
    warning = words.teams_changed(game.home.name, game.away.name)
    if @servers_warning.take() != warning { fail calls.invalid(warning).with_code("teams_changed") }
  }

  // None clears the score.
  fn send(score: Score?) {
    check_teams()
    (known, shown) = (@known_revision, game.revision)
    adds_revision = shown == known and score != game.score

    // allow(unchecked-edit): A refresh never changes the known revision.
    seen = Seen.of(Sight { teams: teams_of(game), revision: known })
    match score {
      some(goals) => await Server.scores.enter(tournament_id, game.id, seen, goals)
      none => await Server.scores.clear(tournament_id, game.id, seen)
    } catch error {
      // The refusal tells them of the latest revision, which is at least this one.
      if error.code == "changed_elsewhere" { @known_revision = max(known + 1, shown) }
      if error.code == "teams_changed" { @servers_warning = error.message }
      fail error
    }

    if adds_revision { @known_revision = known + 1 }
  }

  fn save(home: Goals, away: Goals) {
    score = Score { home, away }
    spoken = score.spoken(game.home.name, game.away.name)
    await send(score)
    toasts.show("Saved: {spoken}.", kind: :success)
  }

  fn clear() {
    if await confirm_clearing() { await send(none) }
  }

  // Typing that came back could be older than the score. So none is stored for a reload, and the
  // key keeps it from being put back after a link.
  <form
    class="card"
    key={@visit}
    data-never-store=""
    on.input={@has_begun = true}
    on.click={@has_begun = true}
    on.submit={
      await save(form) catch error {
        // These goals were typed for other teams, so a second press mustn't save them.
        if error.code == "teams_changed" { form.reset() }
        fail error
      }

      form.reset()
    }
  >
    <h3>
      if game.score is none { "Enter the score" } else { "Correct the score" }
    </h3>
    <div class="fields goals" key={own_changes}>
      <Field
        label="Goals for {game.home.name}"
        name="home"
        inputmode="numeric"
        autocomplete="off"
        required
      />
      <Field
        label="Goals for {game.away.name}"
        name="away"
        inputmode="numeric"
        autocomplete="off"
        required
      />
    </div>
    <footer>
      <button class="primary">"Save score"</button>
      if game.score is not none {
        <button
          type="button"
          class="ghost"
          on.click={await clear() catch error {
            if error.code == "teams_changed" { form.reset() }
            fail error
          }}
        >
          "Clear score"
        </button>
      }
    </footer>
  </form>
}

pub fn confirm_clearing() -> Bool {
  detail = "The game will count as unplayed. Its history is kept."
  await dialog.confirm("Clear this score?", detail: detail, accept: "Clear", is_destructive: true)
}

// An official's form for a game's score.
import calls { Seen }
import widgets/dialog
import widgets/toasts
import ../../share/score { Goals, Score }
import ../../src/games { ListedGame }
import ../../src/scores { Sight }
import ./game_teams { teams_of }
import ./layout { Field }

// The page follows other people's changes, but can't tell whether the official has noticed one. So
// the form sends the last revision that they've opened, saved or been warned of, and the server's
// refusal reads out any newer score. `calls.deciding_on` won't do here, since it takes whatever
// arrives during a save for the official's own change.
pub view ScoreForm(tournament_id: Text, game: ListedGame) {
  var known_revision = game.revision

  // None clears the score.
  fn send(score: Score?) {
    (known, shown) = (@known_revision, game.revision)
    adds_revision = shown == known and score != game.score

    // allow(unchecked-edit): A refresh never changes the known revision.
    seen = Seen.of(Sight { teams: teams_of(game), revision: known })
    match score {
      some(goals) => await Server.scores.enter(tournament_id, game.id, seen, goals)
      none => await Server.scores.clear(tournament_id, game.id, seen)
    } catch error {
      // The refusal tells them of the latest revision, which is at least this one.
      if error.code == "changed_elsewhere" { @known_revision = max(known + 1, shown) }
      fail error
    }

    if adds_revision { @known_revision = known + 1 }
  }

  fn save(home: Goals, away: Goals) {
    score = Score { home, away }
    spoken = score.spoken(game.home.name, game.away.name)
    await send(score)
    toasts.show("Saved: {spoken}.", kind: :success)
  }

  fn clear() {
    if await confirm_clearing() { await send(none) }
  }

  // Typing that came back after a reload could be older than the score, so none is stored.
  <form
    class="card"
    data-never-store=""
    on.submit={
      await save(form)
      form.reset()
    }
  >
    <h3>
      if game.score is none { "Enter the score" } else { "Correct the score" }
    </h3>
    <div class="fields goals">
      <Field
        label="Goals for {game.home.name}"
        name="home"
        inputmode="numeric"
        autocomplete="off"
        required
      />
      <Field
        label="Goals for {game.away.name}"
        name="away"
        inputmode="numeric"
        autocomplete="off"
        required
      />
    </div>
    <footer>
      <button class="primary">"Save score"</button>
      if game.score is not none {
        <button type="button" class="ghost" on.click={await clear()}>"Clear score"</button>
      }
    </footer>
  </form>
}

pub fn confirm_clearing() -> Bool {
  detail = "The game will count as unplayed. Its history is kept."
  await dialog.confirm("Clear this score?", detail: detail, accept: "Clear", is_destructive: true)
}

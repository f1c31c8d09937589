// An official's form for a game's score.
import calls
import widgets/dialog
import widgets/toasts
import ../../share/score { Goals, Score }
import ../../src/games { ListedGame }
import ../../src/scores
import ./layout { Field }

// The page follows other people's changes, but can't tell whether the official has noticed one. So
// `deciding_on` stops their next press after a change, as the server would if it hadn't arrived.
pub view ScoreForm(tournament_id: Text, game: ListedGame) {
  live decision = calls.deciding_on(game.revision)

  fn save(home: Goals, away: Goals) {
    score = Score { home, away }
    spoken = score.spoken(game.home.name, game.away.name)
    await Server.scores.enter(tournament_id, game.id, @decision.seen, score)
    toasts.show("Saved: {spoken}.", kind: :success)
  }

  fn clear() {
    detail = "The game will count as unplayed. Its history is kept."
    if await dialog.confirm(
      "Clear this score?",
      detail: detail,
      accept: "Clear",
      is_destructive: true,
    ) {
      await Server.scores.clear(tournament_id, game.id, @decision.seen)
    }
  }

  // Typing that came back after a reload could be older than the score, so none is stored.
  <form
    class="card"
    data-never-store=""
    on.submit={
      await save(form)
      form.reset()
    }
  >
    <h3>
      if game.score is none { "Enter the score" } else { "Correct the score" }
    </h3>
    <div class="fields goals">
      <Field
        label="Goals for {game.home.name}"
        name="home"
        inputmode="numeric"
        autocomplete="off"
        required
      />
      <Field
        label="Goals for {game.away.name}"
        name="away"
        inputmode="numeric"
        autocomplete="off"
        required
      />
    </div>
    <footer>
      <button class="primary">"Save score"</button>
      if game.score is not none {
        <button type="button" class="ghost" on.click={await clear()}>"Clear score"</button>
      }
    </footer>
  </form>
}

// An official's form for the score of a pool game or a knockout game.
import calls
import page
import widgets/dialog
import widgets/toasts
import ../../share/score { Goals, Score, Side }
import ../../share/warnings
import ../../share/words
import ./layout { Field }
import ./score_sender { OwnChanges, score_sender }
import ./scored_game { Entry, ScoredGame }

pub view ScoreForm(tournament_id: Text, game: ScoredGame, own_changes: OwnChanges = OwnChanges {}) {
  live sender = score_sender(tournament_id, game, own_changes)

  // Typing that came back could be older than the score. So none is stored for a reload, and the
  // form's key is new on each visit, which keeps any from being put back after a link.
  var visit = page.uuid()

  fn save(home: Goals, away: Goals, extra_throws: Side?) {
    shown = game.opponents() else fail calls.invalid(words.teams_unknown)
    entry = Entry { goals: Score { home, away }, extra_throws }
    await @sender.send(entry)
    toasts.show("Saved: {entry.spoken(shown.home.name, shown.away.name)}.", kind: :success)
  }

  fn clear() {
    @sender.begin()
    detail = "The game will count as unplayed. Its history is kept."
    if await dialog.confirm(
      "Clear this score?",
      detail: detail,
      accept: "Clear",
      is_destructive: true,
    ) {
      await @sender.send(none)
    }
  }

  if game.opponents() is none {
    <p class="card">"This game can take a score once both its teams are known."</p>
  }

  names = game.opponents()?.names() else return

  // Only an element's own handler can reach `form`, so each of the two has to do its own resetting.
  <form
    class="card"
    key={@visit}
    data-never-store=""
    on.input={@sender.begin()}
    on.submit={
      await save(form) catch error {
        if warnings.voids_goals(error) { form.reset() }
        fail error
      }

      form.reset()
    }
  >
    <h3>
      if game.entry() is none { "Enter the score" } else { "Correct the score" }
    </h3>
    if game is :knockout(_) { <p>"Include any goals in overtime."</p> }

    // The key empties the goals when a director changes the teams.
    <div class="fields goals" key={own_changes.count}>
      <Field
        label="Goals for {names.home}"
        name="home"
        inputmode="numeric"
        autocomplete="off"
        required
      />
      <Field
        label="Goals for {names.away}"
        name="away"
        inputmode="numeric"
        autocomplete="off"
        required
      />
    </div>
    if game is :knockout(_) {
      <div>
        <label>
          "Winner on extra throws"
          <select name="extra_throws" autocomplete="off">
            <option value="">"None, since the score isn't level"</option>
            <option value="home">{names.home}</option>
            <option value="away">{names.away}</option>
          </select>
        </label>
      </div>
    }
    <footer>
      <button class="primary">"Save score"</button>
      if game.entry() is not none {
        <button
          type="button"
          class="ghost"
          on.click={await clear() catch error {
            if warnings.voids_goals(error) { form.reset() }
            fail error
          }}
        >
          "Clear score"
        </button>
      }
    </footer>
  </form>
}

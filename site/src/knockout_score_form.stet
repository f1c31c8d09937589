// An official's form for a knockout game's score.
import calls { Seen }
import page
import router
import widgets/toasts
import ../../share/score { Goals, KnockoutScore, Score, Side }
import ../../share/words
import ../../src/knockout { KnockoutGame }
import ../../src/knockout_scores
import ../../src/records { Pair }
import ../../src/scores { Sight }
import ../../src/teams { ListedTeam }
import ./layout { Field }
import ./score_form { confirm_clearing }

// This follows revisions as score_form.stet does. It only sends the teams that it shows, and if
// those have changed since the official opened it, their next press is stopped.
pub view KnockoutScoreForm(
  tournament_id: Text,
  game: KnockoutGame,
  first: ListedTeam,
  second: ListedTeam,
) {
  var known_revision = game.revision
  var known_teams = Pair { home: first.id, away: second.id }
  var visit = page.uuid()
  var has_begun = false

  task finish_opening {
    run while not @has_begun

    if router.arrival is not :back_forward { return }
    opened = await Server.knockout.game(tournament_id, game.stage) catch _ { return }
    await until game == opened
    @known_revision = game.revision
    @known_teams = Pair { home: first.id, away: second.id }
  }

  // No goals clears the score.
  fn send(goals: Score?, extra_throws: Side?) {
    shown_teams = Pair { home: first.id, away: second.id }
    if shown_teams != @known_teams {
      @known_teams = shown_teams
      fail calls.invalid(words.teams_changed(first.name, second.name)).with_code("teams_changed")
    }

    (known, shown) = (@known_revision, game.revision)
    is_change = goals != game.score?.goals or extra_throws != game.score?.extra_throws

    // allow(unchecked-edit): A refresh never changes the known teams or revision.
    seen = Seen.of(Sight { teams: shown_teams, revision: known })
    match goals {
      some(score) =>
        await Server.knockout_scores.enter(tournament_id, game.stage, seen, score, extra_throws)
      none => await Server.knockout_scores.clear(tournament_id, game.stage, seen)
    } catch error {
      if error.code == "changed_elsewhere" { @known_revision = max(known + 1, shown) }
      fail error
    }

    if shown == known and is_change { @known_revision = known + 1 }
  }

  fn save(home: Goals, away: Goals, extra_throws: Side?) {
    (goals, home_name, away_name) = (Score { home, away }, copy first.name, copy second.name)
    await send(goals, extra_throws)
    spoken = KnockoutScore { goals, extra_throws }.spoken(home_name, away_name)
    toasts.show("Saved: {spoken}.", kind: :success)
  }

  <form
    class="card"
    key={@visit}
    data-never-store=""
    on.input={@has_begun = true}
    on.click={@has_begun = true}
    on.submit={
      await save(form) catch error {
        // These goals were typed for other teams, so a second press mustn't save them.
        if error.code == "teams_changed" { form.reset() }
        fail error
      }

      form.reset()
    }
  >
    <h3>
      if game.score is none { "Enter the score" } else { "Correct the score" }
    </h3>
    <p>"Include any goals in overtime."</p>
    <div class="fields goals">
      <Field
        label="Goals for {first.name}"
        name="home"
        inputmode="numeric"
        autocomplete="off"
        required
      />
      <Field
        label="Goals for {second.name}"
        name="away"
        inputmode="numeric"
        autocomplete="off"
        required
      />
    </div>
    <div>
      <label>
        "Winner on extra throws"
        <select name="extra_throws">
          <option value="">"None, since the score isn't level"</option>
          <option value="home">{first.name}</option>
          <option value="away">{second.name}</option>
        </select>
      </label>
    </div>
    <footer>
      <button class="primary">"Save score"</button>
      if game.score is not none {
        <button
          type="button"
          class="ghost"
          on.click={if await confirm_clearing() { await send(none, none) }}
        >
          "Clear score"
        </button>
      }
    </footer>
  </form>
}

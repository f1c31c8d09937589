// The form for one game's trial score.
import ../../share/listed { ListedGame }
import ../../src/trials
import ./game_text

pub view TrialForm(tournament_id: Text, game: ListedGame) {
  live matchup = game_text.matchup(game)

  // allow(unchecked-edit): A trial is one person's scratch work, so their last try wins.
  <form
    class="card trial-game"
    class.tried={game.score is not none}
    aria-label={@matchup}
    key={game.team_ids()}
    on.submit={
      await Server.trials.try_score(tournament_id, game.id, game.team_ids(), form)
      form.reset()
    }
  >
    <small class="muted">{game_text.round_and_time(game.slot)}</small>
    <GoalsField
      team={game.home.name}
      opponent={game.away.name}
      name="home"
      goals={game.score?.home}
    />
    <GoalsField
      team={game.away.name}
      opponent={game.home.name}
      name="away"
      goals={game.score?.away}
    />
    <div class="row">
      <button aria-label="Try this score for {@matchup}">"Try this score"</button>
      if game.score is not none {
        <button
          type="button"
          class="ghost"
          aria-label="Clear {@matchup}"
          on.click={await Server.trials.forget(tournament_id, game.id)}
        >
          "Clear"
        </button>
      }
    </div>
  </form>
}

// Someone who moves from field to field hears only the label, so it names the game too.
view GoalsField(team: Str, opponent: Str, goals: Int?, ...input) {
  <div>
    <label>
      <strong>{team}</strong>
      <input
        aria-label="Goals for {team}, playing {opponent}"
        value={goals.map(number => "{number}") else ""}
        inputmode="numeric"
        autocomplete="off"
        required
        ...
      />
    </label>
  </div>
}

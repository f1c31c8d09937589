// One knockout game: who is in it, its score and history, and the forms that the viewer may use.
import editing { Draft }
import widgets/toasts
import ../../share/stage { Stage }
import ../../src/account
import ../../src/knockout { KnockoutGame }
import ../../src/knockout_scores
import ./game_text
import ./history_card { HistoryCard }
import ./layout { Field }
import ./score_form { ScoreForm }
import ./tournament_layout { TournamentLayout }

view KnockoutGameScreen(
  id: Text,
  stage: Stage,
) at "/tournaments/{id}/knockout/{stage}" in TournamentLayout {
  live game = await Server.knockout.game(id, stage)
  live history = await Server.knockout_scores.history(id, stage)
  live viewer = await Server.account.viewer()
  live when = game_text.day_and_time(@game.when)

  <title>{stage.title}</title>
  <hgroup>
    <h2>{stage.title}</h2>
    <p class="pairing" role="status">{game_text.pairing(@game.home, @game.away)}</p>
    if not @when.is_empty() { <p>{@when}</p> }
  </hgroup>
  <p class="scoreboard" class.unplayed={@game.score is none} role="status">
    {game_text.knockout_result(@game) else "Not played yet"}
  </p>
  <div class="tiles">
    if @viewer.may_enter_scores {
      <ScoreForm key={stage} tournament_id={id} game={:knockout(@game)}/>
    }
    <HistoryCard lines={@history}/>
    if @viewer.may_direct { <Schedule tournament_id={id} game={@game}/> }
  </div>
}

view Schedule(tournament_id: Text, game: KnockoutGame) {
  var draft = Draft.of(game.when)

  <form
    class="card"
    edits={edit @draft}
    key={game.stage}
    on.submit={
      await Server.knockout.schedule(tournament_id, game.stage, form)
      toasts.show("The schedule has been saved.", kind: :success)
    }
  >
    <h3>"Schedule"</h3>
    <div class="fields">
      <Field label="Day (optional)" type="date" value={edit @draft.day}/>
      <Field label="Time (optional)" type="time" value={edit @draft.time}/>
    </div>
    <footer><button>"Save schedule"</button></footer>
  </form>
}

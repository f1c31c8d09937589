// One game: its score, who has changed that, and the forms that the viewer may use.
import ../../src/account
import ../../src/games
import ../../src/scores
import ./game_text
import ./history_card { HistoryCard }
import ./schedule_forms { GameSchedule, GameTeams }
import ./score_form { ScoreForm }
import ./score_sender { OwnChanges }
import ./tournament_layout { TournamentLayout }

view GameScreen(
  id: Text,
  game_id: Text,
) at "/tournaments/{id}/games/{game_id}" in TournamentLayout {
  live game = await Server.games.one(id, game_id)
  live history = await Server.scores.history(id, game_id)
  live viewer = await Server.account.viewer()
  var own_changes = OwnChanges {}

  <title>{game_text.matchup(@game)}</title>
  <hgroup>
    <h2>{game_text.matchup(@game)}</h2>
    <p>{game_text.round_and_time(@game.slot)}</p>
  </hgroup>
  <p class="scoreboard" class.unplayed={@game.score is none} role="status">
    {game_text.result(@game) else "Not played yet"}
  </p>
  <div class="tiles">
    if @viewer.may_enter_scores {
      <ScoreForm key={@game.id} tournament_id={id} game={:pool(@game)} own_changes={@own_changes}/>
    }
    <HistoryCard lines={@history.map(line => line.spoken())}/>
    if @viewer.may_direct { <GameSchedule tournament_id={id} game={@game}/> }
    if @viewer.may_direct and @game.score is none {
      <GameTeams tournament_id={id} game={@game} on.change_teams={@own_changes.add(value)}/>
    }
  </div>
}

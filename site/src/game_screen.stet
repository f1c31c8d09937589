// One game.
import ../../src/account
import ../../src/games
import ./game_text
import ./schedule_forms { GameSchedule }
import ./tournament_layout { TournamentLayout }

view GameScreen(
  id: Text,
  game_id: Text,
) at "/tournaments/{id}/games/{game_id}" in TournamentLayout {
  live game = await Server.games.one(id, game_id)
  live viewer = await Server.account.viewer()
  live when = game_text.when(@game.slot)

  <title>{game_text.matchup(@game)}</title>
  <hgroup>
    <h2>{game_text.matchup(@game)}</h2>
    <p>
      "Round {@game.slot.round}"
      if not @when.is_empty() { ", {@when}" }
    </p>
  </hgroup>
  if @viewer.may_direct { <GameSchedule tournament_id={id} game={@game}/> }
}

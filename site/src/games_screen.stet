// A tournament's games, round by round.
import ../../src/account
import ../../src/games { ListedGame }
import ../../src/tournaments
import ./game_text
import ./schedule_forms { NewGames }
import ./tournament_layout { TournamentLayout }

view GamesScreen(id: Text) at "/tournaments/{id}/games" in TournamentLayout {
  live title = await Server.tournaments.title(id)
  live all_games = await Server.games.list(id)
  live viewer = await Server.account.viewer()

  <title>"Games: {@title}"</title>
  if @all_games.is_empty() {
    <p class="empty">"The director hasn't listed any games yet."</p>
  }
  <div class="rounds">
    for round in Set.of(@all_games.map(game => game.slot.round)) key round {
      <div class="card stack">
        <h2>"Round {round}"</h2>
        <GameList
          tournament_id={id}
          shown={@all_games.filter(game => game.slot.round == round)}
          may_enter_scores={@viewer.may_enter_scores}
        />
      </div>
    }
  </div>
  if @viewer.may_direct { <NewGames tournament_id={id}/> }
}

pub view GameList(tournament_id: Text, shown: List<ListedGame>, may_enter_scores: Bool) {
  <ul class="list games">
    for game in shown {
      address: Href = "/tournaments/{tournament_id}/games/{game.id}"
      matchup = game_text.matchup(game)
      <li class.played={game.score is not none}>
        <div>
          <a href={address}>{game_text.result(game) else matchup}</a>
          <small>{game_text.when(game.slot)}</small>
        </div>
        if game.score is not none {
          <span class="badge success">"Final"</span>
        } else if may_enter_scores {
          <a class="button small" href={address} aria-label="Enter score for {matchup}">
            "Enter score"
          </a>
        } else {
          <span class="badge">"To play"</span>
        }
      </li>
    }
  </ul>
}

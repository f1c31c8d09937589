// A tournament's games, round by round.
import ../../share/listed { ListedGame }
import ../../src/account
import ../../src/games
import ../../src/standings
import ../../src/tournaments
import ./game_text
import ./schedule_forms { NewGames }
import ./team_choice { TeamChoice }
import ./tournament_layout { KnockoutLink, TournamentLayout }

view GamesScreen(
  id: Text,
  edit team: Text = "",
  edit unplayed: Bool = false,
) at "/tournaments/{id}/games" in TournamentLayout {
  live title = await Server.tournaments.title(id)
  live all_games = await Server.games.list(id)
  live official = await Server.standings.official(id)
  live viewer = await Server.account.viewer()
  live shown = @all_games.filter(game => {
    (@team.is_empty() or game.involves(@team)) and (not @unplayed or game.score is none)
  })

  <title>"Games: {@title}"</title>
  if @official.has_knockout_started { <KnockoutLink tournament_id={id}/> }
  if @all_games.is_empty() {
    <p class="empty">"The director hasn't listed any games yet."</p>
  } else {
    <div class="row filters">
      <TeamChoice
        aria-label="Whose games"
        rows={@official.pools.flat_map(table => copy table.standings.rows)}
        team_id={edit @team}
        no_team="Every team"
      />
      <label><input type="checkbox" checked={edit @unplayed}/> "Only games still to play"</label>
      <p class="muted end" role="status">
        "Showing {@shown.size} of {@all_games.size.with_noun("game", "games")}."
      </p>
    </div>
  }
  <div class="rounds">
    for round in Set.of(@shown.map(game => game.slot.round)) key round {
      <div class="card stack">
        <h2>"Round {round}"</h2>
        <GameList
          tournament_id={id}
          shown={@shown.filter(game => game.slot.round == round)}
          has_pools={@official.pools.size > 1}
          may_enter_scores={@viewer.may_enter_scores}
        />
      </div>
    }
  </div>
  if @viewer.may_direct { <NewGames tournament_id={id}/> }
}

view GameList(
  tournament_id: Text,
  shown: List<ListedGame>,
  has_pools: Bool,
  may_enter_scores: Bool,
) {
  <ul class="list games">
    for game in shown {
      address: Href = "/tournaments/{tournament_id}/games/{game.id}"
      matchup = game_text.matchup(game)
      <li class.played={game.score is not none}>
        <div>
          <a href={address}>{game_text.result(game) else matchup}</a>
          if has_pools { <small>{game.home.pool.title}</small> }
          <small>{game_text.when(game.slot)}</small>
        </div>
        if game.score is not none {
          <span class="badge success wide-only">"Played"</span>
        } else if may_enter_scores {
          <a class="button small" href={address} aria-label="Enter score for {matchup}">
            "Enter score"
          </a>
        } else {
          <span class="badge">"To play"</span>
        }
      </li>
    }
  </ul>
}

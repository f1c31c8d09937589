// The knockout, which anyone may follow. It's a list of games, since a drawn bracket can't be
// heard.
import ../../src/account
import ../../src/knockout { Knockout, KnockoutGame, Medals }
import ../../src/tournaments
import ./game_text
import ./pairings_card { Pairings }
import ./read_aloud { ReadAloud }
import ./starting_card { Starting }
import ./tournament_layout { TournamentLayout }

view KnockoutScreen(id: Text) at "/tournaments/{id}/knockout" in TournamentLayout {
  live title = await Server.tournaments.title(id)
  live followed = await Server.knockout.follow(id)
  live viewer = await Server.account.viewer()
  live has_started = not @followed.games.is_empty()

  <title>"Knockout: {@title}"</title>
  <header>
    <hgroup>
      <h2>"Knockout"</h2>
      // A screen reader announces this whenever an official enters a score.
      <p class="progress" role="status">
        {@followed.progress}
        if @followed.latest_result is some(result) { " Latest result: {result}." }
      </p>
    </hgroup>
    if @has_started { <ReadAloud sentences={script(@title, @followed)}/> }
  </header>
  <div class="medals" role="status">
    for i, sentence in medalists(@followed.medals) key i { <p class="card">{sentence}</p> }
  </div>
  <Pairings pairings={@followed.pairings}/>
  if @has_started {
    <ol class="rounds knockout" role="list">
      for game in @followed.games {
        <GameCard tournament_id={id} game={game} may_enter_scores={@viewer.may_enter_scores}/>
      }
    </ol>
  }
  if @viewer.may_direct and (@has_started or not @followed.pairings.is_empty()) {
    <Starting tournament_id={id} has_started={@has_started}/>
  }
}

view GameCard(tournament_id: Text, game: KnockoutGame, may_enter_scores: Bool) {
  live address: Href = "/tournaments/{tournament_id}/knockout/{game.stage.name}"
  live is_ready = game.home.team is not none and game.away.team is not none
  live when = game_text.day_and_time(game.when)

  <li class="card stack">
    <h3><a href={@address}>{game.stage.title}</a></h3>
    <p class="pairing">{game_text.pairing(game.home, game.away)}</p>
    if not @when.is_empty() { <small class="muted">{@when}</small> }
    if game_text.knockout_result(game) is some(result) {
      <p class="result">{result}</p>
    } else if may_enter_scores and @is_ready {
      <div>
        <a class="button small" href={@address} aria-label="Enter score for {game.stage.phrase}">
          "Enter score"
        </a>
      </div>
    } else {
      <p class="muted">"Not played yet."</p>
    }
  </li>
}

// The medal is each sentence's subject, so it reads well whether a name is singular or plural.
fn medalists(medals: Medals) -> List<Text> {
  [("Gold", medals.gold), ("Silver", medals.silver), ("Bronze", medals.bronze)].filter_map(
    ((medal, team)) => "{medal} goes to {(try team).name}."
  )
}

fn script(title: Str, followed: Knockout) -> List<Text> {
  var sentences: List<Text> = ["Knockout for {title}.", followed.progress]
  sentences.append(medalists(followed.medals))
  for game in followed.games {
    sentences.push("{game.stage.title}: {game_text.pairing(game.home, game.away)}")
    when = game_text.day_and_time(game.when)
    if not when.is_empty() { sentences.push("{when}.") }
    sentences.push(game_text.knockout_result(game) else "Not played yet.")
  }

  sentences
}

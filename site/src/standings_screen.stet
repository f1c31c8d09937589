// The official standings, which anyone may read.
import ../../src/account
import ../../src/standings
import ../../src/tournaments
import ./ending_card { Ending }
import ./lots_forms { Lots }
import ./read_aloud { ReadAloud }
import ./standings_views { Figures, Ladder, TiebreakList, Working }
import ./tournament_layout { TournamentLayout }

const lots_wait = "Lots wait until play has ended."

view StandingsScreen(id: Text) at "/tournaments/{id}" in TournamentLayout {
  live title = await Server.tournaments.title(id)
  live official = await Server.standings.official(id)
  live viewer = await Server.account.viewer()
  live rows = @official.standings.rows
  live are_lots_waiting = not @official.is_ended and @rows.any(row => row.draws_lots)
  live opening = {
    var sentences: List<Text> = ["Standings for {@title}.", @official.progress]
    if @are_lots_waiting { sentences.push(lots_wait) }
    sentences
  }

  <title>"Standings: {@title}"</title>
  <header>
    <hgroup>
      <h2>
        if @official.is_final { "Final standings" } else { "Official standings" }
      </h2>
      // A screen reader announces this whenever an official enters a score.
      <p class="progress" role="status">
        {@official.progress}
        if @official.latest_result is some(result) { " Latest result: {result}." }
      </p>
    </hgroup>
    <ReadAloud sentences={read_aloud.script(@opening, @rows)}/>
  </header>
  if @rows.is_empty() {
    <p class="empty">"The director hasn't listed any teams yet."</p>
  } else {
    <div class="with-aside">
      <div class="stack">
        if @are_lots_waiting { <p class="alert">{lots_wait}</p> }
        <Ladder tournament_id={id} rows={@rows}/>
      </div>
      <div class="stack">
        if @viewer.may_direct {
          <Ending tournament_id={id}/>
          <Lots tournament_id={id}/>
        }
        <Working ties={@official.standings.ties}/>
        <TiebreakList order={@official.standings.tiebreaks}/>
      </div>
    </div>
    <Figures rows={@rows} label="All the figures"/>
  }
}

// Where a coach tries scores for the games that are left, and sees the table that they would make.
import icons { Icon }
import ../../share/words
import ../../src/outlook
import ../../src/tournaments
import ../../src/trials { Trial, TrialTable }
import ./game_text
import ./outlook_card { OutlookCard }
import ./pairings_card { Pairings }
import ./read_aloud { ReadAloud }
import ./row_text
import ./standings_views { Figures, Ladder, TableHeading, Working }
import ./tournament_layout { TournamentLayout }
import ./trial_form { TrialForm }

view TrialScreen(id: Text, edit team: Text = "") at "/tournaments/{id}/trial" in TournamentLayout {
  live title = await Server.tournaments.title(id)
  live trial = await Server.trials.mine(id)
  live has_knockout = await Server.tournaments.has_knockout(id)
  live needs = await Server.outlook.for_team(id, @team)

  <title>"Try results: {@title}"</title>
  <p class="trial-notice">
    <Icon name={icons.flask_conical}/>
    <span>
      <strong>"This is a trial. "</strong>
      "Only you can see it, and it never changes the official standings."
    </span>
  </p>
  if @trial.open_games.is_empty() {
    <p class="empty">
      if @has_knockout {
        "There are no unplayed pool games to try, and a knockout game can't be tried."
      } else {
        "There are no unplayed games to try."
      }
    </p>
    <Pairings pairings={@trial.pairings}/>
  } else {
    <div class="with-aside aside-first trial">
      <div class="stack">
        <OutlookCard trial={@trial} team_id={edit @team} outlook={@needs}/>
        <OpenGames tournament_id={id} trial={@trial}/>
      </div>
      <div class="stack">
        for table in @trial.pools {
          <TrialStandings
            tournament_id={id}
            table={table}
            tried={@trial.open_games.count(
              it => it.score is not none and it.home.pool == table.pool
            )}
          />
        }
        <Pairings pairings={@trial.pairings} is_trial/>
      </div>
    </div>
    for table in @trial.pools if not table.standings.rows.is_empty() {
      <Figures
        rows={table.standings.rows}
        label="All the figures{words.in_pool(table.name)} in your trial"
      />
    }
  }
}

// `tried` is how many of the pool's games have a trial score.
view TrialStandings(tournament_id: Text, table: TrialTable, tried: Int) {
  live warning: Text =
    "These standings{words.in_pool(table.name)} are a trial, and are not official."

  <header class="row">
    <hgroup>
      <TableHeading pool_name={table.name} heading="Your trial standings"/>
      // A screen reader announces this after each score that's tried.
      <p class="effect" role="status">{effect(table, tried)}</p>
    </hgroup>
    <ReadAloud
      sentences={read_aloud.script([@warning], table.standings.rows)}
      subject={table.name}
    />
  </header>
  <Ladder tournament_id={tournament_id} rows={table.standings.rows} official={table.official_rows}/>
  <Working ties={table.standings.ties} pool_name={table.name}/>
}

// Says who the trial scores would move.
fn effect(table: TrialTable, tried: Int) -> Text {
  in_pool = words.in_pool(table.name)
  if tried == 0 {
    return "You haven't tried a score{in_pool} yet, so this is the official table."
  }

  moves = table.standings.rows.filter_map(row => {
    "{row.name} {row_text.place(row)}, {try row_text.movement(row, table.official_rows)}."
  })

  scores = tried.with_noun("trial score", "trial scores")
  if moves.is_empty() {
    "With {scores}{in_pool}, no team changes place."
  } else {
    "With {scores}{in_pool}: {moves.join(" ")}"
  }
}

view OpenGames(tournament_id: Text, trial: Trial) {
  live overtaken = trial.overtaken.filter_map(game => game_text.result(game))

  <div class="stack">
    <h2>"Games still to play"</h2>
    for result in @overtaken {
      <p class="alert">"An official score has taken the place of your trial: {result}."</p>
    }
    for game in trial.open_games { <TrialForm tournament_id={tournament_id} game={game}/> }
    if trial.open_games.any(game => game.score is not none) or not @overtaken.is_empty() {
      <div>
        <button on.click={await Server.trials.forget_all(tournament_id)}>
          "Clear all my trial scores"
        </button>
      </div>
    }
  </div>
}

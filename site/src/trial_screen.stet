// Where a coach tries scores for the games that are left, and sees the table that they would make.
import icons { Icon }
import ../../src/outlook
import ../../src/tournaments
import ../../src/trials { Trial }
import ./game_text
import ./outlook_card { OutlookCard }
import ./read_aloud { ReadAloud }
import ./row_text
import ./standings_views { Figures, Ladder, Working }
import ./tournament_layout { TournamentLayout }
import ./trial_form { TrialForm }

view TrialScreen(id: Text, edit team: Text = "") at "/tournaments/{id}/trial" in TournamentLayout {
  live title = await Server.tournaments.title(id)
  live trial = await Server.trials.mine(id)
  live needs = await Server.outlook.for_team(id, @team)

  <title>"Try results: {@title}"</title>
  <p class="trial-notice">
    <Icon name={icons.flask_conical}/>
    <span>
      <strong>"This is a trial. "</strong>
      "Only you can see it, and it never changes the official standings."
    </span>
  </p>
  if @trial.open_games.is_empty() {
    <p class="empty">"There are no unplayed games to try."</p>
  } else {
    <div class="with-aside aside-first trial">
      <div class="stack">
        <OutlookCard rows={@trial.official_rows} team_id={edit @team} outlook={@needs}/>
        <OpenGames tournament_id={id} trial={@trial}/>
      </div>
      <div class="stack">
        <header class="row">
          <hgroup>
            <h2>"Your trial standings"</h2>
            // A screen reader announces this after each score that's tried.
            <p class="effect" role="status">{effect(@trial)}</p>
          </hgroup>
          <ReadAloud
            sentences={read_aloud.script(
              ["These standings are a trial, and are not official."],
              @trial.standings.rows,
            )}
          />
        </header>
        <Ladder tournament_id={id} rows={@trial.standings.rows} official={@trial.official_rows}/>
        <Working ties={@trial.standings.ties}/>
      </div>
    </div>
    <Figures rows={@trial.standings.rows} label="All the figures in your trial"/>
  }
}

fn tried_count(trial: Trial) -> Int { trial.open_games.count(game => game.score is not none) }

// Says who the trial scores would move.
fn effect(trial: Trial) -> Text {
  if tried_count(trial) == 0 {
    return "You haven't tried a score yet, so this is the official table."
  }

  moves = trial.standings.rows.filter_map(row => {
    "{row.name} {row_text.place(row)}, {try row_text.movement(row, trial.official_rows)}."
  })

  scores = tried_count(trial).with_noun("trial score", "trial scores")
  if moves.is_empty() {
    "With {scores}, no team changes place."
  } else {
    "With {scores}: {moves.join(" ")}"
  }
}

view OpenGames(tournament_id: Text, trial: Trial) {
  live overtaken = trial.overtaken.filter_map(game => game_text.result(game))

  <div class="stack">
    <h2>"Games still to play"</h2>
    for result in @overtaken {
      <p class="alert">"An official score has taken the place of your trial: {result}."</p>
    }
    for game in trial.open_games { <TrialForm tournament_id={tournament_id} game={game}/> }
    if tried_count(trial) > 0 or not @overtaken.is_empty() {
      <div>
        <button on.click={await Server.trials.forget_all(tournament_id)}>
          "Clear all my trial scores"
        </button>
      </div>
    }
  </div>
}

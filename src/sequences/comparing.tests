// Reads a run's tournament through the queries, and expects everything to be as it is on paper.
import server/backend
import ../games
import ../generated
import ../knockout
import ../model { Meeting, Paper }
import ../roles { Role }
import ../scores
import ../seeding { Pairing }
import ../standings { Row }
import ../trials
import ./run { each_pool, Run }

pub fn compare(run: Run) {
  compare_standings(run)
  compare_games(run)
  for role in Role.all { compare_trial(run, role) }
  compare_knockout(run)
}

fn compare_standings(run: Run) {
  (official, paper) = (standings.official(run.db, run.id), run.paper)
  expect official.is_ended == paper.is_ended
    and official.has_knockout_started == run.has_knockout_started
  expect official.pools.map(table => table.is_final)
    == each_pool(paper).map(pool => paper.is_ended and pool.blocks().all(block => block.size == 1))
  expect official.pools.map(table => figures(table.standings.rows)) == expected_figures(paper)
  expect as_meetings(official.pairings) == first_meetings(run, paper)
}

fn compare_games(run: Run) {
  listed = games.list(run.db, run.id)
  expected = List.filled_by(run.notes.size, at => {
    notes = run.notes[at]
    (notes.round, copy notes.id, run.paper.games[at].score, notes.revision)
  })

  expect listed.map(game => (game.slot.round, copy game.id, game.score, game.revision))
    == expected.sorted_by(game => game.0)
  for at, notes in run.notes {
    expect games.one(run.db, run.id, notes.id).team_ids() == run.teams_in(at)
    history = scores.history(run.db, run.id, notes.id).reversed()
    expect history.map(line => line.spoken().result else "cleared") == notes.history
  }
}

fn compare_trial(run: Run, role: Role) {
  var tried = copy run.paper
  for at, notes in run.notes {
    fixture = notes.tried.get(role.name) else continue
    game = run.paper.games[at]
    if game.score is none
        and [game.home, game.away].all(it => it == fixture.home or it == fixture.away) {
      tried.games[at] = fixture
    }
  }

  trial = trials.mine(backend.fake_user(role.name), run.db, run.id)
  expect trial.pools.map(table => figures(table.standings.rows)) == expected_figures(tried)
  expect as_meetings(trial.pairings) == first_meetings(run, tried)
}

// The paper has no saved seeds, but works every game's teams out from the pool games.
fn compare_knockout(run: Run) {
  followed = knockout.follow(run.db, run.id)
  meetings = if run.has_knockout_started { run.paper.meetings() } else { [] }
  expect as_meetings(followed.games.map(it => Pairing {
    stage: it.stage,
    home: it.home,
    away: it.away,
  })) == meetings

  for game in followed.games {
    expect game.score == run.paper.knockout_scores.get(game.stage.name)
    expect game.revision == (run.knockout_revisions.get(game.stage.name) else 0)
  }

  (gold, silver) = meetings.last().map(it => run.paper.winner_and_loser(it)) else (none, none)
  bronze = meetings.first_where(it => it.name == "bronze").map(it => run.paper.winner_and_loser(it))
    else (none, none)
  medals = followed.medals
  expect medals.gold?.name == gold
    and medals.silver?.name == silver
    and medals.bronze?.name == bronze.0
}

fn first_meetings(run: Run, paper: Paper) -> List<Meeting> {
  if run.has_knockout_started { [] } else { paper.meetings()[..paper.knockout_size / 2] }
}

fn as_meetings(pairings: [Pairing]) -> List<Meeting> {
  pairings.map(it => Meeting {
    name: it.stage.name,
    home: it.home.team?.name,
    away: it.away.team?.name,
  })
}

fn expected_figures(paper: Paper) -> List<List<Row>> {
  each_pool(paper).map(pool => figures(generated.expected_rows(pool)))
}

// The server chooses the teams' ids, and reasons.tests has the sentences.
fn figures(rows: [Row]) -> List<Row> { rows.map(row => Row { ..row, id: "", reason: none }) }

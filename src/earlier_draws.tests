import random
import server/saved_state
import server/scenarios { kill, start }
import server/store
import ../share/listed { Slot, TeamName }
import ../share/score { Score }
import ../share/tiebreak { TiebreakOrder, usual_order }
import ./account { signed_in }
import ./cup { Cup }
import ./generated { team_id }
import ./lots { places }
import ./main { play_after }
import ./model { Paper }
import ./records { ScoreEntry, Title }
import ./standings { Row }
import ./state { Key }

// These are the saved types as they were before play could be ended.
data EarlierTournament {
  title: Title,
  tiebreaks: TiebreakOrder = usual_order,
  draws: List<Draw> = [],
}

pub data EarlierGame { home: Text, away: Text, slot: Slot }
pub data EarlierTeam { name: TeamName }

type EarlierState {
  tournaments: store.Table<Text, EarlierTournament> = store.Table(),
  teams: store.Table<Key, EarlierTeam> = store.Table(),
  games: store.Table<Key, EarlierGame> = store.Table(),
  scores: store.Table<(Text, Text, Int), ScoreEntry> = store.Table(),
}

EarlierState is store.Tables

EarlierState is saved_state.Stored {
  fn rules(_before: EarlierState, _after: EarlierState, edit _tx: saved_state.Tx) {}
}

// In both tournaments, Owls won a draw after tying with Bats. One has since had a game added.
fn save_earlier_tournaments() {
  earlier = saved_state.Database<EarlierState>.new()
  with saved_state.Store = earlier.open() {
    earlier.change(rules.no_caller(), (db, tx) => {
      for id in ["over", "extended"] {
        db.tournaments.insert(id, EarlierTournament {
          title: "Cup",
          draws: [Draw { order: ["o", "b"] }],
        })

        db.teams.insert((id, "o"), EarlierTeam { name: "Owls" })
        db.teams.insert((id, "b"), EarlierTeam { name: "Bats" })
        db.games.insert((id, "1"), EarlierGame { home: "o", away: "b", slot: Slot { round: 1 } })
        db.scores.insert((id, "1", 1), ScoreEntry {
          score: Score { home: 3, away: 3 },
          official_id: "ola",
          at: tx.now,
        })
      }

      db.games.insert(("extended", "2"), EarlierGame {
        home: "b",
        away: "o",
        slot: Slot { round: 2 },
      })
    })

    earlier.close()
  }
}

test "an earlier draw still counts, unless a game had been added since" with scenarios {
  play_after(save_earlier_tournaments, () => {
    over = Cup { id: "over", director: signed_in("director"), team_ids: Map() }
    extended = Cup { ..over, id: "extended" }
    expect places(over) == "1 Owls, 2 Bats" and over.table().is_final
    expect places(extended) == "1 Bats, 1 Owls" and not extended.official().is_ended

    // A later start doesn't bring either draw back.
    over.director.send(over.reopening())
    extended.director.send(extended.entering("Bats", 2, "Owls", 2))
    kill()
    start(["RESTARTED=1"])
    for cup in [over, extended] {
      expect not cup.official().is_ended
      cup.end_play()
      expect places(cup) == "1 Bats, 1 Owls"
    }
  })
}

test "any earlier tournament keeps its places, and is only ended if they depend on it" (seed: u32) {
  var rng = random.new(seed)
  var paper = model.random_paper(edit rng)
  if rng.chance(0.2) {
    paper.games.push(model.Fixture { home: paper.names[0], away: paper.names[1] })
  }

  // Draws used to count whenever every game had a score.
  paper.is_ended = paper.is_all_played()
  open = Paper { ..paper, is_ended: false }
  var db = generated.saved(open)
  draws = paper.draws.map(draw => Draw { order: draw.map(name => team_id(name)) })
  _ = db.tournaments.update("cup", it => { it.earlier_draws = draws })

  before = copy db
  convert(edit db, "cup")
  var tx = saved_state.fake_tx("", Moment.epoch(), 0)
  saved_state.run_rules(before, db, edit tx)
  expect tx.broken_rule is none and unconverted(db).is_empty()

  official = standings.official(db, "cup")
  expect official.pools[0].standings.rows.map(row => Row { ..row, reason: none })
    == generated.expected_rows(paper)
  expect official.is_ended == (paper.places() != open.places())
}

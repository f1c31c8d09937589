// Starts the server on rows that were saved before there were pools.
import test_tabs { css }
import server/members
import server/private_rows { Private }
import server/saved_state
import server/scenarios
import server/store
import ../share/format { Format }
import ../share/listed { Slot }
import ../share/score { Score }
import ../share/tiebreak { TiebreakOrder, usual_order }
import ./account { signed_in }
import ./cup { Cup }
import ./earlier_draws { EarlierGame, EarlierTeam }
import ./main { play_after }
import ./records { Draw, Play, ScoreEntry, Title, UserName }
import ./roles { Role }
import ./standings { ladder }
import ./state { Key }

data EarlierTournament {
  title: Title,
  tiebreaks: TiebreakOrder = usual_order,
  play: Play = :open,
  draws: List<Draw> = [],
}

data EarlierTrial { score: Score }

type EarlierState {
  names: store.Table<Text, UserName> = store.Table(),
  tournaments: store.Table<Text, EarlierTournament> = store.Table(),
  teams: store.Table<Key, EarlierTeam> = store.Table(),
  games: store.Table<Key, EarlierGame> = store.Table(),
  scores: store.Table<(Text, Text, Int), ScoreEntry> = store.Table(),
  trials: store.Table<(Text, Text, Text), Private<EarlierTrial>> = store.Table(),
}

EarlierState is store.Tables

EarlierState is saved_state.Stored {
  keeps_members = true

  fn rules(_before: EarlierState, _after: EarlierState, edit _tx: saved_state.Tx) {}
}

// In both tournaments, Owls have tied with Bats after a correction. In one they've won the draw,
// and in the other the director has tried a second game.
fn add_rows(edit db: EarlierState, director_id: Str) {
  db.names.insert(director_id, "Dee")
  db.tournaments.insert("over", EarlierTournament {
    title: "Cup",
    play: :ended([Draw { order: ["o", "b"] }]),
  })

  db.tournaments.insert("open", EarlierTournament { title: "Shield" })
  for id in ["over", "open"] {
    db.teams.insert((id, "o"), EarlierTeam { name: "Owls" })
    db.teams.insert((id, "b"), EarlierTeam { name: "Bats" })
    db.games.insert((id, "1"), EarlierGame { home: "o", away: "b", slot: Slot { round: 1 } })
    for revision in 1..=2 {
      score = Score { home: 3, away: revision + 1 }
      db.scores.insert((id, "1", revision), ScoreEntry {
        score,
        official_id: director_id,
        at: Moment.epoch(),
      })
    }
  }

  db.games.insert(("open", "2"), EarlierGame { home: "b", away: "o", slot: Slot { round: 2 } })
  db.trials.insert(("open", "2", director_id), Private(director_id, EarlierTrial {
    score: Score { home: 0, away: 1 },
  }))
}

fn save_earlier_tournaments() {
  earlier = saved_state.Database<EarlierState>.new()
  with saved_state.Store = earlier.open(state.store_options) {
    members.add_admin_from_env_with(
      "ADMIN_EMAIL",
      "ADMIN_PASSWORD",
      earlier,
      Role.director.rank(),
      (draft, director) => add_rows(edit draft.state, director.id),
    )
    earlier.close()
  }
}

test "a tournament from before pools opens as it was, and says nothing of them"
    with scenarios, test_tabs {
  play_after(save_earlier_tournaments, () => {
    over = Cup { id: "over", director: signed_in("director"), team_ids: Map() }
    expect over.setup().format == Format { pool_count: 1, knockout_size: 0 }
    tab = over.director.open_tab(over.address())
    expect tab.texts(css("hgroup h2")) == ["Final standings"]
      and ladder(tab) == ["1st Owls", "2nd Bats"]
    expect tab.is_visible("Every game has been played. Latest result: Owls 3, Bats 3.")
    expect tab.texts(css(".reason"))
      == ["Drawing lots put Owls above Bats, with both level on 1 point and on every tiebreak."]
    expect tab.is_visible("The draw's order was Owls, then Bats.")
    standings_text = tab.screen()

    tab.visit(over.address("/games/1"))
    expect tab.texts(css(".history span"))
      == ["Dee entered Owls 3, Bats 3.", "Dee entered Owls 3, Bats 2."]
    tab.visit("/tournaments/open/trial")
    expect tab.is_visible(
      "With 1 trial score: Owls 1st, instead of joint 1st. Bats 2nd, down from joint 1st."
    )
    for text in [standings_text, tab.screen()] {
      expect ["pool", "through", "knockout"].all(word => not text.lower_ascii().contains(word))
    }
  })
}

test "a saved history and trial score stay with their teams when those are changed"
    with scenarios, test_tabs {
  play_after(save_earlier_tournaments, () => {
    team_ids = Map.of([("Owls", "o"), ("Bats", "b")], ((name, id)) => (Text(name), Text(id)))
    cup = Cup { id: "open", director: signed_in("director"), team_ids }
    cup.change_teams("2", "Owls", "Bats")
    tab = cup.director.open_tab(cup.address("/trial"))
    expect tab.value("Goals for Owls, playing Bats") == "1"
      and ladder(tab) == ["1st Owls", "2nd Bats"]

    cup.director.send(cup.clearing("Owls", "Bats"))
    cup.change_teams("1", "Bats", "Owls")
    tab.visit(cup.address("/games/1"))
    expect tab.texts(css("hgroup h2")) == ["Bats against Owls"]
    expect tab.texts(css(".history span"))[1..]
      == ["Dee entered Owls 3, Bats 3.", "Dee entered Owls 3, Bats 2."]
  })
}

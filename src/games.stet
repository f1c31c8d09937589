// A tournament's games, which a director lists and anyone can read.
import calls { Edit, Seen }
import server/backend { Tx }
import ../share/format { Pool }
import ../share/listed { ListedGame, Round, Slot }
import ../share/pairs { TeamIds, TeamNames }
import ./access
import ./records { EarlierTeams, Game, max_games }
import ./roles { Role }
import ./round_robin
import ./state { State }
import ./table_spec { is_as_saved, lists_games }
import ./teams

fn listed(db: State, tournament_id: Str, id: Str, game: Game) -> ListedGame {
  claim if succeeds { result.id == id }
  claim if succeeds and db.games.row((tournament_id, id)) == game {
    is_as_saved(db, tournament_id, result)
  }

  ListedGame {
    id,
    home: teams.listed(db, tournament_id, game.home),
    away: teams.listed(db, tournament_id, game.away),
    slot: game.slot,
    score: db.score(tournament_id, id),
    revision: db.revision(tournament_id, id),
  }
}

// Gives the games in the order that they're played.
pub fn in_tournament(db: State, tournament_id: Str) -> List<ListedGame> {
  claim if succeeds { lists_games(db, tournament_id, result) }

  _ = access.tournament(db, tournament_id)
  rows = db.games.all().under(tournament_id).to_list()
  games = rows.map(((key, game)) => listed(db, tournament_id, key.1, game))
  prove every i, row in rows { rows.map(it => it.0)[i] == row.0 and games[i].id == row.0.1 }
  prove every id: Text {
    if db.games.row((tournament_id, id)) is not none {
      rows.map(it => it.0).has((tournament_id, id))
    }
  }

  prove every game in games { is_as_saved(db, tournament_id, game) }
  prove lists_games(db, tournament_id, games)
  spec unsorted = games
  sorted = games.sorted_by(game => playing_order(game.slot))
  prove every game in unsorted { sorted.has(game) }
  sorted
}

// Within a round, a game that has no day or time yet comes after those that do.
fn playing_order(slot: Slot) -> (Int, Text, Int) {
  day: Text = if slot.day is some(date) { "{date}" } else { "later" }
  (slot.round, day, slot.time?.ms_since_midnight() else Int.max_value())
}

export query list(db: State, tournament_id: Text) -> List<ListedGame> by anyone {
  claim if succeeds { lists_games(db, tournament_id, result) }

  in_tournament(db, tournament_id)
}

export query one(db: State, tournament_id: Text, id: Text) -> ListedGame by anyone {
  claim if succeeds { result.id == id and is_as_saved(db, tournament_id, result) }

  listed(db, tournament_id, id, access.game(db, tournament_id, id))
}

export mutation add(
  edit db: State,
  edit tx: Tx,
  tournament_id: Text,
  home: Text,
  away: Text,
  slot: Slot,
) -> Text {
  insert(edit db, edit tx, tournament_id, home, away, slot)
}

pub fn insert(
  edit db: State,
  edit tx: Tx,
  tournament_id: Str,
  home: Str,
  away: Str,
  slot: Slot,
) -> Text {
  access.permit(tx, :direct)
  access.check_play_open(db, tournament_id)
  check_opponents(db, tournament_id, home, away)
  if db.games.count_under(tournament_id) >= max_games {
    fail calls.invalid("A tournament can have up to {max_games} games.")
  }

  id = tx.new_id()
  db.games.insert((tournament_id, id), Game { home, away, slot })
  id
}

fn check_opponents(db: State, tournament_id: Str, home: Str, away: Str) {
  (first, second) = (access.team(db, tournament_id, home), access.team(db, tournament_id, away))
  if home == away {
    fail calls.invalid("A team can't play itself.", field: "away")
  }

  if first.pool != second.pool {
    fail calls.invalid("{first.name} and {second.name} are in different pools.", field: "away")
  }
}

// Adds a game, in new rounds, for each pair of teams in a pool that has none. Returns how many it
// added.
export mutation add_round_robin(edit db: State, edit tx: Tx, tournament_id: Text) -> Int {
  access.permit(tx, :direct)
  access.check_play_open(db, tournament_id)
  (existing, all_teams) = (in_tournament(db, tournament_id), teams.in_tournament(db, tournament_id))
  if all_teams.size < 2 { fail calls.invalid("Add at least two teams first.") }
  pools =
    Pool.all.map(pool => all_teams.filter(team => team.pool == pool).map(team => copy team.id))
  if pools.all(ids => ids.size < 2) {
    fail calls.invalid("Put at least two teams in a pool first.")
  }

  var added = 0
  for ids in pools {
    var last_round: Int = existing.last()?.slot.round else 0
    for pairs in round_robin.rounds(ids.size) {
      missing = pairs.filter(((home, away)) => {
        not existing.any(game => game.involves(ids[home]) and game.involves(ids[away]))
      })

      if missing.is_empty() { continue }
      last_round += 1
      round = Round.of(last_round) else fail calls.invalid("That would go past round 999.")
      for (home, away) in missing {
        _ = insert(edit db, edit tx, tournament_id, ids[home], ids[away], Slot { round })
      }

      added += missing.size
    }
  }

  added
}

export mutation move(
  edit db: State,
  edit tx: Tx,
  tournament_id: Text,
  id: Text,
  change: Edit<Slot>,
) -> Slot {
  access.permit(tx, :direct)
  var game = access.game(db, tournament_id, id)
  game.slot = change.over(game.slot)
  db.games.put((tournament_id, id), game)
  game.slot
}

// The game has no score, so play is open, and no place or seed can move.
export mutation set_teams(
  edit db: State,
  edit tx: Tx,
  tournament_id: Text,
  id: Text,
  change: Edit<TeamIds>,
) -> TeamIds {
  spec key = (tournament_id, id)

  // It works just when a director, whose screen is current, gives an unplayed game fit teams.
  claim if (old db).games.row(key) is some(was) and may_meet(old db, tournament_id, was.teams()) {
    succeeds
      == (tx.role >= Role.director.rank()
        and (old db).last_score(key) is none
        and (change.over(was.teams()) succeeds)
        and may_meet(old db, tournament_id, change.over(was.teams())))
  }

  claim if succeeds {
    (old db).games.row(key) is some(was)
      and db.games.row(key) is some(now)
      and result == change.over(was.teams())
      and now.home == result.home
      and now.away == result.away
      and now.slot == was.slot
      and (result != was.teams() or identical(db, old db))
  }

  // No game comes or goes, and nothing that a place is worked out from changes.
  claim if fails { identical(db, old db) }
  claim db.games.differs_only_at((old db).games, key)
  claim identical(db.tournaments, (old db).tournaments) and identical(db.teams, (old db).teams)
  claim identical(db.scores, (old db).scores) and identical(db.trials, (old db).trials)

  access.permit(tx, :direct)
  game = access.game(db, tournament_id, id)
  if db.score(tournament_id, id) is not none {
    fail calls.invalid("This game has a score, so its teams can't be changed.")
  }

  chosen = change.over(game.teams())
  if chosen == game.teams() { return chosen }
  check_opponents(db, tournament_id, chosen.home, chosen.away)

  // Teams that came and went with no line of history between needn't be remembered.
  var earlier = copy game.earlier
  revision = db.revision(tournament_id, id)
  if game.earlier_at(revision) is none {
    names = names_at(db, tournament_id, game, revision)
    earlier.push(EarlierTeams { teams: game.teams(), names, revision })
  }

  db.games.put((tournament_id, id), Game { ..game, home: chosen.home, away: chosen.away, earlier })
  chosen
}

spec fn may_meet(db: State, tournament_id: Str, pair: TeamIds) -> Bool {
  db.teams.row((tournament_id, pair.home)) is some(first)
    and db.teams.row((tournament_id, pair.away)) is some(second)
    and pair.home != pair.away
    and first.pool == second.pool
}

// What to call the teams that a line of a game's history was entered for.
pub fn names_at(db: State, tournament_id: Str, game: Game, revision: Int) -> TeamNames {
  was = game.earlier_at(revision) else return access.team_names(db, tournament_id, game.teams())
  teams.names_in_history(db, tournament_id, was.teams, was.names)
}

export mutation remove(edit db: State, edit tx: Tx, tournament_id: Text, seen: Seen<ListedGame>) {
  access.permit(tx, :direct)
  access.check_play_open(db, tournament_id)
  id = seen.value.id
  seen.check_unchanged(listed(db, tournament_id, id, access.game(db, tournament_id, id)))
  if db.score(tournament_id, id) is not none {
    fail calls.invalid("This game has a score. Clear that first, if you mean to remove the game.")
  }

  db.remove_game(tournament_id, id)
}

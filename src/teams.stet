// A director's list of a tournament's teams.
import calls { Edit, Seen }
import unicode
import server/backend { Tx }
import ../share/format { Pool }
import ../share/listed { ListedTeam, TeamName }
import ../share/pairs { TeamIds, TeamNames }
import ./access
import ./records { max_teams, Team }
import ./state { State }
import ./table_spec { lists_teams }

pub fn listed(db: State, tournament_id: Str, id: Str) -> ListedTeam {
  Team { name, pool } = access.team(db, tournament_id, id)
  ListedTeam { id, name, pool }
}

// A history can outlast a team, which then goes by the name that was saved with it.
pub fn names_in_history(
  db: State,
  tournament_id: Str,
  ids: TeamIds,
  saved: TeamNames,
) -> TeamNames {
  TeamNames {
    home: db.teams.get((tournament_id, ids.home))?.name else saved.home,
    away: db.teams.get((tournament_id, ids.away))?.name else saved.away,
  }
}

// Gives the teams in the order of their names.
pub fn in_tournament(db: State, tournament_id: Str) -> List<ListedTeam> {
  claim lists_teams(db, tournament_id, result)

  rows = db.teams.all().under(tournament_id).to_list()
  teams = rows.map(((key, team)) => ListedTeam { id: key.1, name: team.name, pool: team.pool })
  prove every i, row in rows { rows.map(it => it.0)[i] == row.0 and teams[i].id == row.0.1 }
  prove every id: Text {
    if db.teams.row((tournament_id, id)) is not none {
      rows.map(it => it.0).has((tournament_id, id))
    }
  }

  prove every row in rows { db.teams.row((tournament_id, row.0.1)) == row.1 }
  prove lists_teams(db, tournament_id, teams)
  teams.sorted_by(team => unicode.name_key(team.name))
}

export mutation add(
  edit db: State,
  edit tx: Tx,
  tournament_id: Text,
  name: TeamName,
  pool: Pool = :a,
) -> Text {
  access.permit(tx, :direct)
  access.check_pool(db, tournament_id, pool)
  access.check_play_open(db, tournament_id)
  if db.teams.count_under(tournament_id) >= max_teams {
    fail calls.invalid("A tournament can have up to {max_teams} teams. Start another for the rest.")
  }

  id = tx.new_id()
  db.teams.insert((tournament_id, id), Team { name: free_name(db, tournament_id, id, name), pool })
  id
}

export mutation rename(
  edit db: State,
  edit tx: Tx,
  tournament_id: Text,
  id: Text,
  change: Edit<TeamName>,
) -> TeamName {
  access.permit(tx, :direct)
  team = access.team(db, tournament_id, id)
  name = free_name(db, tournament_id, id, change.over(team.name))
  db.teams.put((tournament_id, id), Team { ..team, name })
  name
}

export mutation move(
  edit db: State,
  edit tx: Tx,
  tournament_id: Text,
  id: Text,
  change: Edit<Pool>,
) -> Pool {
  access.permit(tx, :direct)
  team = access.team(db, tournament_id, id)
  pool = change.over(team.pool)
  if pool == team.pool { return pool }
  access.check_pool(db, tournament_id, pool)
  if db.has_game(tournament_id, id) {
    fail calls.invalid("{team.name} can't change pools while it has a game.")
  }

  access.check_play_open(db, tournament_id)
  db.teams.put((tournament_id, id), Team { ..team, pool })
  pool
}

// The team's games go with it, so none of them may have a score.
export mutation remove(edit db: State, edit tx: Tx, tournament_id: Text, seen: Seen<ListedTeam>) {
  access.permit(tx, :direct)
  access.check_play_open(db, tournament_id)
  id = seen.value.id
  seen.check_unchanged(listed(db, tournament_id, id))
  its_games = db.games.all()
    .under(tournament_id)
    .keys()
    .filter(key => db.games.get(key)?.involves(id) == true)
  if its_games.any(key => db.score(key.0, key.1) is not none) {
    fail calls.invalid("{seen.value.name} can't be removed while one of its games has a score.")
  }

  for key in its_games {
    invariant every other: (Text, Text) {
      db.games.row(other) is none or db.games.row(other) == (old db).games.row(other)
    }

    db.remove_game(key.0, key.1)
  }

  db.teams.remove((tournament_id, id))
}

// Returns the name without the spaces around it, unless another team has it.
fn free_name(db: State, tournament_id: Str, team_id: Str, typed: Str) -> TeamName {
  words = heard_words(typed)
  if words.is_empty() { fail calls.invalid("Enter the team's name.") }
  for team in in_tournament(db, tournament_id) {
    if team.id != team_id and heard_words(team.name) == words {
      fail calls.invalid("There's already a team called {team.name}.")
    }
  }

  TeamName.of(unicode.trim(typed)) else fail calls.invalid("Enter the team's name.")
}

// Nobody hears a name's capitals, how its words are spaced, or an invisible mark that was pasted.
fn heard_words(name: Str) -> List<Text> {
  var visible = ""
  for character in unicode.name_key(name).chars {
    if not unicode.is_default_ignorable(character) { visible.push_char(character) }
  }

  unicode.words(visible).map(word => Text(word))
}

// The server's tables, and the rules that every change to them has to follow.
import unicode
import server/members
import server/saved_state
import server/store
import ./records { Game, Team, Tournament, UserName }
import ./roles { Role }

// A tournament's id, and then the id of one of its teams or games.
pub type Key = (Text, Text)

pub data TeamIndexes { name: store.Index<(Text, Text)> }

// Two teams with one name couldn't be told apart in a sentence.
pub TeamIndexes is store.Indexes<Key, Team> {
  fn add_keys(edit self, key: Key, team: Team) {
    @name.add_unique((copy key.0, unicode.name_key(team.name)))
  }
}

pub type State {
  // By user id. These are shown to others, and email addresses aren't.
  pub names: store.Table<Text, UserName> = store.Table(),
  pub tournaments: store.Table<Text, Tournament> = store.Table(),  // by id
  pub teams: store.Table<Key, Team, store.InMemory, TeamIndexes> = store.Table(),
  pub games: store.Table<Key, Game> = store.Table(),
}

pub State is store.Tables

pub const database = saved_state.Database<State>.new()

// Users sign in with an email address that they've shown is theirs. Their session is in a cookie.
pub const store_options: saved_state.Options = saved_state.Options {
  members: members.Options {
    token_transport: :cookie,
    names: :confirmed_emails,
    top_role: Role.director.rank(),  // so that a director who leaves can be removed by another
  },
}

pub State is saved_state.Stored {
  keeps_members = true
  keeps_jobs = true
  staff_role = Role.director.rank()

  // This runs after every change. If a rule is broken, nothing is saved.
  fn rules(before: State, after: State, edit tx: saved_state.Tx) {
    State { names, tournaments, teams, games } = after
    is_director = tx.role >= Role.director.rank()

    only_own_name = names.all_changes(before.names, (member_id, _, _) => member_id == tx.user_id)
    tx.guard_rule("only a director can set someone else's name", only_own_name or is_director)

    same_setup = tournaments.all_changes(before.tournaments, (_, _, _) => false)
      and teams.all_changes(before.teams, (_, _, _) => false)
      and games.all_changes(before.games, (_, _, _) => false)
    kept_setup = tx.keeps_rule("only a director sets up a tournament", same_setup or is_director)
    proved require kept_setup

    // Otherwise a score from an old screen could land on teams that its official never saw.
    same_teams = games.all_changes(before.games, (_, old_game, new_game) => {
      (some(was), some(now)) = (old_game, new_game) else return true
      was.home == now.home and was.away == now.away
    })

    kept_teams = tx.keeps_rule("a game's teams never change", same_teams)
    proved require kept_teams
  }

  // These are true of all the rows, and a release tests them on the rows that it starts with.
  fn invariants(before: State, after: State, edit checks: saved_state.Checks) {
    State { tournaments, teams, games, .. } = after

    teams_belong = teams.all_changes(before.teams, (key, _, team) => {
      team is none or tournaments.has(key.0)
    })
      and tournaments.all_changes(before.tournaments, (id, _, tournament) => {
        tournament is not none or teams.count_under(id) == 0
      })

    checks.guard_rule("a team's tournament exists", teams_belong)

    games_have_teams = games.all_changes(before.games, (key, _, new_game) => {
      game = new_game else return true
      teams.has((key.0, game.home)) and teams.has((key.0, game.away))
    })
      and teams.all_changes(before.teams, (key, _, team) => {
        team is not none or not games.all().under(key.0).values().any(game => game.involves(key.1))
      })

    checks.guard_rule("a game's teams are in its tournament", games_have_teams)
  }
}

// A tournament that's kept twice: in the server's tables, and on paper.
import random
import server/backend { Tx }
import server/saved_state
import ../../share/listed { Round, TeamName }
import ../../share/pairs { TeamIds }
import ../../share/tiebreak { usual_order }
import ../model { Fixture, Paper }
import ../roles { Role }
import ../state { State }
import ../tournaments

pub const team_names: List<TeamName> = [
  "Ants", "Bats", "Cats", "Dogs", "Elks", "Foxes", "Gulls", "Hares", "Jays",
]

// What's kept of a game beside the paper. `tried` has each person's trial score, with the teams
// that it was tried for, and `history` is as it's read out, oldest first.
pub data GameNotes {
  id: Text,
  round: Round = 1,
  revision: Int = 0,
  tried: Map<Text, Fixture> = Map(),
  history: List<Text> = [],
}

// Each role has one person, who goes by its name. A step names a game by its position, `at`, which
// is the same in `paper.games` and in `notes`.
pub data Run {
  db: State,
  id: Text,
  rng: random.Rng,
  paper: Paper = Paper { order: usual_order, names: [] },
  notes: List<GameNotes> = [],
  team_ids: Map<Text, Text> = Map(),
  seconds: Int = 0,
  name_count: Int = 4,  // How many of the team names it uses.
  most_goals: Int = 1,
  has_knockout_started: Bool = false,
  knockout_revisions: Map<Text, Int> = Map(),
}

// Its tournament has no teams yet.
pub fn Run.new(seed: u32) -> Run {
  var db = state.empty(), tx = saved_state.fake_tx("director", Moment.epoch(), Role.director.rank())
  id = tournaments.create(edit db, edit tx, "Cup")
  Run { db, id, rng: random.new(seed) }
}

// Sends a mutation as the store would, with the tournament's id, and expects it to be accepted just
// when it's allowed. Returns whether it was.
pub fn Run.send<E>(
  edit self,
  role: Role,
  is_allowed: Bool,
  mutation: fn(edit State, edit Tx, Text) fails E,
) -> Bool {
  @seconds += 1
  var after = copy @db
  var tx = saved_state.fake_tx(role.name, Moment.epoch() + 1s * @seconds, role.rank())
  mutation(edit after, edit tx, @id) catch _ {
    expect not is_allowed
    return false
  }

  expect is_allowed
  saved_state.run_rules(@db, after, edit tx)
  expect tx.broken_rule is none
  @db = after
  true
}

pub fn Run.random_role(edit self) -> Role {
  if @rng.chance(0.7) { :director } else if @rng.chance(0.5) { :official } else { :coach }
}

// The tournament may have no team of that name.
pub fn Run.random_name(edit self) -> TeamName { team_names[@rng.below(@name_count)] }

pub fn Run.random_game(edit self) -> Int? {
  if @notes.is_empty() { none } else { @rng.below(@notes.size) }
}

pub fn Run.team_id(self, name: Str) -> Text { @team_ids.get(name) else "gone" }

pub fn Run.teams_in(self, at: Int) -> TeamIds {
  TeamIds { home: @team_ids[@paper.games[at].home], away: @team_ids[@paper.games[at].away] }
}

// Once the knockout has started, a change has to leave every seed as it is.
pub fn Run.keeps_seeds(self, changed: Paper) -> Bool {
  not @has_knockout_started or changed.seeds() == @paper.seeds()
}

pub fn each_pool(paper: Paper) -> List<Paper> {
  List.filled_by(paper.pool_count, pool => paper.pool(pool))
}

// These tests break each rule on purpose. The mutations never do, so nothing else would notice if a
// rule were weakened or removed.
import ../share/format { Format, Pool }
import ../share/listed { Slot }
import ../share/pairs { TeamIds, TeamNames }
import ../share/score { Goals, KnockoutScore }
import ./records

pub fn empty() -> State { State {} }

fn game(home: Str, away: Str) -> Game { Game { home, away, slot: Slot { round: 1 } } }

fn entry(official_id: Str, home: Goals = 5) -> ScoreEntry {
  ScoreEntry { score: Score { home, away: 3 }, official_id, at: Moment.epoch() }
}

// The game between a and b is unplayed, though Cy has tried it, and the one between b and d has a
// score.
fn example() -> State {
  var db = State {}
  db.tournaments.insert("cup", Tournament { title: "Cup" })
  for name in ["a", "b", "c", "d"] { db.teams.insert(("cup", name), Team { name }) }
  db.games.insert(("cup", "ab"), game("a", "b"))
  db.games.insert(("cup", "bd"), game("b", "d"))
  db.scores.insert(("cup", "bd", 1), entry("ann"))
  try_score(edit db, "cy", "cy")
  db
}

// Returns the rule that Ann would break by making this edit to the example in this role, if any.
fn broken_rule(role: Role, make_edit: fn(edit State)) -> Text? {
  broken_rule_in(example(), role, make_edit)
}

fn broken_rule_in(before: State, role: Role, make_edit: fn(edit State)) -> Text? {
  var after = copy before, tx = saved_state.fake_tx("ann", Moment.epoch(), role.rank())
  make_edit(edit after)
  saved_state.run_rules(before, after, edit tx)
  tx.broken_rule.map(rule => "{rule.text()}")
}

test "only a director can set someone else's name" {
  expect broken_rule(:coach, db => db.names.put("ann", "Ann")) is none
  expect broken_rule(:director, db => db.names.put("bo", "Bo")) is none
  expect broken_rule(:official, db => db.names.put("bo", "Bo"))
    == "only a director can set someone else's name"
}

test "only a director sets up a tournament" {
  role = each(Role.all)
  expected: Text? = if role is :director { none } else { "only a director sets up a tournament" }
  renamed = Tournament { title: "Shield" }
  expect broken_rule(role, db => db.tournaments.put(each("cup", "new"), renamed)) == expected
  expect broken_rule(role, db => db.teams.put(("cup", "e"), Team { name: "e" })) == expected
  expect broken_rule(role, db => db.teams.remove(("cup", "c"))) == expected
  expect broken_rule(role, db => db.games.put(("cup", "ac"), game("a", "c"))) == expected
  expect broken_rule(role, db => set_teams(edit db, "ab", "a", "c", 0)) == expected
  expect broken_rule(role, db => db.remove_game("cup", "ab")) == expected
}

test "a team's tournament exists" {
  rule = "a team's tournament exists"
  expect broken_rule(:director, db => db.teams.put(("gone", "d"), Team { name: "d" })) == rule
  expect broken_rule(:director, db => db.tournaments.remove("cup")) == rule
}

// The example's teams are named by their ids.
fn names_of(ids: TeamIds) -> TeamNames { TeamNames { home: ids.home, away: ids.away } }

// Gives a game other teams, and remembers those that it had up to a revision.
fn set_teams(edit db: State, id: Str, home: Str, away: Str, revision: Int) {
  teams = db.games.get(("cup", id))?.teams() else panic("no game {id}")
  earlier = records.EarlierTeams { teams, names: names_of(teams), revision }
  db.games.put(("cup", id), Game { ..game(home, away), earlier: [earlier] })
}

test "a game's teams don't change while it has a score" {
  rule = "a game's teams don't change while it has a score"
  (home, away) = each(("d", "b"), ("b", "c"), ("c", "d"))
  expect broken_rule(:director, db => set_teams(edit db, "ab", home, away, 0)) is none
  expect broken_rule(:director, db => set_teams(edit db, "bd", home, away, 1)) == rule
  expect broken_rule(:director, db => {
    set_teams(edit db, "ab", home, away, 0)
    db.add_entry("cup", "ab", entry("ann"))
  }) == rule
}

test "a game's history keeps its teams" {
  rule = "a game's history keeps its teams"
  changed = each(game("b", "a"), game("a", "c"), game("c", "b"))
  expect broken_rule(:director, db => db.games.put(("cup", "ab"), changed)) == rule

  var saved = example()
  saved.add_entry("cup", "bd", ScoreEntry { ..entry("ann"), score: none })
  expect broken_rule_in(saved, :director, db => set_teams(edit db, "bd", "b", "c", 2)) is none
  expect broken_rule_in(saved, :director, db => set_teams(edit db, "bd", "b", "c", 1)) == rule
}

test "a game's teams are in its tournament" {
  rule = "a game's teams are in its tournament"
  stray = each(game("a", "z"), game("z", "a"))
  first_rule = "a game is only given teams of its tournament"
  expect broken_rule(:director, db => db.games.put(("cup", "new"), stray)) == first_rule
  expect broken_rule(:director, db => set_teams(edit db, "ab", stray.home, stray.away, 0))
    == first_rule

  // That rule comes first, but the invariant is what tests the rows that a release starts with.
  var saved = example()
  saved.games.put(("cup", "new"), stray)
  expect not invariants.games_have_teams(example(), saved)
  expect broken_rule(:director, db => db.teams.remove(("cup", each("a", "b")))) == rule
}

test "only an official enters a score, in their own name" {
  rule = "only an official enters a score, in their own name"
  expect broken_rule(:official, db => db.scores.put(("cup", "bd", 2), entry("ann"))) is none
  expect broken_rule(:official, db => db.scores.put(("cup", "bd", 2), entry("bo"))) == rule
  expect broken_rule(:coach, db => db.scores.put(("cup", "bd", 2), entry("ann"))) == rule
}

test "a game's history is never rewritten" {
  rule = "a game's history is never rewritten"
  expect broken_rule(:director, db => db.scores.put(("cup", "bd", 1), entry("ann", home: 6)))
    == rule
  expect broken_rule(:director, db => db.scores.remove(("cup", "bd", 1))) == rule
}

test "a game that has a score isn't removed" {
  expect broken_rule(:director, db => db.remove_game("cup", "bd"))
    == "a game that has a score isn't removed"
}

test "a score follows the one before it, in a game that exists" {
  expect broken_rule(:official, db => db.scores.put(("cup", "gone", 1), entry("ann")))
    == "a score's game exists"
  expect broken_rule(:official, db => db.scores.put(("cup", "bd", each(0, 3)), entry("ann")))
    == "a game's revisions count up from 1"
}

fn try_score(edit db: State, user_id: Str, owner: Str) {
  db.trials.put(("cup", "ab", user_id), Private(owner, TrialScore {
    score: Score { home: 1, away: 0 },
  }))
}

test "a trial score's game exists" {
  rule = "a trial score's game exists"
  stray = Private("ann", TrialScore { score: Score { home: 1, away: 0 } })
  expect broken_rule(:coach, db => db.trials.put(("cup", "gone", "ann"), stray)) == rule
  expect broken_rule(:director, db => db.games.remove(("cup", "ab"))) == rule
}

test "deleting a tournament leaves nothing of it, and breaks no rule" {
  expect broken_rule(:director, db => db.remove_tournament("cup")) is none
}

test "trying a score changes nothing that's official" {
  expect broken_rule(:coach, db => try_score(edit db, "ann", "ann")) is none
  is_score = each(true, false)
  broken = broken_rule(:director, db => {
    try_score(edit db, "ann", "ann")
    if is_score {
      db.scores.put(("cup", "ab", 1), entry("ann"))
    } else {
      db.teams.remove(("cup", "c"))
    }
  })

  expect broken == "trying a score changes nothing that's official"
}

test "nobody changes another person's trial scores" {
  rule = "nobody changes another person's trial scores"
  expect broken_rule(:director, db => try_score(edit db, "bo", each("ann", "bo"))) == rule
  expect broken_rule(:director, db => try_score(edit db, "ann", "bo")) == rule
  expect broken_rule(:director, db => db.trials.remove(("cup", "ab", "cy"))) == rule
  expect broken_rule(:director, db => db.remove_game("cup", "ab")) is none
}

fn end_play(edit db: State, id: Str) {
  db.tournaments.put(id, Tournament { title: "Cup", play: :ended([]) })
}

// The example without its unplayed game, and with play ended.
fn ended_example() -> State {
  var db = example()
  db.remove_game("cup", "ab")
  end_play(edit db, "cup")
  db
}

test "play only ends once every game has a score" {
  expect broken_rule(:director, db => end_play(edit db, each("cup", "empty")))
    == "play only ends once every game has a score"
  expect broken_rule(:director, db => { db = ended_example() }) is none
}

test "no team or game comes or goes while play is ended" {
  (ended, rule) = (ended_example(), "no team or game comes or goes while play is ended")
  expect broken_rule_in(ended, :director, db => db.teams.put(("cup", "e"), Team { name: "e" }))
    == rule
  expect broken_rule_in(ended, :director, db => db.teams.remove(("cup", "c"))) == rule
  expect broken_rule_in(ended, :director, db => db.games.put(("cup", "ac"), game("a", "c"))) == rule
  expect broken_rule_in(ended, :director, db => db.remove_tournament("cup")) is none
}

test "no score is cleared while play is ended" {
  (ended, cleared) = (ended_example(), ScoreEntry { ..entry("ann"), score: none })
  expect broken_rule_in(ended, :official, db => db.add_entry("cup", "bd", entry("ann"))) is none
  expect broken_rule_in(ended, :official, db => db.add_entry("cup", "bd", cleared))
    == "no score is cleared while play is ended"
}

test "only a director ends or reopens play, even while earlier draws await conversion" {
  rule = "only a director sets up a tournament"
  expect broken_rule_in(ended_example(), :official, db => db.set_play("cup", :open)) == rule
  var saved = ended_example()
  saved.set_play("cup", :open)
  expect broken_rule_in(saved, :official, db => end_play(edit db, "cup")) == rule

  (unconverted, role) = (with_earlier_draw(), each(Role.coach, Role.official))
  expect broken_rule_in(unconverted, role, db => end_play(edit db, "cup")) == rule
  expect broken_rule_in(unconverted, role, db => db.set_play("cup", :ended([]))) == rule
  expect broken_rule_in(unconverted, role, db => db.tournaments.put("cup", Tournament {
    title: each("Cup", "Shield"),
  })) == rule
}

fn with_earlier_draw() -> State {
  var db = ended_example()
  db.tournaments.put("cup", Tournament {
    title: "Cup",
    earlier_draws: [records.Draw { order: ["a", "c"] }],
  })

  db
}

test "the server's own conversion needs no director, and can change nothing else" {
  (saved, rule) = (with_earlier_draw(), "only a director sets up a tournament")
  expect broken_rule_in(saved, :coach, db => db.convert_draws("cup", :ended([]))) is none
  expect broken_rule_in(ended_example(), :coach, db => db.convert_draws("cup", :open)) == rule
  expect broken_rule_in(saved, :coach, db => {
    db.convert_draws("cup", :open)
    db.tournaments.put("cup", Tournament { title: "Shield" })
  }) == rule
}

// ## Pools

fn set_pool_count(edit db: State, pool_count: Int) {
  _ = db.tournaments.update("cup", it => { it.format = Format { pool_count } })
}

fn move_team(edit db: State, id: Str, pool: Pool) {
  _ = db.teams.update(("cup", id), team => { team.pool = pool })
}

// The team that has no game is alone in Pool B.
fn in_two_pools(take db: State) -> State {
  set_pool_count(edit db, 2)
  move_team(edit db, "c", :b)
  db
}

test "a team's pool exists" {
  (saved, rule) = (in_two_pools(example()), "a team's pool exists")
  expect broken_rule_in(saved, :director, db => move_team(edit db, "c", :a)) is none
  expect broken_rule_in(saved, :director, db => move_team(edit db, "c", :c)) == rule
  expect broken_rule_in(saved, :director, db => set_pool_count(edit db, 1)) == rule
}

test "a game is within one pool" {
  (saved, rule) = (in_two_pools(example()), "a game is within one pool")
  expect broken_rule_in(saved, :director, db => db.games.put(("cup", "ac"), game("a", "c"))) == rule
  expect broken_rule_in(saved, :director, db => move_team(edit db, each("a", "d"), :b)) == rule
}

test "the pools don't change while play is ended" {
  (saved, rule) = (in_two_pools(ended_example()), "the pools don't change while play is ended")
  expect broken_rule_in(saved, :director, db => move_team(edit db, "c", :a)) == rule
  expect broken_rule_in(saved, :director, db => set_pool_count(edit db, 4)) == rule
}

// ## The knockout

// B have beaten d, so the places are b, then a and c level, and then d. A have won the draw.
fn ready_example() -> State {
  var db = ended_example()
  db.set_play("cup", :ended([records.Draw { order: ["a", "c"] }]))
  _ = db.tournaments.update("cup", it => { it.format = Format { knockout_size: 4 } })
  db
}

fn started_example() -> State {
  var db = ready_example()
  db.set_seeds("cup", ["b", "a", "c", "d"])
  db
}

test "a knockout's seeds are those of its ended pools" {
  (ready, started) = (ready_example(), started_example())
  rule = "a knockout's seeds are those of its ended pools"
  expect broken_rule_in(ready, :director, db => { db = started_example() }) is none
  expect broken_rule_in(ready, :director, db => db.set_seeds("cup", ["b", "c", "a", "d"])) == rule
  expect broken_rule_in(ready, :director, db => db.set_seeds("cup", ["b", "a"])) == rule
  expect broken_rule_in(started, :director, db => db.set_play("cup", each(:open, :ended([]))))
    == rule
  expect broken_rule_in(started, :official, db => db.add_entry("cup", "bd", entry("ann", home: 4)))
    is none
  expect broken_rule_in(started, :official, db => db.add_entry("cup", "bd", entry("ann", home: 2)))
    == rule
}

const any_time = KnockoutSlot { when: records.When {} }

fn knockout_entry(home: Str, away: Str, official_id: Str = "ann") -> KnockoutEntry {
  teams = TeamIds { home, away }
  score = KnockoutScore { goals: Score { home: 1, away: 0 } }
  KnockoutEntry { teams, names: names_of(teams), score, official_id, at: Moment.epoch() }
}

// B have beaten d, a have beaten c, and b have won the final.
fn finished_example() -> State {
  var db = started_example()
  db.add_knockout_entry("cup", :semifinal_1, knockout_entry("b", "d"))
  db.add_knockout_entry("cup", :semifinal_2, knockout_entry("a", "c"))
  db.add_knockout_entry("cup", :final, knockout_entry("b", "a"))
  db.knockout_times.put(("cup", Stage.final.number), any_time)
  db
}

fn broken_by_entry(role: Role, stage: Stage, entry: KnockoutEntry) -> Text? {
  broken_rule_in(finished_example(), role, db => db.add_knockout_entry("cup", stage, entry))
}

test "a knockout score is for the teams that its game has" {
  rule = "a knockout score is for the teams that its game has"
  expect broken_by_entry(:official, :bronze, knockout_entry("d", "c")) is none
  expect broken_by_entry(:official, :bronze, knockout_entry("c", "d")) == rule
  expect broken_by_entry(:official, :quarterfinal_1, knockout_entry("d", "c")) == rule

  score = each(none, some(KnockoutScore { goals: Score { home: 0, away: 1 } }))
  expect broken_by_entry(:official, :semifinal_1, KnockoutEntry {
    ..knockout_entry("b", "d"),
    score,
  }) == rule

  expect broken_rule_in(finished_example(), :director, db => db.set_seeds("cup", [])) == rule
}

test "the rules for a pool's games and scores hold for the knockout's too" {
  (saved, entry) = (finished_example(), knockout_entry("d", "c"))
  unsigned = "only an official enters a score, in their own name"
  expect broken_by_entry(:coach, :bronze, entry) == unsigned
  expect broken_by_entry(:official, :bronze, KnockoutEntry { ..entry, official_id: "bo" })
    == unsigned
  expect broken_rule_in(saved, :official, db => db.knockout_times.put(("cup", 7), any_time))
    == "only a director sets up a tournament"
  expect broken_rule_in(saved, :director, db => db.knockout_scores.remove(("cup", 8, 1)))
    == "a game's history is never rewritten"
  expect broken_rule_in(saved, :official, db => db.knockout_scores.put(("cup", 7, 2), entry))
    == "a game's revisions count up from 1"
  expect broken_rule_in(saved, :director, db => db.knockout_times.put(("gone", 8), any_time))
    == "a knockout's tournament exists"
  expect broken_rule_in(saved, :official, db => {
    try_score(edit db, "ann", "ann")
    db.add_knockout_entry("cup", :bronze, entry)
  }) == "trying a score changes nothing that's official"

  expect broken_rule_in(saved, :director, db => db.remove_tournament("cup")) is none
}

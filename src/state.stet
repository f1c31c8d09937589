// The server's tables, and then the rules that every change to them has to follow.
import unicode
import server/members
import server/private_rows { Private }
import server/saved_state
import server/store
import ../share/score { Score }
import ../share/stage { Stage }
import ./bracket
import ./invariants
import ./records {
  Game, KnockoutEntry, KnockoutSlot, Play, ScoreEntry, Team, Tournament, TrialScore, UserName,
}
import ./roles { Role }
import ./seeding

// A tournament's id, and then the id of one of its teams or games.
pub type Key = (Text, Text)

pub data TeamIndexes { name: store.Index<(Text, Text)> }

// Two teams with one name couldn't be told apart in a sentence.
pub TeamIndexes is store.Indexes<Key, Team> {
  fn add_keys(edit self, key: Key, team: Team) {
    @name.add_unique((copy key.0, unicode.name_key(team.name)))
  }
}

pub type State {
  // By user id. These are shown to others, and email addresses aren't.
  pub names: store.Table<Text, UserName> = store.Table(),
  pub tournaments: store.Table<Text, Tournament> = store.Table(),  // by id
  pub teams: store.Table<Key, Team, store.InMemory, TeamIndexes> = store.Table(),
  pub games: store.Table<Key, Game> = store.Table(),

  // By tournament, game and revision, which counts from 1. Only `add_entry` adds to it.
  pub readonly scores: store.Table<(Text, Text, Int), ScoreEntry> = store.Table(),

  // By tournament, game and the user who tried the score.
  pub trials: store.Table<(Text, Text, Text), Private<TrialScore>> = store.Table(),

  // The knockout has tables of its own, which no pool's standings read. They go by tournament and
  // then by a stage's number, and are kept if it's canceled.
  pub knockout_times: store.Table<(Text, Int), KnockoutSlot> = store.Table(),

  // A key ends with the revision, which counts from 1. Only `add_knockout_entry` adds to it.
  pub readonly knockout_scores: store.Table<(Text, Int, Int), KnockoutEntry> = store.Table(),

  // Only `convert_draws` adds to this, which is how the rules tell its change from a request's.
  conversions: Int = 0,
}

pub State is store.Tables

// Claims read the rows with these four, and not with the code's own helpers below.
pub spec fn State.history_size(self, game: Key) -> Int { @scores.count_in(:under(game)) }

pub spec fn State.last_score(self, game: Key) -> Score? {
  size = @history_size(game)
  if size > Int.max_value() { return none }  // A proof's numbers have no limit, but a key's do.
  (try @scores.row((game.0, game.1, size))).score
}

pub spec fn State.is_saved_as_ended(self, id: Str) -> Bool {
  @tournaments.row(id)?.play is some(:ended(_))
}

pub spec fn State.has_every_score(self, id: Str) -> Bool {
  @games.count_in(:under(id)) > 0 and every game_id: Text {
    if @games.row((id, game_id)) is not none { @last_score((id, game_id)) is not none }
  }
}

pub fn State.has_play_ended(self, tournament_id: Str) -> Bool {
  @tournaments.get(tournament_id)?.play is some(:ended(_))
}

pub fn State.seeds(self, tournament_id: Str) -> List<Text> {
  @tournaments.get(tournament_id)?.seeds else []
}

pub fn State.has_knockout_started(self, tournament_id: Str) -> Bool {
  not @seeds(tournament_id).is_empty()
}

pub fn State.has_game(self, tournament_id: Str, team_id: Str) -> Bool {
  @games.all().under(tournament_id).values().any(game => game.involves(team_id))
}

// How many times a game's score has been entered or cleared.
pub fn State.revision(self, tournament_id: Str, game_id: Str) -> Int {
  @scores.count_under((tournament_id, game_id))
}

pub fn State.latest_entry(self, tournament_id: Str, game_id: Str) -> ScoreEntry? {
  @scores.get((tournament_id, game_id, @revision(tournament_id, game_id)))
}

// A game's official score, which is none until it has been played.
pub fn State.score(self, tournament_id: Str, game_id: Str) -> Score? {
  (try @latest_entry(tournament_id, game_id)).score
}

// Whether a tournament has a game, and every one has a score.
pub fn State.is_all_played(self, tournament_id: Str) -> Bool {
  claim result == @has_every_score(tournament_id)

  keys = @games.all().under(tournament_id).keys()
  not keys.is_empty() and keys.all(key => @score(key.0, key.1) is not none)
}

// This doesn't know what the official saw, so main.stet only lets `scores.record` call it.
pub fn State.add_entry(edit self, tournament_id: Str, game_id: Str, take entry: ScoreEntry) {
  @scores.insert((tournament_id, game_id, @revision(tournament_id, game_id) + 1), entry)
}

pub fn State.knockout_revision(self, tournament_id: Str, stage: Stage) -> Int {
  @knockout_scores.count_under((tournament_id, stage.number))
}

pub fn State.latest_knockout_entry(self, tournament_id: Str, stage: Stage) -> KnockoutEntry? {
  @knockout_scores.get((tournament_id, stage.number, @knockout_revision(tournament_id, stage)))
}

// As with `add_entry`, main.stet only lets `knockout_scores.record` call this.
pub fn State.add_knockout_entry(
  edit self,
  tournament_id: Str,
  stage: Stage,
  take entry: KnockoutEntry,
) {
  revision = @knockout_revision(tournament_id, stage) + 1
  @knockout_scores.insert((tournament_id, stage.number, revision), entry)
}

pub fn State.set_play(edit self, tournament_id: Str, play: Play) {
  _ = @tournaments.update(tournament_id, tournament => { tournament.play = play })
}

pub fn State.set_seeds(edit self, tournament_id: Str, seeds: List<Text>) {
  _ = @tournaments.update(tournament_id, tournament => { tournament.seeds = seeds })
}

// This needs no director, so routes.stet claims that no request can reach it.
pub fn State.convert_draws(edit self, tournament_id: Str, play: Play) {
  @conversions += 1
  _ = @tournaments.update(tournament_id, tournament => {
    tournament.play = play
    tournament.earlier_draws = []
  })
}

// Removes a game and the rows that belong to it.
pub fn State.remove_game(edit self, tournament_id: Str, game_id: Str) {
  @games.remove((tournament_id, game_id))
  _ = @scores.remove_range(:under((tournament_id, game_id)))
  _ = @trials.remove_range(:under((tournament_id, game_id)))
}

pub fn State.remove_tournament(edit self, id: Str) {
  @tournaments.remove(id)
  _ = @teams.remove_range(:under(id))
  _ = @games.remove_range(:under(id))
  _ = @scores.remove_range(:under(id))
  _ = @trials.remove_range(:under(id))
  _ = @knockout_times.remove_range(:under(id))
  _ = @knockout_scores.remove_range(:under(id))
}

pub const database = saved_state.Database<State>.new()

// Users sign in with an email address that they've shown is theirs. Their session is in a cookie.
pub const store_options: saved_state.Options = saved_state.Options {
  members: members.Options {
    token_transport: :cookie,
    names: :confirmed_emails,
    top_role: Role.director.rank(),  // so that a director who leaves can be removed by another
  },
}

pub State is saved_state.Stored {
  keeps_members = true
  keeps_jobs = true
  staff_role = Role.director.rank()

  // This runs after every change. If a rule is broken, nothing is saved. Those that have a
  // `proved require` are also proved for every mutation, including any that's added later.
  //
  // The rules are in six groups: who may set things up, a game's teams, scores and their history,
  // the end of play, the knockout, and trials. They have to be written out here, since the prover
  // doesn't follow a rule in a helper through the loops that add a round robin or remove a team.
  fn rules(before: State, after: State, edit tx: saved_state.Tx) {
    State {
      names,
      tournaments,
      teams,
      games,
      scores,
      trials,
      knockout_times,
      knockout_scores,
      conversions,
    } = after

    // ## Who may set things up

    is_director = tx.role >= Role.director.rank()

    only_own_name = names.all_changes(before.names, (member_id, _, _) => member_id == tx.user_id)
    tx.guard_rule("only a director can set someone else's name", only_own_name or is_director)

    // The schedule is the pools' games and the knockout's times.
    same_teams_and_schedule = teams.all_changes(before.teams, (_, _, _) => false)
      and games.all_changes(before.games, (_, _, _) => false)
      and knockout_times.all_changes(before.knockout_times, (_, _, _) => false)
    same_setup =
      same_teams_and_schedule and tournaments.all_changes(before.tournaments, (_, _, _) => false)

    // The server converts earlier draws itself, as it starts. No request can count as that.
    is_conversion = conversions != before.conversions
    only_converted = tournaments.all_changes(before.tournaments, (_, old_row, new_row) => {
      (some(was), some(now)) = (old_row, new_row) else return false
      not was.earlier_draws.is_empty()
        and now == Tournament { ..was, play: now.play, earlier_draws: [] }
    })

    kept_setup = tx.keeps_rule(
      "only a director sets up a tournament",
      is_director or same_setup or (is_conversion and same_teams_and_schedule and only_converted),
    )
    proved require kept_setup

    // ## A game's teams

    // Otherwise a score would count for teams that it wasn't entered for.
    scored_teams_stay = games.all_changes(before.games, (key, old_game, new_game) => {
      (some(was), some(now)) = (old_game, new_game) else return true
      was.teams() == now.teams()
        or (before.score(key.0, key.1) is none and after.score(key.0, key.1) is none)
    })

    kept_teams =
      tx.keeps_rule("a game's teams don't change while it has a score", scored_teams_stay)
    proved require kept_teams

    // A game whose score was cleared still has a history, which has to go on reading the same.
    same_past = games.all_changes(before.games, (key, old_game, new_game) => {
      (some(was), some(now)) = (old_game, new_game) else return true
      now == was or has_same_past(was, now, before.revision(key.0, key.1))
    })

    kept_past = tx.keeps_rule("a game's history keeps its teams", same_past)
    proved require kept_past

    has_teams = games.all_changes(before.games, (key, old_game, new_game) => {
      game = new_game else return true
      old_game?.teams() == game.teams()
        or (teams.has((key.0, game.home)) and teams.has((key.0, game.away)))
    })

    kept_has_teams = tx.keeps_rule("a game is only given teams of its tournament", has_teams)
    proved require kept_has_teams

    // ## Scores and their history

    is_official = tx.role >= Role.official.rank()
    is_signed = scores.all_changes(before.scores, (_, _, new_entry) => {
      entry = new_entry else return true
      is_official and entry.official_id == tx.user_id
    })
      and knockout_scores.all_changes(before.knockout_scores, (_, _, new_entry) => {
        entry = new_entry else return true
        is_official and entry.official_id == tx.user_id
      })

    kept_signed = tx.keeps_rule("only an official enters a score, in their own name", is_signed)
    proved require kept_signed

    history_stays = scores.all_changes(before.scores, (key, old_entry, new_entry) => {
      old_entry is none or (new_entry is none and not games.has((key.0, key.1)))
    })
      and knockout_scores.all_changes(before.knockout_scores, (key, old_entry, new_entry) => {
        old_entry is none or (new_entry is none and not tournaments.has(key.0))
      })

    kept_history = tx.keeps_rule("a game's history is never rewritten", history_stays)
    proved require kept_history

    // A director can still delete a whole tournament.
    played_games_stay = games.all_changes(before.games, (key, _, game) => {
      game is not none or before.score(key.0, key.1) is none or not tournaments.has(key.0)
    })

    kept_played = tx.keeps_rule("a game that has a score isn't removed", played_games_stay)
    proved require kept_played

    // ## The end of play

    // While play is ended every game has a score. That follows from `kept_ending`, `kept_lists` and
    // `kept_scores`.
    ends_when_played = tournaments.all_changes(before.tournaments, (id, _, _) => {
      before.has_play_ended(id) or not after.has_play_ended(id) or after.is_all_played(id)
    })

    kept_ending = tx.keeps_rule("play only ends once every game has a score", ends_when_played)
    proved require kept_ending

    same_lists = teams.all_changes(before.teams, (key, was, now) => {
      (was is none) == (now is none) or not play_stays_ended(before, after, key.0)
    })
      and games.all_changes(before.games, (key, was, now) => {
        (was is none) == (now is none) or not play_stays_ended(before, after, key.0)
      })

    kept_lists = tx.keeps_rule("no team or game comes or goes while play is ended", same_lists)
    proved require kept_lists

    none_cleared = scores.all_changes(before.scores, (key, _, new_entry) => {
      entry = new_entry else return true
      entry.score is not none or not play_stays_ended(before, after, key.0)
    })

    kept_scores = tx.keeps_rule("no score is cleared while play is ended", none_cleared)
    proved require kept_scores

    same_pools = teams.all_changes(before.teams, (key, was, now) => {
      was?.pool == now?.pool or not play_stays_ended(before, after, key.0)
    })
      and tournaments.all_changes(before.tournaments, (id, was, now) => {
        was?.format.pool_count == now?.format.pool_count or not play_stays_ended(before, after, id)
      })

    kept_pools = tx.keeps_rule("the pools don't change while play is ended", same_pools)
    proved require kept_pools

    // ## The knockout

    // This needn't look at teams or games. Play is ended, so `kept_teams`, `kept_lists` and
    // `kept_pools` leave no change to those that could move a place.
    seeds_hold = scores.all_changes(
      before.scores,
      (key, _, entry) => entry is none or keeps_seeds(before, after, key.0),
    )
      and tournaments.all_changes(before.tournaments, (id, old_row, new_row) => {
        is_only_renamed(old_row, new_row) or keeps_seeds(before, after, id)
      })

    kept_seeds = tx.keeps_rule("a knockout's seeds are those of its ended pools", seeds_hold)
    proved require kept_seeds

    // So a result stays while a game that it feeds has a score, and so do the seeds.
    is_sound = knockout_scores.all_changes(
      before.knockout_scores,
      (key, _, _) => keeps_sound(before, after, key.0),
    ) and tournaments.all_changes(before.tournaments, (id, _, _) => keeps_sound(before, after, id))

    kept_sound = tx.keeps_rule("a knockout score is for the teams that its game has", is_sound)
    proved require kept_sound

    // ## Trials

    same_scores = scores.all_changes(before.scores, (_, _, _) => false)
      and knockout_scores.all_changes(before.knockout_scores, (_, _, _) => false)
    saves_no_trial = trials.all_changes(before.trials, (_, _, trial) => trial is none)
    kept_apart = tx.keeps_rule(
      "trying a score changes nothing that's official",
      saves_no_trial or (same_setup and same_scores),
    )
    proved require kept_apart

    only_own_trials = trials.all_changes(before.trials, (key, _, new_trial) => {
      match new_trial {
        some(trial) => key.2 == tx.user_id and trial.owner == tx.user_id
        none => key.2 == tx.user_id or not games.has((key.0, key.1))
      }
    })

    kept_trials = tx.keeps_rule("nobody changes another person's trial scores", only_own_trials)
    proved require kept_trials
  }

  // These are true of all the rows, and a release tests them on the rows that it starts with.
  fn invariants(before: State, after: State, edit checks: saved_state.Checks) {
    checks.guard_rule(
      "a team's tournament exists",
      invariants.teams_have_tournaments(before, after),
    )
    checks.guard_rule(
      "a game's teams are in its tournament",
      invariants.games_have_teams(before, after),
    )
    checks.guard_rule("a team's pool exists", invariants.teams_have_pools(before, after))
    checks.guard_rule("a game is within one pool", invariants.games_are_within_pools(before, after))
    checks.guard_rule("a score's game exists", invariants.scores_have_games(before, after))
    checks.guard_rule(
      "a knockout's tournament exists",
      invariants.knockouts_have_tournaments(before, after),
    )
    checks.guard_rule("a trial score's game exists", invariants.trials_have_games(before, after))
    checks.guard_rule(
      "a game's revisions count up from 1",
      invariants.revisions_count_up(before, after),
    )
  }
}

// ## What the rules use

fn has_same_past(was: Game, now: Game, latest: Int) -> Bool {
  every revision in 0..=latest { now.teams_at(revision) == was.teams_at(revision) }
}

fn play_stays_ended(before: State, after: State, tournament_id: Str) -> Bool {
  before.has_play_ended(tournament_id) and after.has_play_ended(tournament_id)
}

fn is_only_renamed(old_row: Tournament?, new_row: Tournament?) -> Bool {
  (some(was), some(now)) = (old_row, new_row) else return false
  now == Tournament { ..was, title: now.title }
}

fn keeps_seeds(before: State, after: State, tournament_id: Str) -> Bool {
  seeding.holds(after, tournament_id) or not seeding.holds(before, tournament_id)
}

fn keeps_sound(before: State, after: State, tournament_id: Str) -> Bool {
  bracket.is_sound(after, tournament_id) or not bracket.is_sound(before, tournament_id)
}

// The knockout, which a director starts from the pool tables and anyone can follow.
import calls { Edit }
import server/backend { Tx }
import ../share/format { Format }
import ../share/listed { ListedTeam }
import ../share/score { KnockoutScore }
import ../share/stage { Source, Stage }
import ../share/words
import ./access
import ./bracket
import ./knockout_scores
import ./knockout_spec { due_teams, history_size, last_score, loser, winner }
import ./league
import ./records { KnockoutSlot, When }
import ./roles { Role }
import ./seeding { Berth, Pairing, Seed }
import ./state { State }
import ./table_spec { is_team }
import ./teams

pub data KnockoutGame {
  key stage: Stage,
  home: Berth,
  away: Berth,
  when: When,
  score: KnockoutScore?,
  revision: Int,
}

// Each is none until its game has a score.
pub data Medals { gold: ListedTeam?, silver: ListedTeam?, bronze: ListedTeam? }

pub data Knockout {
  pairings: List<Pairing>,    // There are none once it has started,
  games: List<KnockoutGame>,  // and none of these until then.
  progress: Text,
  latest_result: Text?,
  medals: Medals,
}

export query follow(db: State, tournament_id: Text) -> Knockout by anyone {
  claim if succeeds { result.medals == medals(db, tournament_id) }
  claim if succeeds {
    every it in result.games { it == game(db, tournament_id, it.stage) }
  }

  format = access.tournament(db, tournament_id).format
  is_waiting = format.knockout_size > 0 and not db.has_knockout_started(tournament_id)
  Knockout {
    pairings: if is_waiting {
      seeding.first_pairings(league.official(db, tournament_id))
    } else {
      []
    },
    games: games(db, tournament_id),
    progress: progress(db, tournament_id) else "This tournament has no knockout.",
    latest_result: latest_result(db, tournament_id),
    medals: medals(db, tournament_id),
  }
}

fn stages(db: State, tournament_id: Str) -> List<Stage> {
  Stage.all.filter(stage => bracket.sources(db, tournament_id, stage) is not none)
}

pub fn games(db: State, tournament_id: Text) -> List<KnockoutGame> {
  stages(db, tournament_id).map(stage => game(db, tournament_id, stage))
}

// This is none if there's no knockout.
pub fn progress(db: State, tournament_id: Str) -> Text? {
  if access.tournament(db, tournament_id).format.knockout_size == 0 { return none }
  if not db.has_knockout_started(tournament_id) { return "The knockout hasn't started." }
  listed = stages(db, tournament_id)
  played = listed.count(stage => bracket.score(db, tournament_id, stage) is not none)
  if played == listed.size { return "The knockout is over." }
  "{played} of {listed.size.with_noun("knockout game", "knockout games")} played."
}

// The score that was entered or corrected last.
fn latest_result(db: State, tournament_id: Str) -> Text? {
  entries = Stage.all.filter_map(stage => db.latest_knockout_entry(tournament_id, stage))
  entry = try entries.filter(it => it.score is not none).sorted_by(it => it.at).pop()
  knockout_scores.spoken_result(db, tournament_id, entry)
}

pub fn medals(db: State, tournament_id: Str) -> Medals {
  claim if succeeds {
    result.gold?.id == winner(db, tournament_id, :final)
      and result.silver?.id == loser(db, tournament_id, :final)
      and result.bronze?.id == winner(db, tournament_id, :bronze)
  }

  Medals {
    gold: team_from(db, tournament_id, :winner(:final)),
    silver: team_from(db, tournament_id, :loser(:final)),
    bronze: team_from(db, tournament_id, :winner(:bronze)),
  }
}

fn team_from(db: State, tournament_id: Str, source: Source) -> ListedTeam? {
  teams.listed(db, tournament_id, try bracket.team_from(db, tournament_id, source))
}

export query game(db: State, tournament_id: Text, stage: Stage) -> KnockoutGame by anyone {
  claim if succeeds {
    (result.home.team?.id, result.away.team?.id) == due_teams(db, tournament_id, stage)
      and result.stage == stage
      and result.score == last_score(db, tournament_id, stage)
      and result.revision == history_size(db, tournament_id, stage)
  }

  claim if succeeds and result.home.team is some(team) { is_team(db, tournament_id, team) }
  claim if succeeds and result.away.team is some(team) { is_team(db, tournament_id, team) }

  (home, away) = access.knockout_game(db, tournament_id, stage)
  KnockoutGame {
    stage,
    home: berth(db, tournament_id, home),
    away: berth(db, tournament_id, away),
    when: when(db, tournament_id, stage),
    score: bracket.score(db, tournament_id, stage),
    revision: db.knockout_revision(tournament_id, stage),
  }
}

fn berth(db: State, tournament_id: Str, source: Source) -> Berth {
  team = team_from(db, tournament_id, source)
  (stage, role, verb, other_source) = match source {
    :seed(number) => return seeding.berth(access.tournament(db, tournament_id).format, number, team)
    :winner(earlier) => (earlier, "winner", "beat", Source.loser(earlier))
    :loser(earlier) => (earlier, "loser", "lost to", Source.winner(earlier))
  }

  (some(known), some(other)) = (team, team_from(db, tournament_id, other_source))
    else return Berth { team, description: "the {role} of {stage.phrase}" }
  Berth { team, description: "{known.name}, who {verb} {other.name}" }
}

fn when(db: State, tournament_id: Str, stage: Stage) -> When {
  db.knockout_times.get((tournament_id, stage.number))?.when else When {}
}

export mutation schedule(
  edit db: State,
  edit tx: Tx,
  tournament_id: Text,
  stage: Stage,
  change: Edit<When>,
) -> When {
  access.permit(tx, :direct)
  _ = access.knockout_game(db, tournament_id, stage)
  chosen = change.over(when(db, tournament_id, stage))
  db.knockout_times.put((tournament_id, stage.number), KnockoutSlot { when: chosen })
  chosen
}

export mutation start(edit db: State, edit tx: Tx, tournament_id: Text) {
  claim if succeeds { db.has_knockout_started(tournament_id) }

  access.permit(tx, :direct)
  official = league.official(db, tournament_id)
  if db.has_knockout_started(tournament_id) { return }
  if official.format.knockout_size == 0 { fail calls.invalid("This tournament has no knockout.") }
  if official.play is :open {
    fail calls.invalid("The knockout can't start until play has ended.")
  }

  seeds = seeding.seeds(official)
  if seeds.first_where(seed => seed.team_id is none) is some(seed) {
    fail calls.invalid("The knockout can't start, since {why_unsettled(official.format, seed)}.")
  }

  db.set_seeds(tournament_id, seeds.filter_map(seed => copy seed.team_id))
  seeding.check_holds(db, tournament_id)
}

fn why_unsettled(format: Format, seed: Seed) -> Text {
  place = "{words.ordinal(seed.place)} place{words.in_pool(format.name_of(seed.pool))}"
  if seed.level.is_empty() { return "there are too few teams to fill {place}" }
  "{words.list(seed.level)} have to draw lots for {place}"
}

export mutation cancel(edit db: State, edit tx: Tx, tournament_id: Text) {
  claim succeeds
    == (tx.role >= Role.director.rank()
      and (old db).tournaments.has(tournament_id)
      and every stage: Stage { last_score(old db, tournament_id, stage) is none })
  claim if succeeds { not db.has_knockout_started(tournament_id) }

  access.permit(tx, :direct)
  _ = access.tournament(db, tournament_id)
  if Stage.all.first_where(it => bracket.score(db, tournament_id, it) is not none) is some(played) {
    fail calls.invalid("The knockout can't be canceled, since {played.phrase} has a score.")
  }

  db.set_seeds(tournament_id, [])
}

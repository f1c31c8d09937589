// The knockout, which a director starts from the pool tables and anyone can follow.
import calls { Edit }
import server/backend { Tx }
import ../share/format { Format }
import ../share/score { KnockoutScore }
import ../share/stage { Source, Stage }
import ../share/words
import ./access
import ./bracket
import ./league
import ./records { KnockoutSlot, When }
import ./seeding { Berth, Seed }
import ./state { State }
import ./teams

pub data KnockoutGame {
  key stage: Stage,
  home: Berth,
  away: Berth,
  when: When,
  score: KnockoutScore?,
  revision: Int,
}

export query game(db: State, tournament_id: Text, stage: Stage) -> KnockoutGame by anyone {
  (home, away) = access.knockout_game(db, tournament_id, stage)
  KnockoutGame {
    stage,
    home: berth(db, tournament_id, home),
    away: berth(db, tournament_id, away),
    when: when(db, tournament_id, stage),
    score: bracket.score(db, tournament_id, stage),
    revision: db.knockout_revision(tournament_id, stage),
  }
}

fn berth(db: State, tournament_id: Str, source: Source) -> Berth {
  team = bracket.team_from(db, tournament_id, source).map(id => teams.listed(db, tournament_id, id))
  (stage, role, verb, other_source) = match source {
    :seed(number) => return seeding.berth(access.tournament(db, tournament_id).format, number, team)
    :winner(earlier) => (earlier, "winner", "beat", Source.loser(earlier))
    :loser(earlier) => (earlier, "loser", "lost to", Source.winner(earlier))
  }

  (some(known), some(other_id)) = (team, bracket.team_from(db, tournament_id, other_source))
    else return Berth { team, description: "the {role} of {stage.phrase}" }
  other = access.team(db, tournament_id, other_id)
  Berth { team, description: "{known.name}, who {verb} {other.name}" }
}

fn when(db: State, tournament_id: Str, stage: Stage) -> When {
  db.knockout_times.get((tournament_id, stage.number))?.when else When {}
}

export mutation schedule(edit db: State, edit tx: Tx, tournament_id: Text, stage: Stage, change: Edit<When>) -> When {
  access.permit(tx, :direct)
  _ = access.knockout_game(db, tournament_id, stage)
  chosen = change.over(when(db, tournament_id, stage))
  db.knockout_times.put((tournament_id, stage.number), KnockoutSlot { when: chosen })
  chosen
}

export mutation start(edit db: State, edit tx: Tx, tournament_id: Text) {
  access.permit(tx, :direct)
  official = league.official(db, tournament_id)
  if db.has_started(tournament_id) { return }
  if official.format.knockout_size == 0 { fail calls.invalid("This tournament has no knockout.") }
  if official.play is :open {
    fail calls.invalid("The knockout can't start until play has ended.")
  }

  seeds = seeding.seeds(official)
  if seeds.first_where(seed => seed.team_id is none) is some(seed) {
    fail calls.invalid("The knockout can't start, since {why_unsettled(official.format, seed)}.")
  }

  db.set_seeds(tournament_id, seeds.filter_map(seed => copy seed.team_id))
  seeding.check_holds(db, tournament_id)
}

fn why_unsettled(format: Format, seed: Seed) -> Text {
  place = "{words.ordinal(seed.place)} place{words.in_pool(format.name_of(seed.pool))}"
  if seed.level.is_empty() { return "there are too few teams to fill {place}" }
  "{words.list(seed.level)} have to draw lots for {place}"
}

export mutation cancel(edit db: State, edit tx: Tx, tournament_id: Text) {
  access.permit(tx, :direct)
  _ = access.tournament(db, tournament_id)
  if Stage.all.first_where(it => bracket.score(db, tournament_id, it) is not none) is some(played) {
    fail calls.invalid("The knockout can't be canceled, since {played.phrase} has a score.")
  }

  db.set_seeds(tournament_id, [])
}

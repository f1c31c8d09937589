// The steps that start, cancel and score the knockout.
import calls { Seen }
import ../../share/pairs { TeamIds }
import ../../share/score { KnockoutScore, Score, Side }
import ../../share/stage { Stage }
import ../knockout
import ../knockout_scores
import ../model
import ../roles { Role }
import ../scores { Sight }
import ./run { Run }

pub fn start_knockout(edit run: Run, role: Role) {
  is_allowed = role is :director
    and run.paper.is_ended
    and run.paper.knockout_size > 0
    and not run.paper.seeds().has(none)
  if run.send(role, is_allowed, (edit db, edit tx, id) => knockout.start(edit db, edit tx, id)) {
    run.has_knockout_started = true
  }
}

pub fn cancel_knockout(edit run: Run, role: Role) {
  is_allowed = role is :director and run.paper.knockout_scores.size == 0
  if run.send(role, is_allowed, (edit db, edit tx, id) => knockout.cancel(edit db, edit tx, id)) {
    run.has_knockout_started = false
  }
}

// Now and then a level score has no winner on extra throws, or another score has one.
pub fn enter_knockout_score(edit run: Run, role: Role) {
  goals = model.random_score(edit run.rng, 2)
  is_level = goals.home == goals.away
  side = if is_level == run.rng.chance(0.9) { run.rng.choice(Side.all) } else { none }
  save_score(edit run, role, Typed { goals, side })
}

pub fn clear_knockout_score(edit run: Run, role: Role) { save_score(edit run, role, none) }

data Typed { goals: Score, side: Side? }

// A change is allowed if it leaves every other game that has a score with the teams that it had.
fn save_score(edit run: Run, role: Role, typed: Typed?) {
  meetings = run.paper.meetings()
  next = meetings.first_where(it => not run.paper.knockout_scores.has(it.name))
  meeting = (if run.rng.chance(0.3) { next } else { run.rng.choice(meetings) }) else return
  stage = Stage.from_name(meeting.name) else panic("it's named as a stage")

  var changed = copy run.paper, is_valid = true
  _ = changed.knockout_scores.swap_remove(meeting.name)
  if typed is some(Typed { goals, side }) {
    is_valid = (goals.home == goals.away) == (side is not none)
    if is_valid {
      changed.knockout_scores[meeting.name] = KnockoutScore { goals, extra_throws: side }
    }
  }

  // Now and then the screen is a revision behind, or has another team.
  (is_behind, is_mistaken) = (run.rng.chance(0.05), run.rng.chance(0.05))
  away = if is_mistaken { meeting.home } else { meeting.away }
  seen = Seen.of(Sight {
    teams: TeamIds { home: run.team_id(meeting.home else ""), away: run.team_id(away else "") },
    revision: (run.knockout_revisions.get(meeting.name) else 0) - Int(is_behind),
  })

  later = changed.meetings()
  is_allowed = role is not :coach
    and run.has_knockout_started
    and is_valid
    and not is_behind
    and not is_mistaken
    and meeting.home is not none
    and meeting.away is not none
    and meetings.all(it => later.has(it) or not run.paper.knockout_scores.has(it.name))
  is_saved = run.send(role, is_allowed, (edit db, edit tx, id) => match typed {
    some(it) => knockout_scores.enter(edit db, edit tx, id, stage, seen, it.goals, it.side)
    none => knockout_scores.clear(edit db, edit tx, id, stage, seen)
  })

  if is_saved and changed.knockout_scores != run.paper.knockout_scores {
    run.knockout_revisions.get_or_insert(meeting.name, 0) += 1
    run.paper = changed
  }
}

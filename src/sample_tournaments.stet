// Made-up tournaments that a director can load, to see the tiebreaks and a knockout at work. To add
// one, write it here and list it in `samples`. No proof depends on what's in that list, but the
// button in site/src/home_screen.stet says how many there are.
import ../share/format { Format }
import ../share/listed { Round, TeamName }
import ../share/score { KnockoutScore, Score }
import ../share/stage { Stage }
import ../share/tiebreak { TiebreakOrder, usual_order }
import ./records { Title }

// The teams are dealt into the pools in order, so the first few are in Pool A.
pub data Sample {
  title: Title,
  tiebreaks: TiebreakOrder = usual_order,
  format: Format = Format {},
  teams: List<TeamName>,
  fixtures: List<Fixture>,
  progress: Progress,
}

// `home` and `away` are positions in the list of teams. There's a round each day, and the fifth is
// on the day of loading.
pub data Fixture { round: Round, home: Int, away: Int, score: Score? = none }

pub type Progress = in_play | ended | in_knockout(List<KnockoutFixture>)

pub data KnockoutFixture { stage: Stage, days_ahead: Int, hour: Int, score: KnockoutScore? = none }

pub const samples: List<Sample> = [youth_festival, regional_open, national_championship]

fn played(round: Round, home: Int, away: Int, goals: (Int, Int)) -> Fixture {
  Fixture { round, home, away, score: Score { home: goals.0, away: goals.1 } }
}

// It's over, and nothing separates the second team from the third.
const youth_festival = Sample {
  title: "Sample: Youth Festival",
  teams: ["Lakeside", "Maple Hill", "Cedar Park", "Westfield"],
  fixtures: [
    played(1, 0, 3, (9, 1)), played(1, 1, 2, (4, 4)),
    played(2, 0, 1, (6, 2)), played(2, 2, 3, (7, 3)),
    played(3, 2, 0, (2, 6)), played(3, 3, 1, (3, 7)),
  ],
  progress: :ended,
}

// With a round to go, three teams are level at the top, and it takes a restart to separate them.
const regional_open = Sample {
  title: "Sample: Regional Open",
  tiebreaks: [:head_to_head, :goal_difference, :goals_scored],
  teams: [
    "Harbor Bells", "Granite City", "Northern Lights", "Riverside Rollers", "Prairie Thunder",
    "Bay Echoes",
  ],
  fixtures: [
    played(1, 0, 5, (8, 5)), played(1, 1, 4, (8, 3)), played(1, 2, 3, (7, 5)),
    played(2, 0, 4, (7, 3)), played(2, 5, 3, (4, 11)), played(2, 1, 2, (6, 4)),
    played(3, 0, 3, (5, 7)), played(3, 4, 2, (4, 10)), played(3, 5, 1, (2, 9)),
    played(4, 0, 2, (4, 6)), played(4, 3, 1, (5, 4)), played(4, 4, 5, (6, 6)),
    Fixture { round: 5, home: 0, away: 1 },
    Fixture { round: 5, home: 2, away: 5 },
    Fixture { round: 5, home: 3, away: 4 },
  ],
  progress: :in_play,
}

// The first semifinal has gone to extra throws, and the medals are decided tomorrow.
const national_championship = Sample {
  title: "Sample: National Championship",
  format: Format { pool_count: 2, knockout_size: 4 },
  teams: [
    "Capital Chimes", "Eastport", "Highland Hawks", "Southern Stars",
    "Coastal Comets", "Iron Valley", "Midland Foxes", "Western Waves",
  ],
  fixtures: [
    played(1, 0, 3, (8, 4)), played(1, 1, 2, (3, 7)), played(1, 4, 7, (5, 5)),
    played(1, 5, 6, (9, 2)), played(2, 0, 2, (6, 5)), played(2, 3, 1, (4, 4)),
    played(2, 4, 6, (6, 1)), played(2, 7, 5, (3, 6)), played(3, 0, 1, (10, 3)),
    played(3, 2, 3, (8, 2)), played(3, 4, 5, (2, 4)), played(3, 6, 7, (4, 7)),
  ],
  progress: :in_knockout([
    KnockoutFixture {
      stage: :semifinal_1,
      days_ahead: 0,
      hour: 10,
      score: KnockoutScore { goals: Score { home: 5, away: 5 }, extra_throws: :away },
    },
    KnockoutFixture { stage: :semifinal_2, days_ahead: 0, hour: 18 },
    KnockoutFixture { stage: :bronze, days_ahead: 1, hour: 13 },
    KnockoutFixture { stage: :final, days_ahead: 1, hour: 15 },
  ]),
}

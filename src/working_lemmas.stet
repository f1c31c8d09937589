// Proves that a tie's working agrees with the table beside it.
import ../share/tiebreak { Tiebreak }
import ./entrant { Entrant }
import ./ranking { Test }
import ./ranking_spec { are_inseparable, is_block_of, last_group, level_with, stands_above }
import ./working { groups_tried, level_on_points, split }

// The order that a step gives is the table's, and teams that a step leaves for lots share a place.
pub proof fn agrees_with_table(
  order: [Tiebreak],
  teams: [Entrant],
  tied: [Entrant],
  group: [Entrant],
) {
  require level_on_points(teams).has(tied) and groups_tried(order, tied).has(group)
  claim match ranking.deciding_test(order, group) {
    some(test) => every i, lower in split(test, group) {
      every upper in split(test, group)[..i] {
        every a in upper {
          every b in lower { stands_above(order, teams, a, b) }
        }
      }
    }
    none => every a in group {
      every b in group { are_inseparable(order, teams, a, b) }
    }
  }

  prove every team in teams { is_block_of(order, teams, level_with(:points, teams, team)) } by {
    points_come_first(order, teams, team)
  }

  prove is_block_of(order, teams, group)
}

// For any two teams that are level on points, the working reaches the group that their sentence in
// the table is about.
pub proof fn reaches_every_verdict(order: [Tiebreak], teams: [Entrant], a: Entrant, b: Entrant) {
  require teams.has(a) and teams.has(b) and a != b and a.points() == b.points()

  spec tied = level_with(:points, teams, a)
  claim level_on_points(teams).has(tied)
  claim if groups_tried(order, tied) returns groups { groups.has(last_group(order, teams, a, b)) }

  prove tied.has(a) and tied.has(b)
}

proof fn points_come_first(order: [Tiebreak], teams: [Entrant], team: Entrant) {
  require teams.has(team)

  spec tied = level_with(:points, teams, team)
  claim ranking.deciding_test(order, teams) == some(Test.points) or identical(tied, teams)
  claim is_block_of(order, teams, tied)
}

// All that a table is worked out from. The official standings and a coach's trial differ only in
// the games that they put here.
import ../share/tiebreak { TiebreakOrder }
import ./access
import ./entrant { Entrant, Played }
import ./games { ListedGame }
import ./records { Draw }
import ./state { State }
import ./teams { ListedTeam }

pub data League {
  tiebreaks: TiebreakOrder,
  teams: List<ListedTeam>,
  games: List<ListedGame>,
  draws: List<Draw> = [],
}

pub fn official(db: State, tournament_id: Str) -> League {
  tournament = access.tournament(db, tournament_id)
  var official = League {
    tiebreaks: tournament.tiebreaks,
    teams: teams.in_tournament(db, tournament_id),
    games: games.in_tournament(db, tournament_id),
  }

  // A game that's still to be played may yet separate teams that have drawn lots.
  if official.is_finished() { official.draws = tournament.draws }
  official
}

pub fn League.entrants(self) -> List<Entrant> {
  played = @games.filter_map(game => {
    Played { home: game.home.id, away: game.away.id, score: try game.score }
  })

  @teams.map(team => {
    draw = @draws.first_where(it => it.order.has(team.id))?.order else []
    Entrant { ..Entrant(team.id, team.name, played), draw }
  })
}

pub fn League.played_count(self) -> Int { @games.count(game => game.score is not none) }

pub fn League.is_finished(self) -> Bool { 0 < @games.size == @played_count() }

pub fn League.progress(self) -> Text {
  if @games.is_empty() { return "No games have been listed yet." }
  if @is_finished() { return "Every game has been played." }
  "{@played_count()} of {@games.size.with_noun("game", "games")} played."
}

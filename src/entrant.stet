// A team and its results, which is all that the ranking needs to know about it.
import ../share/score { Goals, Score }
import ./ranking_spec { points_for }

// A game that has a score. `home` and `away` are teams' ids.
pub data Played { home: Text, away: Text, score: Score }

// One game, from one team's side.
pub data Result { opponent: Text, scored: Goals, conceded: Goals }

pub fn Result.is_win(self) -> Bool { @scored > @conceded }
pub fn Result.is_tie(self) -> Bool { @scored == @conceded }
pub fn Result.is_loss(self) -> Bool { @scored < @conceded }

pub fn Result.points(self) -> Int {
  if @is_win() { 3 } else if @is_tie() { 1 } else { 0 }
}

fn Played.result_for(self, team_id: Str) -> Result? {
  if team_id == @home {
    return Result { opponent: @away, scored: @score.home, conceded: @score.away }
  }

  if team_id == @away {
    return Result { opponent: @home, scored: @score.away, conceded: @score.home }
  }

  none
}

// If the team has drawn lots, `draw` has the ids of all who took part, with the winner first.
pub data Entrant { id: Text, name: Text, results: List<Result>, draw: List<Text> = [] }

pub fn Entrant.new(id: Str, name: Str, games: [Played]) -> Entrant {
  // A win is worth three points and a tie one, whichever side the team was listed on.
  claim result.points() == games.sum(game => {
    if game.home == id {
      points_for(game.score.home, game.score.away)
    } else if game.away == id {
      points_for(game.score.away, game.score.home)
    } else {
      0
    }
  })

  claim result.goals_scored() == games.sum(game => {
    if game.home == id { game.score.home } else if game.away == id { game.score.away } else { 0 }
  })

  claim result.goals_conceded() == games.sum(game => {
    if game.home == id { game.score.away } else if game.away == id { game.score.home } else { 0 }
  })

  Entrant { id, name, results: games.filter_map(game => game.result_for(id)) }
}

pub fn Entrant.points(self) -> Int { @results.sum(result => result.points()) }
pub fn Entrant.goals_scored(self) -> Int { @results.sum(result => result.scored) }
pub fn Entrant.goals_conceded(self) -> Int { @results.sum(result => result.conceded) }
pub fn Entrant.goal_difference(self) -> Int { @goals_scored() - @goals_conceded() }

pub fn Entrant.results_against(self, group: [Entrant]) -> List<Result> {
  @results.filter(result => group.any(other => other.id == result.opponent))
}

pub fn Entrant.points_against(self, group: [Entrant]) -> Int {
  @results_against(group).sum(result => result.points())
}

// How many teams this one beat in drawing lots. A draw only counts among exactly those who took
// part in it, since a corrected score may have changed who is level.
pub fn Entrant.beaten_in_draw(self, group: [Entrant]) -> Int {
  if @draw.size != group.size or not group.all(other => @draw.has(other.id)) { return 0 }
  position = @draw.find(@id) else return 0
  @draw.size - 1 - position
}

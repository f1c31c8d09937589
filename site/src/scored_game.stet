// A game that takes an official score, so that one form can serve the pools and the knockout.
import calls { Seen }
import ../../share/listed { ListedGame, Opponents }
import ../../share/pairs { TeamIds }
import ../../share/score { KnockoutScore, Score, Side }
import ../../src/games
import ../../src/knockout { KnockoutGame }
import ../../src/knockout_scores
import ../../src/scores { Sight }

pub type ScoredGame = pool(ListedGame) | knockout(KnockoutGame)

// What an official enters. Only a knockout game has extra throws.
pub data Entry { goals: Score, extra_throws: Side? = none }

pub fn Entry.spoken(self, home_name: Str, away_name: Str) -> Text {
  if @extra_throws is none { return @goals.spoken(home_name, away_name) }
  KnockoutScore { goals: @goals, extra_throws: @extra_throws }.spoken(home_name, away_name)
}

// This is none until both of a knockout game's teams are known.
pub fn ScoredGame.opponents(self) -> Opponents? {
  match self {
    :pool(game) => game.opponents()
    :knockout(game) => Opponents { home: try game.home.team, away: try game.away.team }
  }
}

pub fn ScoredGame.team_ids(self) -> TeamIds? { @opponents()?.ids() }

pub fn ScoredGame.revision(self) -> Int {
  match self {
    :pool(game) => game.revision
    :knockout(game) => game.revision
  }
}

pub fn ScoredGame.entry(self) -> Entry? {
  match self {
    :pool(game) => Entry { goals: try game.score }
    :knockout(game) => Entry {
      goals: try game.score?.goals,
      extra_throws: game.score?.extra_throws,
    }
  }
}

pub fn fetch(tournament_id: Text, game: ScoredGame) -> ScoredGame {
  match game {
    :pool(it) => :pool(await Server.games.one(tournament_id, it.id))
    :knockout(it) => :knockout(await Server.knockout.game(tournament_id, it.stage))
  }
}

// None clears the score.
pub fn record(tournament_id: Text, game: ScoredGame, seen: Seen<Sight>, entry: Entry?) {
  match (game, entry) {
    (:pool(it), some(Entry { goals, .. })) =>
      await Server.scores.enter(tournament_id, it.id, seen, goals)
    (:pool(it), none) => await Server.scores.clear(tournament_id, it.id, seen)
    (:knockout(it), some(Entry { goals, extra_throws })) =>
      await Server.knockout_scores.enter(tournament_id, it.stage, seen, goals, extra_throws)
    (:knockout(it), none) => await Server.knockout_scores.clear(tournament_id, it.stage, seen)
  }
}

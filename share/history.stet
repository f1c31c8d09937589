// The lines of a score's history. A line has no score or result if its official cleared the last.
import ./pairs { TeamNames }
import ./score { Score }

// A line as it's read out, for a pool game or a knockout game.
pub data SpokenLine { key revision: Int, result: Text?, official: Text, at: Moment }

// A pool game's line, with the names of the teams that it had then.
pub data PoolLine { key revision: Int, score: Score?, names: TeamNames, official: Text, at: Moment }

pub fn PoolLine.spoken(self) -> SpokenLine {
  result = @score?.spoken(@names.home, @names.away)
  SpokenLine { revision: @revision, result, official: @official, at: @at }
}

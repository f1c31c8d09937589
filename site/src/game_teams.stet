// A pool game's teams, which can change while its screen is open.
import ../../share/pairs { TeamIds }
import ../../src/games { ListedGame }

pub fn teams_of(game: ListedGame) -> TeamIds { TeamIds { home: game.home.id, away: game.away.id } }

// A pool game's teams, which can change while its screen is open.
import ../../src/games { ListedGame }
import ../../src/records { Pair }

pub fn teams_of(game: ListedGame) -> Pair { Pair { home: game.home.id, away: game.away.id } }

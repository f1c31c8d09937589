// A game's two teams. `home` and `away` only say which is named first.

pub data TeamIds { home: Text, away: Text }

pub data TeamNames { home: Text, away: Text }

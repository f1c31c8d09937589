// The list of tournaments. Each has one table of standings.
import calls { Edit, Seen }
import server/backend { Tx, User }
import ../share/tiebreak { TiebreakOrder }
import ../share/words
import ./access
import ./league { League }
import ./ranking
import ./records { Title, Tournament }
import ./state { State }
import ./teams { ListedTeam }

pub data Summary { key id: Text, title: Title, team_count: Int, progress: Text, leaders: Text? }

// Gives the newest first.
export query list(db: State) -> List<Summary> by anyone {
  db.tournaments.all().reversed().keys().map(id => summary(db, id))
}

fn summary(db: State, id: Str) -> Summary {
  official = league.official(db, id)
  title = access.tournament(db, id).title
  Summary {
    id,
    title,
    team_count: official.teams.size,
    progress: official.progress(),
    leaders: leaders(official),
  }
}

fn leaders(official: League) -> Text? {
  if official.played_count() == 0 { return none }
  first =
    ranking.standings(official.tiebreaks, official.entrants()).filter(it => it.places.best == 1)
  names = words.list(first.map(it => copy it.team.name))
  points = words.points((try first.first()).team.points())
  "In {if first.size > 1 { "joint " } else { "" }}1st place: {names}, with {points}."
}

export query title(db: State, id: Text) -> Title by anyone { access.tournament(db, id).title }

// What a director can change.
pub data Setup { summary: Summary, tiebreaks: TiebreakOrder, teams: List<ListedTeam> }

export query setup(user: User, db: State, id: Text) -> Setup {
  access.check_director(user)
  tiebreaks = access.tournament(db, id).tiebreaks
  Setup { summary: summary(db, id), tiebreaks, teams: teams.in_tournament(db, id) }
}

export mutation create(edit db: State, edit tx: Tx, title: Title) -> Text {
  access.permit(tx, :direct)
  id = tx.new_id()
  db.tournaments.insert(id, Tournament { title })
  id
}

export mutation rename(edit db: State, edit tx: Tx, id: Text, change: Edit<Title>) -> Title {
  access.permit(tx, :direct)
  var tournament = access.tournament(db, id)
  tournament.title = change.over(tournament.title)
  db.tournaments.put(id, tournament)
  tournament.title
}

export mutation order_tiebreaks(
  edit db: State,
  edit tx: Tx,
  id: Text,
  change: Edit<TiebreakOrder>,
) -> TiebreakOrder {
  access.permit(tx, :direct)
  var tournament = access.tournament(db, id)
  tournament.tiebreaks = change.over(tournament.tiebreaks)
  db.tournaments.put(id, tournament)
  tournament.tiebreaks
}

// The summary has the count of games played, so this is refused if one has been since it was seen.
export mutation delete(edit db: State, edit tx: Tx, seen: Seen<Summary>) {
  access.permit(tx, :direct)
  id = seen.value.id
  seen.check_unchanged(summary(db, id))
  db.remove_tournament(id)
}

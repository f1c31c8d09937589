// The list of tournaments. Each has a table of standings for each of its pools.
import calls { Edit, Seen }
import server/backend { Tx, User }
import ../share/format { Format }
import ../share/listed { ListedGame, ListedTeam }
import ../share/tiebreak { TiebreakOrder }
import ../share/words
import ./access
import ./bracket
import ./knockout { KnockoutGame }
import ./league { League }
import ./ranking
import ./records { Title, Tournament }
import ./seeding
import ./state { State }
import ./table_spec { lists_games }

pub data Summary { key id: Text, title: Title, team_count: Int, progress: Text, leaders: Text? }

// Gives the newest first.
export query list(db: State) -> List<Summary> by anyone {
  db.tournaments.all().reversed().keys().map(id => summary(db, id))
}

fn summary(db: State, id: Str) -> Summary {
  official = league.official(db, id)
  title = access.tournament(db, id).title
  champion = knockout.medals(db, id).gold
  Summary {
    id,
    title,
    team_count: official.teams.size,
    progress: official.progress() + (knockout.progress(db, id).map(it => " {it}") else ""),
    leaders: if champion is some(team) { "Champion: {team.name}." } else { leaders(official) },
  }
}

fn leaders(official: League) -> Text? {
  sentences = official.format.pools().filter_map(pool => {
    pool_leaders(official.in_pool(pool), official.format.name_of(pool))
  })

  if sentences.is_empty() { none } else { sentences.join(" ") }
}

fn pool_leaders(official: League, pool_name: Text?) -> Text? {
  if official.played_count() == 0 { return none }
  first =
    ranking.standings(official.tiebreaks, official.entrants()).filter(it => it.places.best == 1)
  names = words.list(first.map(it => copy it.team.name))
  points = words.points((try first.first()).team.points())
  "In {if first.size > 1 { "joint " } else { "" }}1st place{words.in_pool(pool_name)}: {names}, with {points}."
}

export query title(db: State, id: Text) -> Title by anyone { access.tournament(db, id).title }

export query has_knockout(db: State, id: Text) -> Bool by anyone {
  access.tournament(db, id).format.knockout_size > 0
}

// What a director can change, and all that deleting the tournament would lose.
pub data Setup {
  summary: Summary,
  tiebreaks: TiebreakOrder,
  format: Format,
  teams: List<ListedTeam>,
  games: List<ListedGame>,
  knockout_games: List<KnockoutGame>,
  knockout_entries: Int,  // This counts the history of a knockout that was canceled too.
}

export query setup(user: User, db: State, id: Text) -> Setup {
  access.check_director(user)
  setup_of(db, id)
}

fn setup_of(db: State, id: Str) -> Setup {
  League { tiebreaks, format, teams, games, .. } = league.official(db, id)
  Setup {
    summary: summary(db, id),
    tiebreaks,
    format,
    teams,
    games,
    knockout_games: knockout.games(db, id),
    knockout_entries: db.knockout_scores.count_under(id),
  }
}

export mutation create(edit db: State, edit tx: Tx, title: Title) -> Text {
  access.permit(tx, :direct)
  id = tx.new_id()
  db.tournaments.insert(id, Tournament { title })
  id
}

export mutation rename(edit db: State, edit tx: Tx, id: Text, change: Edit<Title>) -> Title {
  access.permit(tx, :direct)
  var tournament = access.tournament(db, id)
  tournament.title = change.over(tournament.title)
  db.tournaments.put(id, tournament)
  tournament.title
}

export mutation order_tiebreaks(
  edit db: State,
  edit tx: Tx,
  id: Text,
  change: Edit<TiebreakOrder>,
) -> TiebreakOrder {
  access.permit(tx, :direct)
  var tournament = access.tournament(db, id)
  tournament.tiebreaks = change.over(tournament.tiebreaks)
  db.tournaments.put(id, tournament)
  seeding.check_holds(db, id)
  tournament.tiebreaks
}

export mutation set_format(edit db: State, edit tx: Tx, id: Text, change: Edit<Format>) -> Format {
  access.permit(tx, :direct)
  tournament = access.tournament(db, id)
  format = change.over(tournament.format)
  if format == tournament.format { return format }
  access.check_knockout_waits(db, id)
  if db.teams.all().under(id).values().first_where(it => not format.has(it.pool)) is some(team) {
    fail calls.invalid(
      "{team.pool.title} can't be removed while it has a team, such as {team.name}."
    )
  }

  if format.pool_count != tournament.format.pool_count { access.check_play_open(db, id) }
  db.tournaments.put(id, Tournament { ..tournament, format })
  format
}

export mutation delete(edit db: State, edit tx: Tx, seen: Seen<Setup>) {
  // The director's screen had every game, with its latest score and revision.
  claim if succeeds { lists_games(old db, seen.value.summary.id, seen.value.games) }

  access.permit(tx, :direct)
  id = seen.value.summary.id
  seen.check_unchanged(setup_of(db, id))
  db.remove_tournament(id)
  prove bracket.is_sound(db, id)
}

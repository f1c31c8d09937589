// The official standings, which anyone may read.
import ../../share/words
import ../../src/account
import ../../src/standings { PoolTable }
import ../../src/tournaments
import ./ending_card { Ending }
import ./lots_forms { Lots }
import ./pairings_card { Pairings }
import ./read_aloud { ReadAloud }
import ./standings_views { Figures, Ladder, TableHeading, TiebreakList, Working }
import ./starting_card { Starting }
import ./tournament_layout { KnockoutLink, TournamentLayout }

const lots_wait = "Lots wait until play has ended."

view StandingsScreen(id: Text) at "/tournaments/{id}" in TournamentLayout {
  live title = await Server.tournaments.title(id)
  live official = await Server.standings.official(id)
  live viewer = await Server.account.viewer()

  <title>"Standings: {@title}"</title>
  if @official.has_knockout_started { <KnockoutLink tournament_id={id}/> }
  for table in @official.pools {
    <PoolStandings
      id={id}
      title={@title}
      table={table}
      is_ended={@official.is_ended}
      may_direct={@viewer.may_direct}
    />
  }

  // What the pools share comes after them all.
  <Pairings pairings={@official.pairings}/>
  if @viewer.may_direct and (@official.has_knockout_started or not @official.pairings.is_empty()) {
    <Starting tournament_id={id} has_started={@official.has_knockout_started}/>
  }
  if @official.pools.size > 1 {
    <div class="tiles">
      if @viewer.may_direct { <Ending tournament_id={id}/> }
      <TiebreakList order={@official.pools[0].standings.tiebreaks}/>
    </div>
  }
}

view PoolStandings(id: Text, title: Text, table: PoolTable, is_ended: Bool, may_direct: Bool) {
  live rows = table.standings.rows
  live is_only_pool = table.name is none
  live in_pool = words.in_pool(table.name)
  live are_lots_waiting = not is_ended and @rows.any(row => row.draws_lots)
  live opening = {
    var sentences: List<Text> = ["Standings{@in_pool} for {title}.", table.progress]
    if @are_lots_waiting { sentences.push(lots_wait) }
    sentences
  }

  <header class.later-pool={table.pool is not :a}>
    <hgroup>
      <TableHeading
        pool_name={table.name}
        heading={if table.is_final { "Final standings" } else { "Official standings" }}
      />
      // A screen reader announces this whenever an official enters a score.
      <p class="progress" role="status">
        {table.progress}
        if table.latest_result is some(result) { " Latest result: {result}." }
      </p>
    </hgroup>
    <ReadAloud sentences={read_aloud.script(@opening, @rows)} subject={table.name}/>
  </header>
  if @rows.is_empty() {
    <p class="empty">"The director hasn't listed any teams{@in_pool} yet."</p>
  } else {
    <div class="with-aside">
      <div class="stack">
        if @are_lots_waiting { <p class="alert">{lots_wait}</p> }
        <Ladder tournament_id={id} rows={@rows}/>
      </div>
      <div class="stack">
        if may_direct {
          if @is_only_pool { <Ending tournament_id={id}/> }
          <Lots tournament_id={id} pool={table.pool} pool_name={table.name}/>
        }
        <Working ties={table.standings.ties} pool_name={table.name}/>
        if @is_only_pool { <TiebreakList order={table.standings.tiebreaks}/> }
      </div>
    </div>
    <Figures rows={@rows} label="All the figures{@in_pool}"/>
  }
}

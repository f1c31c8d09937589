// A director's list of teams, with the forms that add, rename, move and remove them.
import calls
import editing { Draft }
import ../../share/format { Format, Pool }
import ../../share/listed { ListedTeam, TeamName }
import ../../src/teams
import ./layout { confirm_removal, Field }

pub view TeamList(tournament_id: Text, teams: List<ListedTeam>, format: Format) {
  // This outlasts the form's reset, since the next team is usually in the same pool.
  var chosen = Pool.a
  live pool = if format.has(@chosen) { @chosen } else { Pool.a }

  fn add(name: TeamName) { _ = await Server.teams.add(tournament_id, name, pool: @pool) }

  <div class="card stack">
    <h2>"Teams"</h2>
    <form
      class="row inline-form"
      on.submit={
        await add(form)
        form.reset()
      }
    >
      <Field label="New team" name="name" required autocomplete="off"/>
      if format.pool_count > 1 {
        <label>
          "Its pool"
          <select value={@pool} on.change={@chosen = value}>
            for choice in format.pools() { <option value={choice.name}>{choice.title}</option> }
          </select>
        </label>
      }
      <button class="primary">"Add team"</button>
    </form>
    <p class="muted" role="status">"{teams.size.with_noun("team", "teams")} so far."</p>
    <ul class="list teams" class.pooled={format.pool_count > 1} tabindex="-1">
      for team in teams {
        <TeamRow tournament_id={tournament_id} team={team} format={format}/>
      }
    </ul>
  </div>
}

view TeamRow(tournament_id: Text, team: ListedTeam, format: Format) {
  live decision = calls.deciding_on(team)
  var is_renaming = false
  var is_moving = false

  <li tabindex="-1">
    if @is_renaming {
      <TeamEditor tournament_id={tournament_id} team={team} on.close={@is_renaming = false}/>
    } else if @is_moving {
      <PoolEditor
        tournament_id={tournament_id}
        team={team}
        format={format}
        on.close={@is_moving = false}
      />
    } else {
      <div>
        <strong>{team.name}</strong>
        if format.pool_count > 1 { <small>{team.pool.title}</small> }
      </div>
      if format.pool_count > 1 {
        <button
          class="ghost small"
          aria-label="Move {team.name} to another pool"
          on.click={@is_moving = true}
        >
          "Move"
        </button>
      }
      <button class="ghost small" aria-label="Rename {team.name}" on.click={@is_renaming = true}>
        "Rename"
      </button>
      <button
        class="ghost small"
        aria-label="Remove {team.name}"
        on.click={
          if await confirm_removal("Remove {team.name}?", "Its games will be removed too.") {
            await Server.teams.remove(tournament_id, @decision.seen)
          }
        }
      >
        "Remove"
      </button>
    }
  </li>
}

view TeamEditor(tournament_id: Text, team: ListedTeam, on.close) {
  var draft = Draft.of(team.name)

  <form
    class="row inline-form"
    edits={edit @draft}
    key={team.id}
    on.submit={
      await Server.teams.rename(tournament_id, team.id, form)
      on.close()
    }
  >
    <div><input aria-label="New name for {team.name}" value={edit @draft} required autofocus/></div>
    <button class="primary">"Save"</button>
    <button type="button" on.click={on.close()}>"Cancel"</button>
  </form>
}

view PoolEditor(tournament_id: Text, team: ListedTeam, format: Format, on.close) {
  var draft = Draft.of(team.pool)

  <form
    class="row inline-form"
    edits={edit @draft}
    key={team.id}
    on.submit={
      await Server.teams.move(tournament_id, team.id, form)
      on.close()
    }
  >
    <div>
      <label>
        "Pool for {team.name}"
        <select value={edit @draft} autofocus>
          for pool in format.pools() { <option value={pool.name}>{pool.title}</option> }
        </select>
      </label>
    </div>
    <button class="primary">"Save"</button>
    <button type="button" on.click={on.close()}>"Cancel"</button>
  </form>
}

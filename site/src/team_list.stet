// A director's list of teams, with the forms that add, rename and remove them.
import calls
import editing { Draft }
import ../../src/teams { ListedTeam }
import ./layout { confirm_removal, Field }

pub view TeamList(tournament_id: Text, teams: List<ListedTeam>) {
  <div class="card stack">
    <h2>"Teams"</h2>
    <form
      class="row inline-form"
      on.submit={
        _ = await Server.teams.add(tournament_id, form)
        form.reset()
      }
    >
      <Field label="New team" name="name" required autocomplete="off"/>
      <button class="primary">"Add team"</button>
    </form>
    <p class="muted" role="status">"{teams.size.with_noun("team", "teams")} so far."</p>
    <ul class="list teams" tabindex="-1">
      for team in teams { <TeamRow tournament_id={tournament_id} team={team}/> }
    </ul>
  </div>
}

view TeamRow(tournament_id: Text, team: ListedTeam) {
  live decision = calls.deciding_on(team)
  var is_renaming = false

  <li tabindex="-1">
    if @is_renaming {
      <TeamEditor tournament_id={tournament_id} team={team} on.close={@is_renaming = false}/>
    } else {
      <div><strong>{team.name}</strong></div>
      <button class="ghost small" aria-label="Rename {team.name}" on.click={@is_renaming = true}>
        "Rename"
      </button>
      <button
        class="ghost small"
        aria-label="Remove {team.name}"
        on.click={
          if await confirm_removal("Remove {team.name}?", "Its games will be removed too.") {
            await Server.teams.remove(tournament_id, @decision.seen)
          }
        }
      >
        "Remove"
      </button>
    }
  </li>
}

view TeamEditor(tournament_id: Text, team: ListedTeam, on.close) {
  var draft = Draft.of(team.name)

  <form
    class="row inline-form"
    edits={edit @draft}
    key={team.id}
    on.submit={
      await Server.teams.rename(tournament_id, team.id, form)
      on.close()
    }
  >
    <div><input aria-label="New name for {team.name}" value={edit @draft} required autofocus/></div>
    <button class="primary">"Save"</button>
    <button type="button" on.click={on.close()}>"Cancel"</button>
  </form>
}

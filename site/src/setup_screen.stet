// Where a director sets up a tournament.
import calls
import editing { Draft }
import router
import widgets/dialog
import widgets/toasts
import ../../src/records { Title }
import ../../src/tournaments { Setup }
import ./format_form { FormatForm }
import ./layout { Field }
import ./team_list { TeamList }
import ./tiebreak_form { TiebreakForm }
import ./tournament_layout { TournamentLayout }

view SetupScreen(id: Text) at "/tournaments/{id}/setup" in TournamentLayout {
  live setup = await Server.tournaments.setup(id)

  <title>"Set up: {@setup.summary.title}"</title>
  <div class="columns">
    <TeamList tournament_id={id} teams={@setup.teams} format={@setup.format}/>
    <div class="stack">
      <FormatForm id={id} saved={@setup.format}/>
      <TiebreakForm id={id} saved={@setup.tiebreaks}/>
      <TitleForm id={id} title={@setup.summary.title}/>
      <Deletion setup={@setup}/>
    </div>
  </div>
}

view TitleForm(id: Text, title: Title) {
  var draft = Draft.of(title)

  <div class="card stack">
    <h2>"Name"</h2>
    <form
      class="row inline-form"
      edits={edit @draft}
      key={id}
      on.submit={
        await Server.tournaments.rename(id, form)
        toasts.show("The tournament has been renamed.", kind: :success)
      }
    >
      <Field label="Tournament name" value={edit @draft} required/>
      <button>"Rename tournament"</button>
    </form>
  </div>
}

view Deletion(setup: Setup) {
  live decision = calls.deciding_on(setup)

  fn delete() {
    summary = setup.summary
    detail = "{summary.progress} Its teams, games and scores will be gone for good."
    if await dialog.confirm(
      "Delete {summary.title}?",
      detail: detail,
      accept: "Delete",
      is_destructive: true,
    ) {
      await Server.tournaments.delete(@decision.seen)
      router.replace("/")
    }
  }

  <div><button class="danger" on.click={await delete()}>"Delete this tournament"</button></div>
}

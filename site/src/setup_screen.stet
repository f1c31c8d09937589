// Where a director sets up a tournament.
import editing { Draft }
import widgets/toasts
import ../../src/records { Title }
import ../../src/tournaments
import ./layout { Field }
import ./team_list { TeamList }
import ./tiebreak_form { TiebreakForm }
import ./tournament_layout { TournamentLayout }

view SetupScreen(id: Text) at "/tournaments/{id}/setup" in TournamentLayout {
  live setup = await Server.tournaments.setup(id)

  <title>"Set up: {@setup.title}"</title>
  <div class="columns">
    <TeamList tournament_id={id} teams={@setup.teams}/>
    <div class="stack">
      <TiebreakForm id={id} saved={@setup.tiebreaks}/>
      <TitleForm id={id} title={@setup.title}/>
    </div>
  </div>
}

view TitleForm(id: Text, title: Title) {
  var draft = Draft.of(title)

  <section class="card stack">
    <h2>"Name"</h2>
    <form
      class="row inline-form"
      edits={edit @draft}
      key={id}
      on.submit={
        await Server.tournaments.rename(id, form)
        toasts.show("The tournament has been renamed.", kind: :success)
      }
    >
      <Field label="Tournament name" value={edit @draft} required/>
      <button>"Rename tournament"</button>
    </form>
  </section>
}

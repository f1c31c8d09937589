// The first screen lists the tournaments, and lets a director start one.
import router
import ../../src/account
import ../../src/sample
import ../../src/tournaments
import ./layout { Field, Shell }

view HomeScreen() at "/" in Shell {
  live viewer = await Server.account.viewer()
  live summaries = await Server.tournaments.list()

  <hgroup>
    <h1>"Tournaments"</h1>
    <p>"Standings that explain every tiebreak, in sentences that you can read aloud."</p>
  </hgroup>
  if @summaries.is_empty() { <p class="empty">"There are no tournaments yet."</p> }
  <ul class="tournaments">
    for summary in @summaries {
      <li class="card stack">
        <h2><a href="/tournaments/{summary.id}">{summary.title}</a></h2>
        if summary.leaders is some(leaders) { <p class="leaders">{leaders}</p> }
        <p class="muted">"{summary.team_count.with_noun("team", "teams")}. {summary.progress}"</p>
      </li>
    }
  </ul>
  if @viewer.may_direct { <NewTournament/> }
}

view NewTournament() {
  <section class="stack">
    <h2>"Start a tournament"</h2>
    <form
      class="row inline-form"
      on.submit={
        id = await Server.tournaments.create(form)
        form.reset()
        router.push("/tournaments/{id}/setup")
      }
    >
      <Field label="Tournament name" name="title" required autocomplete="off"/>
      <button class="primary">"Create tournament"</button>
    </form>
    <p>
      "To see the tiebreaks and a knockout at work first, "
      <button class="link" on.click={await Server.sample.load()}>
        "load three sample tournaments"
      </button>
      "."
    </p>
  </section>
}

// Where a director ends play, or reopens it.
import calls
import widgets/dialog
import ../../src/ending
import ../../src/records { Play }

pub view Ending(tournament_id: Text) {
  live status = Server.ending.status(tournament_id)

  if @status is some(play) { <EndingCard tournament_id={tournament_id} play={play}/> }
}

view EndingCard(tournament_id: Text, play: Play) {
  live decision = calls.deciding_on(play)

  fn change() {
    match play {
      :open => await Server.ending.end_play(tournament_id)
      :ended(draws) => if draws.is_empty() or await confirm_discarding(draws.size) {
        await Server.ending.reopen_play(tournament_id, @decision.seen)
      }
    }
  }

  <div class="card stack">
    <h2>"End of play"</h2>
    <p role="status">
      if play is :ended(_) {
        "Play has ended. Reopen it to add or remove a team or a game, or to clear a score."
      } else {
        "Play is open. End it once every game has a score, and there are no more to list."
      }
    </p>
    // It's one button, so that it keeps the focus.
    <div>
      <button on.click={await change()}>
        if play is :ended(_) { "Reopen play" } else { "End play" }
      </button>
    </div>
  </div>
}

fn confirm_discarding(draw_count: Int) -> Bool {
  draws = draw_count.with_noun("recorded draw", "recorded draws")
  detail = "{draws} will be discarded for good. Teams that are level when play ends again will have to draw new lots."
  await dialog.confirm("Reopen play?", detail: detail, accept: "Reopen", is_destructive: true)
}

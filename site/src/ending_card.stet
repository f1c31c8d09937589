// Where a director ends play, or reopens it.
import ../../src/ending

pub view EndingCard(tournament_id: Text, is_ended: Bool) {
  fn change() {
    if is_ended {
      await Server.ending.reopen_play(tournament_id)
    } else {
      await Server.ending.end_play(tournament_id)
    }
  }

  <div class="card stack ending">
    <h2>"End of play"</h2>
    <p role="status">
      if is_ended {
        "Play has ended. Reopen it to add or remove a team or a game, or to clear a score."
      } else {
        "Play is open. End it once every game has a score, and there are no more to list."
      }
    </p>
    // It's one button, so that it keeps the focus.
    <div>
      <button on.click={await change()}>
        if is_ended { "Reopen play" } else { "End play" }
      </button>
    </div>
  </div>
}

// Where a director starts the knockout, or cancels it.
import ../../src/knockout

pub view Starting(tournament_id: Text, has_started: Bool) {
  fn change() {
    if has_started {
      await Server.knockout.cancel(tournament_id)
    } else {
      await Server.knockout.start(tournament_id)
    }
  }

  <div class="card stack">
    <h2>"Start of the knockout"</h2>
    <p role="status">
      if has_started {
        "The knockout has started, so its seeds are fixed. It can be canceled while none of its games has a score."
      } else {
        "Start the knockout once play has ended, and every seed is settled."
      }
    </p>
    // It's one button, so that it keeps the focus.
    <div>
      <button on.click={await change()}>
        if has_started { "Cancel the knockout" } else { "Start the knockout" }
      </button>
    </div>
  </div>
}

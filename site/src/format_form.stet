// A director's form for the number of pools and the size of the knockout.
import editing { Draft }
import widgets/toasts
import ../../share/format { Format }
import ../../src/tournaments

pub view FormatForm(id: Text, saved: Format) {
  var draft = Draft.of(saved)

  <form
    class="card"
    edits={edit @draft}
    key={id}
    on.submit={
      await Server.tournaments.set_format(id, form)
      toasts.show("The pools and the knockout have been saved.", kind: :success)
    }
  >
    <h2>"Pools and knockout"</h2>
    <div class="fields">
      <label>
        "Pools"
        <select value={edit @draft.pool_count}>
          <option value="1">"One pool"</option>
          <option value="2">"Two pools"</option>
          <option value="4">"Four pools"</option>
        </select>
      </label>
      <label>
        "Teams in the knockout"
        <select value={edit @draft.knockout_size}>
          <option value="0">"No knockout"</option>
          <option value="2">"2 teams"</option>
          <option value="4">"4 teams"</option>
          <option value="8">"8 teams"</option>
        </select>
      </label>
    </div>
    <footer><button>"Save pools and knockout"</button></footer>
  </form>
}

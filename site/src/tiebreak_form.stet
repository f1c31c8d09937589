// A director's form for the order of the tiebreaks.
import editing { Draft }
import extra/sortable
import widgets/toasts
import ../../share/tiebreak { Tiebreak, TiebreakOrder }
import ../../src/tournaments
import ./order_list { OrderList }

// Moves wait for Save, so that the public table never shows an order that's half arranged.
pub view TiebreakForm(id: Text, saved: TiebreakOrder) {
  var draft = Draft.of(saved)
  live order = @draft.value() else saved

  fn move(change: sortable.Move<Tiebreak>) {
    var moved: List<Tiebreak> = copy @order
    change.apply(edit moved, tiebreak => tiebreak)
    @draft.set(moved)
  }

  <form
    class="card"
    edits={edit @draft}
    key={id}
    on.submit={
      await Server.tournaments.order_tiebreaks(id, form)
      toasts.show("The standings now use this order.", kind: :success)
    }
  >
    <h2>"Order of the tiebreaks"</h2>
    <p>"The top one is tried first. Drag one, or press its handle and use the arrow keys."</p>
    <OrderList
      items={@order}
      id={tiebreak => tiebreak}
      name={tiebreak => Text(tiebreak.title())}
      label="Tiebreaks"
      class="tiebreak-order"
      form-part={edit @draft}
      on.move={move(value)}
    >
      view row(tiebreak) {
        <div><strong>{tiebreak.title()}</strong> <small>{tiebreak.meaning()}</small></div>
      }
    </OrderList>
    <footer>
      <button>"Save order"</button>
      <p class="muted" role="status">
        if @order != saved { "This order hasn't been saved yet." }
      </p>
    </footer>
  </form>
}

// A sortable list whose moves count as soon as they're shown.
import extra/sortable
import ../../share/words

// Left to itself, extra/sortable only reports a move when the row is dropped, and takes it back if
// the focus leaves first, as it does for a Save button. Its announcements still say so, which is
// why style.css hides them, and this has its own.
pub view OrderList<T: Owned + Copy, K: Key + Owned + Copy>(
  items: List<T>,
  id: fn(T) -> K,
  name: fn(T) -> Text,
  label: Str,
  row: view(T),
  on.move: sortable.Move<K>,
  ...div,
) {
  var news = ""
  live board = sortable.board([items], id, name, on.move: place(value))

  fn place(move: sortable.Move<K>) {
    item = items.first_where(it => id(it) == move.id) else return
    @news = "{name(item)}, {words.ordinal(move.to.index + 1)} of {items.size}."
    if move.to != move.from { on.move(move) }
  }

  // A row that's being dragged is left to its drop, which comes as the pointer lets go.
  task follow_keys {
    restart on @board.planned

    if @board.planned is some(move) and not @board.is_pressed { place(move) }
  }

  <div class="order-list" ...>
    <sortable.Column board={@board} index={0} label={label}>
      view row(item) { row(item) }
    </sortable.Column>
    <p class="sr-only" role="status">
      {@news}
      if @board.planned is not none { " The arrow keys move it." }
    </p>
  </div>
}

// Where a director records the order in which lots were drawn.
import calls
import ../../share/format { Pool }
import ../../share/listed { ListedTeam }
import ../../share/words
import ../../src/lots { Deadlock }
import ./order_list { OrderList }

pub view Lots(tournament_id: Text, pool: Pool, pool_name: Text?) {
  live deadlocks = Server.lots.list(tournament_id)
  live ties = (@deadlocks else []).filter(tie => tie.pool == pool)

  // A form starts over if a corrected score changes who is level, and only then.
  for tie in @ties key ids(tie.teams).sorted().join(" ") {
    <div class="card stack draw" tabindex="-1">
      <h2>"Lots for {words.ordinal(tie.place)} place{words.in_pool(pool_name)}"</h2>
      if tie.is_drawn {
        <RecordedDraw tournament_id={tournament_id} tie={tie}/>
      } else {
        <DrawForm tournament_id={tournament_id} level={tie.teams}/>
      }
    </div>
  }
}

fn ids(level: [ListedTeam]) -> List<Text> { level.map(team => copy team.id) }

view DrawForm(tournament_id: Text, level: List<ListedTeam>) {
  var order = ids(level)
  live arranged =
    level.sorted_by(team => @order.find(team.id) else panic("it's keyed by its teams"))

  <p>
    "Draw lots at the venue, and then put the winner at the top. Drag a team, or press its handle and use the arrow keys."
  </p>
  <OrderList
    items={@arranged}
    id={team => copy team.id}
    name={team => Text(team.name)}
    label="Order of the draw"
    on.move={value.apply(edit @order, id => copy id)}
  >
    view row(team) { <strong>{team.name}</strong> }
  </OrderList>
  <div>
    <button class="primary" on.click={await Server.lots.record(tournament_id, @order)}>
      "Record this order"
    </button>
  </div>
}

view RecordedDraw(tournament_id: Text, tie: Deadlock) {
  live decision = calls.deciding_on(tie)

  <p role="status">
    "The draw's order was {tie.teams.map(team => Text(team.name)).join(", then ")}."
  </p>
  <div>
    <button on.click={await Server.lots.withdraw(tournament_id, @decision.seen)}>
      "Withdraw this draw"
    </button>
  </div>
}

// The list of tournaments. Each has one table of standings.
import server/backend { Tx }
import ./access
import ./records { Title, Tournament }
import ./state { State }

pub data Summary { key id: Text, title: Title }

// Gives the newest first.
export query list(db: State) -> List<Summary> by anyone {
  db.tournaments.all().reversed().map(row => Summary { id: row.key(), title: row.value().title })
}

export mutation create(edit db: State, edit tx: Tx, title: Title) -> Text {
  access.permit(tx, :direct)
  id = tx.new_id()
  db.tournaments.insert(id, Tournament { title })
  id
}

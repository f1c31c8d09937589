// Chooses the team that a screen is about, which the screen keeps in its address.
import ../../src/standings { Row }

// `no_team` is what the empty choice is called.
pub view TeamChoice(rows: List<Row>, edit team_id: Text, no_team: Str, ...select) {
  // An address can name a team that has been removed.
  task forget_removed {
    run while not @team_id.is_empty() and not rows.any(row => row.id == @team_id)

    @team_id = ""
  }

  <select value={edit @team_id} ...>
    <option value="">{no_team}</option>
    for row in rows.sorted_by(row => row.name.lower_ascii()) {
      <option value={row.id}>{row.name}</option>
    }
  </select>
}

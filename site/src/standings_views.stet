// The parts of a table of standings, whether it's official or a trial.
import icons { Icon }
import extra/data_table
import ../../share/tiebreak { Tiebreak }
import ../../share/words
import ../../src/standings { Row }
import ../../src/working { Tie }
import ./row_text

// The teams in order, each with the reason that it stands above the next. A list reads better
// aloud than a table does, so this comes before the figures. A trial passes the `official` rows
// too, to show who has moved.
pub view Ladder(tournament_id: Text, rows: List<Row>, official: List<Row> = []) {
  <ol class="ladder" role="list">
    for row in rows {
      <li class.lots={row.draws_lots}>
        <div class="rung">
          <span class="place">{row_text.place(row)}</span>
          <div class="team">
            <h3><a href="/tournaments/{tournament_id}/games?team={row.id}">{row.name}</a></h3>
            <span class="record">{row_text.record(row)}</span>
            if row_text.movement(row, official) is some(movement) {
              <span class="badge primary movement">{movement}</span>
            }
            if row_text.going_through(row) is some(phrase) {
              <span class="badge through" class.success={row.going_through is :yes}>{phrase}</span>
            }
            if row.draws_lots {
              <span class="badge warning"><Icon name={icons.dices}/>"Marked for drawing lots"</span>
            }
          </div>
          <span class="points">
            <strong>"{row.points}"</strong>
            if row.points == 1 { " point" } else { " points" }
          </span>
        </div>
        if row.reason is some(reason) { <p class="reason">{reason}</p> }
      </li>
    }
  </ol>
}

pub view TableHeading(pool_name: Text?, heading: Str) {
  <h2>
    if pool_name is some(name) { "{name}: {heading}" } else { "{heading}" }
  </h2>
}

pub view TiebreakList(order: List<Tiebreak>) {
  <div class="card stack">
    <h2>"How teams are ranked"</h2>
    <p>"A win is worth 3 points, and a tie 1. Teams that are level on points are separated by:"</p>
    <ol class="steps tiebreaks">
      for tiebreak in order key tiebreak {
        <li><strong>"{tiebreak.title()}. "</strong>{tiebreak.meaning()}</li>
      }
    </ol>
    <p>
      "When one of those separates some teams, the rest start again from the first. Teams that survive all three draw lots."
    </p>
  </div>
}

pub view Working(ties: List<Tie>, pool_name: Text?) {
  for tie in ties {
    <div class="card stack working">
      <h2>"The tie on {words.points(tie.points)}{words.in_pool(pool_name)}, step by step"</h2>
      <p>{tie.heading}</p>
      <ol class="steps">
        for i, step in tie.steps key i { <li>{step}</li> }
      </ol>
    </div>
  }
}

// The headings are whole words, since a screen reader says one before each cell.
pub view Figures(rows: List<Row>, label: Str) {
  live columns = [
    data_table.column("place", "Place"),
    data_table.column("name", "Team", cell_class: "card-top"),
    data_table.column("points", "Points"),
    data_table.column("played", "Played"),
    data_table.column("won", "Won"),
    data_table.column("tied", "Tied"),
    data_table.column("lost", "Lost"),
    data_table.column("scored", "Goals scored"),
    data_table.column("conceded", "Goals against"),
    data_table.column("difference", "Goal difference"),
  ]
  live table = data_table.table(rows, row => copy row.id, @columns, default_sort: "place")

  <section class="stack">
    <h2>{label}</h2>
    <data_table.Table table={@table} label={label} class="figures">
      view cell(row, field) {
        match field {
          "place" => "{row_text.place(row)}"
          "difference" => "{words.signed(row.difference)}"
          else => "{@table.cell_text(row, field)}"
        }
      }
    </data_table.Table>
  </section>
}

// Tells a coach what their team needs from its next game.
import ../../src/outlook { Outlook }
import ../../src/trials { Trial }
import ./team_choice { TeamChoice }

pub view OutlookCard(trial: Trial, edit team_id: Text, outlook: Outlook?) {
  live rows = trial.pools.flat_map(table => copy table.official_rows)
  live pool =
    trial.pools.first_where(table => table.official_rows.any(row => row.id == @team_id))?.pool

  <div class="card stack outlook">
    <h2>"What does your team need?"</h2>
    <label>
      "Your team"
      <TeamChoice rows={@rows} team_id={edit @team_id} no_team="Choose a team"/>
    </label>
    if outlook is some(next) {
      <p>"Where the next game, against {next.opponent}, would leave {next.team}:"</p>
      <dl>
        for prospect in next.prospects {
          <div><dt>{prospect.result}</dt><dd>{prospect.place}</dd></div>
        }
      </dl>
      <small class="muted">{next.assumptions}</small>
    } else if trial.open_games.any(game => game.home.pool == @pool) {
      <p>"That team has no games left, but the other games may still move it."</p>
    } else if not @team_id.is_empty() {
      <p>"That team has no games left."</p>
    }
  </div>
}

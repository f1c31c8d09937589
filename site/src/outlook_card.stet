// Tells a coach what their team needs from its next game.
import ../../src/outlook { Outlook }
import ../../src/standings { Row }
import ./team_choice { TeamChoice }

pub view OutlookCard(rows: List<Row>, edit team_id: Text, outlook: Outlook?) {
  <div class="card stack outlook">
    <h2>"What does your team need?"</h2>
    <label>
      "Your team"
      <TeamChoice rows={rows} team_id={edit @team_id} no_team="Choose a team"/>
    </label>
    if outlook is some(next) {
      <p>"Where the next game, against {next.opponent}, would leave {next.team}:"</p>
      <dl>
        for prospect in next.prospects {
          <div><dt>{prospect.result}</dt><dd>{prospect.place}</dd></div>
        }
      </dl>
      <small class="muted">{next.assumptions}</small>
    } else if not @team_id.is_empty() {
      <p>"That team has no games left, but the other games may still move it."</p>
    }
  </div>
}

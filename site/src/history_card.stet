// Who has changed a score, in a pool game or a knockout game.
import locale
import ../../share/history { SpokenLine }

pub view HistoryCard(lines: List<SpokenLine>) {
  if lines.is_empty() { return }

  <div class="card stack">
    <h3>"History of this score"</h3>
    <ul class="list history">
      for line in lines {
        <li>
          <div>
            <span>
              match line.result {
                some(spoken) => "{line.official} entered {spoken}."
                none => "{line.official} cleared the score."
              }
            </span>
            <small>{locale.date_time(line.at, :long)}</small>
          </div>
        </li>
      }
    </ul>
  </div>
}

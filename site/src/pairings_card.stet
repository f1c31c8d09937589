// The knockout's first games, as a set of tables would make them.
import ../../src/seeding { Pairing }
import ./game_text
import ./read_aloud { ReadAloud }

pub view Pairings(pairings: List<Pairing>, is_trial: Bool = false) {
  live heading = if is_trial {
    "First pairings in your trial"
  } else {
    "First pairings, as they stand"
  }

  live sentences = pairings.map(it => "{it.stage.title}: {game_text.pairing(it.home, it.away)}")

  if not pairings.is_empty() {
    <div class="card stack pairings">
      <header class="row">
        <h2>{@heading}</h2>
        <ReadAloud sentences={[Text("{@heading}.")] + @sentences} subject={Text("first pairings")}/>
      </header>
      <ul class="list">
        for i, line in @sentences key i { <li>{line}</li> }
      </ul>
    </div>
  }
}

// The knockout's first games, as a set of tables would make them.
import ../../src/seeding { Pairing }
import ./read_aloud { ReadAloud }

pub fn sentence(pairing: Pairing) -> Text {
  "{pairing.stage.title}: {pairing.home.description}, against {pairing.away.description}."
}

pub view Pairings(pairings: List<Pairing>, is_trial: Bool = false) {
  live heading = if is_trial { "First pairings in your trial" } else { "First pairings, as they stand" }
  live sentences = pairings.map(pairing => sentence(pairing))

  if not pairings.is_empty() {
    <div class="card stack pairings">
      <header class="row">
        <h2>{@heading}</h2>
        <ReadAloud sentences={[Text("{@heading}.")] + @sentences} subject={Text("first pairings")}/>
      </header>
      <ul class="list">
        for i, line in @sentences key i { <li>{line}</li> }
      </ul>
    </div>
  }
}

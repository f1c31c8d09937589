// A button that reads a table out in the device's own voice, for people with no screen reader or
// for a whole team at once.
import icons { Icon }
import widgets/toasts
import ../../share/words
import ../../src/standings { Row }
import ./row_text
import ./voice { Voice }

// Some browsers cut a long utterance short, so each sentence is its own.
pub fn script(opening: List<Text>, rows: [Row]) -> List<Text> {
  opening + rows.flat_map(row => {
    through = row_text.going_through(row).map(phrase => ", {phrase}") else ""
    standing: List<Text> = [
      "In {row_text.place(row)} place, {row.name}, with {words.points(row.points)}{through}.",
    ]
    if row.reason is some(reason) { standing + [copy reason] } else { standing }
  })
}

// A screen can have several of these buttons, and the one that's pressed last silences the others.
var readings_started = 0

// `subject` tells this button from the screen's others.
pub view ReadAloud(sentences: List<Text>, subject: Text? = none) {
  var own_reading: Int? = none
  live is_reading = @own_reading == @readings_started
  live label = if @is_reading { "Stop reading" } else { "Read aloud" }

  fn start() {
    @readings_started += 1
    @own_reading = @readings_started
  }

  // Leaving the screen stops this too, and so silences the voice.
  task read {
    run while @is_reading

    // An earlier reading silences the voice as it stops, so that has to be over first.
    if @readings_started > 1 { await sleep(100ms) }
    for sentence in copy sentences {
      if await Voice.say(sentence) is not :said {
        toasts.show("This device has no voice to read with.", kind: :error)
        break
      }
    }

    @own_reading = none
  }

  <button
    class="primary"
    aria-label={subject.map(name => "{@label}: {name}")}
    on.click={if @is_reading { @own_reading = none } else { start() }}
  >
    <Icon name={if @is_reading { icons.square } else { icons.volume_2 }}/>
    {@label}
  </button>
}

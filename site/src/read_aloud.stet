// A button that reads a table out in the device's own voice, for people with no screen reader or
// for a whole team at once.
import icons { Icon }
import widgets/toasts
import ../../share/words
import ../../src/standings { Row }
import ./row_text
import ./voice { Voice }

// Some browsers cut a long utterance short, so each sentence is its own.
pub fn script(opening: List<Text>, rows: [Row]) -> List<Text> {
  opening + rows.flat_map(row => {
    standing: List<Text> = [
      "In {row_text.place(row)} place, {row.name}, with {words.points(row.points)}.",
    ]
    if row.reason is some(reason) { standing + [copy reason] } else { standing }
  })
}

pub view ReadAloud(sentences: List<Text>) {
  var is_reading = false

  // Leaving the screen stops this too, and so silences the voice.
  task read {
    run while @is_reading

    for sentence in copy sentences {
      if await Voice.say(sentence) is not :said {
        toasts.show("This device has no voice to read with.", kind: :error)
        break
      }
    }

    @is_reading = false
  }

  <button class="primary" on.click={@is_reading = not @is_reading}>
    <Icon name={if @is_reading { icons.square } else { icons.volume_2 }}/>
    if @is_reading { "Stop reading" } else { "Read aloud" }
  </button>
}

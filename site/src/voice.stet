// The device's speech synthesizer, behind a port so that a test can listen to it.
import browser

pub port Voice {
  // This waits until the sentence has been said.
  say(sentence: Str) within 2m -> said | no_voice
}

pub data DeviceVoice {}

pub DeviceVoice is Voice {
  fn say(self, sentence: Str) -> Voice.say {
    if not window.supports("speechSynthesis") { return :no_voice }
    utterance = SpeechSynthesisUtterance(sentence)
    utterance.lang = "en"
    on_exit(() => window.speech_synthesis.cancel())
    window.speech_synthesis.speak(utterance)
    await race(
      () => {
        _ = await utterance.next_end()
        Voice.say.said
      },
      () => {
        _ = await utterance.next_error()
        Voice.say.no_voice
      },
    )
  }
}

import random
import test_tabs { BrowserTab, css, open_tab }
import server/scenarios { wait }
import ../site/src/voice { Voice }
import ./account { joined, signed_in }
import ./cup { Cup }
import ./main { play }
import ./sample
import ./trials { half_played }

with scenarios, test_tabs, Voice = FakeVoice {}

pub data FakeVoice {}

pub FakeVoice is Voice {
  fn say(self, _sentence: Str) -> Voice.say { :said }
}

pub fn said() -> List<Text> { Voice.say.calls.map(call => Text(call.args.sentence)) }

test "the standings are read out from the top, each with its reason" {
  play(() => {
    tab = open_tab(half_played().address())
    tab.click("Read aloud")
    wait(5s)
    expect said() == [
      "Standings for Spring Cup.",
      "1 of 3 games played.",
      "In 1st place, Owls, with 3 points.",
      "Points put Owls above Cats, 3 to 0.",
      "In 2nd place, Cats, with 0 points.",
      "Goal difference puts Cats above Bats, zero against minus 2, with both level on 0 points.",
      "In 3rd place, Bats, with 0 points.",
    ]
    expect tab.is_visible("Read aloud")
  })
}

test "a shared place is read out as one" {
  play(() => {
    cup = Cup(signed_in("director"), ["Owls", "Bats"])
    cup.add_result("Owls", 2, "Bats", 2)
    cup.end_play()
    open_tab(cup.address()).click("Read aloud")
    wait(5s)
    expect said()[1..] == [
      "Every game has been played.",
      "In joint 1st place, Bats, with 1 point.",
      "Nothing separates Bats from Owls, with both level on 1 point and on every tiebreak, so they are marked for drawing lots.",
      "In joint 1st place, Owls, with 1 point.",
    ]
  })
}

test "while play is open, the screen and the voice both say that lots wait" {
  play(() => {
    cup = Cup(signed_in("director"), ["Owls", "Bats", "Foxes", "Hares"])
    cup.add_result("Owls", 5, "Bats", 3)
    cup.add_result("Foxes", 5, "Hares", 3)
    tab = open_tab(cup.address())
    tab.click("Read aloud")
    wait(5s)
    expect said()[1..3]
      == ["Every game listed so far has been played.", "Lots wait until play has ended."]
    expect tab.has_text(css(".progress"), said()[1]) and tab.is_visible(said()[2])
  })
}

test "a trial is announced as one, and the reading can be stopped" {
  play(() => {
    tab = joined("cy").open_tab(half_played().address("/trial"))
    tab.click("Read aloud")
    tab.click("Stop reading")
    wait(5s)
    expect Voice.say.calls[0].args.sentence == "These standings are a trial, and are not official."
    expect Voice.say.calls.size < 6
  })
}

test "a device that has no voice says so" {
  play(() => {
    tab = open_tab(half_played().address())
    Voice.say.answer_next(:no_voice)
    tab.click("Read aloud")
    wait(1s)
    expect tab.is_visible("This device has no voice to read with.") and tab.is_visible("Read aloud")
  })
}

fn is_reading(tab: BrowserTab) -> Bool { tab.count(css("button"), showing: "Stop reading") > 0 }

// A test hangs if the page sends a request while a fake voice is in mid-sentence, which rules out
// `run_random_steps`. None of a visitor's buttons sends one, so this goes among those by keyboard.
test "no button that a visitor presses during a reading breaks the page" {
  play(() => {
    signed_in("director").send(Server.sample.load())
    tab = open_tab("/", browser: "visitor")
    (name, button, sentences) =
      each(("Regional Open", "Read aloud", 13), ("National Championship", "Read aloud: Pool B", 9))
    tab.click("Sample: {name}")
    wait(5s)

    var rng = random.new(1), during = 0
    for _ in 0..100 {
      for _ in 0..=rng.below(4) { tab.press("tab") }
      if tab.count(css("main button:focus")) == 0 { continue }
      if not is_reading(tab) {
        tab.fire_event(button, "click")
        wait(110ms)  // A later reading pauses before it speaks.
      }

      during += Int(is_reading(tab))
      tab.press(if rng.chance(0.5) { "enter" } else { "space" })
      expect tab.count(css("button"), showing: "Stop reading") <= 1
    }

    // Then a fresh reading still goes from the top to the bottom.
    wait(10s)
    expect during > 20 and not is_reading(tab)
    before = said().size
    tab.click(button)
    wait(5s)
    expect said()[before].starts_with("Standings") and said().size - before == sentences
  })
}

// The order that a director is shown is the one that's saved, for a draw and for the tiebreaks.
import random
import test_tabs { BrowserTab, css }
import server/scenarios { wait }
import ./account { signed_in }
import ./cup { Cup }
import ./main { play }
import ./standings { ladder }

with scenarios, test_tabs

// The names from the top of the screen down, which during a move isn't the document's order.
fn shown(tab: BrowserTab, list: Str) -> List<Text> {
  wait(300ms)  // The rows slide.
  (names, boxes) = (tab.texts(css("{list} strong")), tab.bounding_boxes(css("{list} strong")))
  List
    .filled_by(names.size, i => (boxes[i].y.to_int() else panic("it has a place"), names[i]))
    .sorted()
    .map(it => copy it.1)
}

// As the card instructs, with nothing to finish the move.
fn press_handle_and_up(tab: BrowserTab, name: Str) {
  if each(true, false) { tab.click("Move {name}") } else { tab.press_in("Move {name}", "enter") }
  tab.press("up")
}

fn tab_to_and_press(tab: BrowserTab, button: Str) {
  for _ in 0..6 {
    if not tab.is_focused(button) { tab.press("tab") }
  }

  expect tab.is_focused(button)
  tab.press("enter")
}

fn click_or_tab_to(tab: BrowserTab, button: Str) {
  if each(true, false) { tab.click(button) } else { tab_to_and_press(tab, button) }
}

test "a draw is recorded as it's shown after a move by the keys" {
  play(() => {
    cup = Cup(signed_in("director"), ["Owls", "Bats", "Foxes"])
    _ = cup.director.send(cup.formatting(1, 2))
    cup.add_result("Owls", 2, "Bats", 1)
    cup.add_result("Owls", 2, "Foxes", 1)
    cup.end_play()
    tab = cup.director.open_tab(cup.address())
    press_handle_and_up(tab, "Foxes")
    expect shown(tab, ".draw") == ["Foxes", "Bats"]
    click_or_tab_to(tab, "Record this order")
    expect tab.is_visible("The draw's order was Foxes, then Bats.")
    expect tab.texts(css(".pairings li"))
      == ["Final: Owls, 1st in the standings, against Foxes, 2nd in the standings."]
  })
}

test "the tiebreaks are saved as they're shown after a move by the keys" {
  play(() => {
    cup = Cup(signed_in("director"), ["Owls", "Bats", "Foxes", "Hares"])
    cup.add_result("Owls", 3, "Foxes", 0)
    cup.add_result("Bats", 6, "Hares", 5)
    expect cup.table().standings.rows[0].name == "Owls"
    tab = cup.director.open_tab(cup.address("/setup"))
    press_handle_and_up(tab, "Goals scored")
    click_or_tab_to(tab, "Save order")
    expect tab.is_visible("The standings now use this order.")
    expect shown(tab, ".tiebreak-order")[0] == "Goals scored"
    tab.click("Standings")
    expect ladder(tab)[0] == "1st Bats"
  })
}

test "a screen reader is told where a row is, and never that its move was canceled" {
  play(() => {
    cup = level_cup()
    tab = cup.director.open_tab(cup.address())
    heard = css(".draw [role=status], .draw [aria-live]")
    tab.press_in("Move Owls", "enter")
    expect tab.texts(heard) == ["Owls, 4th of 4. The arrow keys move it."]
    tab.press("up")
    expect tab.texts(heard) == ["Owls, 3rd of 4. The arrow keys move it."]
    tab.press(each("tab", "escape", "enter"))
    expect tab.texts(heard) == ["Owls, 3rd of 4."]
    expect shown(tab, ".draw") == ["Bats", "Foxes", "Owls", "Hares"]
  })
}

test "a row can be moved by a drag, or by tapping its handle and then its place" {
  play(() => {
    cup = level_cup()
    tab = cup.director.open_tab(cup.address())
    if each(true, false) {
      tab.drag("Move Owls", "Move Bats")
    } else {
      tab.tap("Move Owls")
      tab.tap(css(".draw strong", text: "Bats"))
    }

    tab.click("Record this order")
    expect tab.is_visible("The draw's order was Owls, then Bats, then Foxes, then Hares.")
  })
}

// ## Any way of arranging

const keys: List<Text> = ["up", "down", "home", "end", "enter", "escape", "tab"]

fn arrange_at_random(tab: BrowserTab, list: Str, edit rng: random.Rng) {
  for _ in 0..3 {
    [name, other] = rng.sample(tab.texts(css("{list} strong")), 2) else panic("it has several rows")
    match rng.below(5) {
      0 => tab.drag("Move {name}", "Move {other}")
      1 => tab.tap("Move {name}")
      2 => tab.click("Move {name}")
      else => tab.press_in("Move {name}", "enter")
    }

    // It's usually just the arrows, which leave the row held.
    choices = if rng.chance(0.7) { 2 } else { keys.size }
    for _ in 0..rng.below(4) {
      if tab.count(css("{list} li :focus")) > 0 { tab.press(keys[rng.below(choices)]) }
    }
  }
}

// Returns the order that was shown before the director went to the button.
fn arrange_and_press(tab: BrowserTab, list: Str, button: Str, seed: Int) -> List<Text> {
  var rng = random.new(seed)
  arrange_at_random(tab, list, edit rng)
  order = shown(tab, list)
  match seed % 3 {
    0 => tab.click(button)
    1 => tab.tap(button)
    else => tab.press_in(button, "enter")
  }

  order
}

// Nothing separates its four teams.
fn level_cup() -> Cup {
  cup = Cup(signed_in("director"), ["Owls", "Bats", "Foxes", "Hares"])
  cup.add_result("Owls", 1, "Bats", 1)
  cup.add_result("Foxes", 1, "Hares", 1)
  cup.end_play()
  cup
}

test "however a draw is arranged, the table gets the order that was shown" {
  set_time_limit(2m)
  play(() => {
    cup = level_cup()
    tab = cup.director.open_tab(cup.address())
    order = arrange_and_press(tab, ".draw", "Record this order", each(0..12))
    expect tab.is_visible("Final standings")
    expect cup.table().standings.rows.map(row => copy row.name) == order
  })
}

test "however the tiebreaks are arranged, they're saved in the order that was shown" {
  set_time_limit(2m)
  play(() => {
    cup = level_cup()
    tab = cup.director.open_tab(cup.address("/setup"))
    order = arrange_and_press(tab, ".tiebreak-order", "Save order", each(12..24))
    expect cup.setup().tiebreaks.map(it => Text(it.title())) == order
  })
}

import test_tabs { css, open_tab }
import server/scenarios { anonymous }
import ./account { joined, signed_in }
import ./main { play }
import ./people { invited }

test "a director starts tournaments, and a visitor sees them, newest first"
    with scenarios, test_tabs {
  play(() => {
    visitor = open_tab("/")
    expect visitor.is_visible("There are no tournaments yet.")
    expect not visitor.is_visible("Create tournament")

    director = signed_in("director")
    _ = director.send(Server.tournaments.create("Spring Cup"))
    tab = director.open_tab("/")
    tab.type("Tournament name", "Autumn Cup")
    tab.click("Create tournament")
    visitor.reload()
    expect visitor.texts(css(".tournaments h2")) == ["Autumn Cup", "Spring Cup"]
  })
}

test "only a director starts a tournament" with scenarios {
  play(() => {
    creating = Server.tournaments.create("Spring Cup")
    expect anonymous().send(creating) fails e and e.kind is :signed_out
    for member in [joined("cy"), invited("ola", :official).0] {
      expect member.send(creating) fails e and e.message == "Only a director can do that."
    }
  })
}

import test_tabs { css }
import server/scenarios
import ./account { signed_in }
import ./main { play }
import ./tournaments

with scenarios

test "a director adds, renames and removes teams" with test_tabs {
  play(() => {
    tab = signed_in("director").open_tab("/")
    tab.type("Tournament name", "Spring Cup")
    tab.click("Create tournament")
    for name in ["Owls", " bats ", "Cats"] {
      tab.type("New team", name)
      tab.click("Add team")
    }

    expect tab.texts(css(".teams strong")) == ["bats", "Cats", "Owls"]
    expect tab.is_visible("3 teams so far.")

    tab.click("Rename bats")
    tab.type("New name for bats", "Bats")
    tab.click("Save")
    tab.click("Remove Cats")
    tab.click("Remove")
    expect tab.texts(css(".teams strong")) == ["Bats", "Owls"]
  })
}

test "two teams in one tournament can't share a name, however it's typed" {
  play(() => {
    director = signed_in("director")
    cup = director.send(Server.tournaments.create("Cup"))
    _ = director.send(Server.teams.add(cup, "Owls"))
    bats = director.send(Server.teams.add(cup, "Bats"))
    taken = "There's already a team called Owls."
    expect director.send(Server.teams.add(cup, " OWLS")) fails e and e.message == taken
    expect director.send(Server.teams.rename(cup, bats, Edit.of("Bats", "owls"))) fails e
      and e.message == taken

    shield = director.send(Server.tournaments.create("Shield"))
    _ = director.send(Server.teams.add(shield, "Owls"))
  })
}

test "a team isn't renamed or removed from a screen that's behind" {
  play(() => {
    director = signed_in("director")
    cup = director.send(Server.tournaments.create("Cup"))
    id = director.send(Server.teams.add(cup, "Owls"))
    _ = director.send(Server.teams.rename(cup, id, Edit.of("Owls", "Hawks")))
    expect director.send(Server.teams.rename(cup, id, Edit.of("Owls", "Bats"))) fails e
      and e.code == "changed_elsewhere"
    expect director.send(Server.teams.remove(cup, Seen.of(ListedTeam {
      id,
      name: "Owls",
      pool: :a,
    }))) fails e and e.code == "changed_elsewhere"
  })
}

test "a table takes 24 teams and no more" {
  play(() => {
    director = signed_in("director")
    cup = director.send(Server.tournaments.create("Cup"))
    for number in 1..=24 { _ = director.send(Server.teams.add(cup, "Team {number}")) }
    expect director.send(Server.teams.add(cup, "Owls")) fails e and e.message.contains("up to 24")
  })
}

test "a doubled space doesn't make a new name" {
  play(() => {
    director = signed_in("director")
    cup = director.send(Server.tournaments.create("Cup"))
    _ = director.send(Server.teams.add(cup, "Red Sox"))
    expect director.send(Server.teams.add(cup, "Red  Sox")) fails e
      and e.message == "There's already a team called Red Sox."
  })
}

// Pasted text can have these, and they're neither drawn nor spoken.
const unseen: [Str] = ["", "\u{ad}", "\u{200b}", "\u{200e}", "\u{2060}", "\u{feff}"]

test "a name is taken just when it has the same words, whatever is between and inside them" {
  play(() => {
    director = signed_in("director")
    cup = director.send(Server.tournaments.create("Cup"))
    _ = director.send(Server.teams.add(cup, "Red Sox"))
    owls = director.send(Server.teams.add(cup, "Owls"))
    for gap in [" ", "  ", "\t", "\n", "\u{a0}", " \u{3000}"] {
      for mark in unseen {
        name = TeamName.of("{mark}RE{mark}D{gap}{mark}{gap}sox{mark}") else panic("it's short")
        expect director.send(Server.teams.add(cup, name)) fails e and e.message == taken_by_sox
        expect director.send(Server.teams.rename(cup, owls, Edit.of("Owls", name))) fails e
          and e.message == taken_by_sox
      }
    }

    different: [TeamName] = ["Red Sox 2", "Réd Sox", "Sox Red", "Red"]
    for name in different { expect director.send(Server.teams.add(cup, name)) succeeds }
    expect director.send(Server.teams.add(cup, "\u{200e} \u{200e}")) fails e
      and e.message == "Enter the team's name."
  })
}

const taken_by_sox = "There's already a team called Red Sox."

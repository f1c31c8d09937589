// What the score form's tests share.
import test_tabs { BrowserTab, role }
import server/scenarios { anonymous, wait }
import ../account { signed_in }
import ../cup { Cup }
import ../knockout
import ../people { official }

// Owls are in the final, and Hares have yet to play Bats for the other place.
pub fn one_finalist() -> Cup {
  pools: List<List<Text>> = [["Owls", "Bats"], ["Hares", "Moles"]]
  cup = Cup.with_pools(signed_in("director"), pools, 4)
  cup.add_result("Owls", 2, "Bats", 1)
  cup.add_result("Hares", 2, "Moles", 1)
  cup.end_play()
  cup.start_knockout()
  cup.director.send(cup.scoring(:semifinal_1, 3, 1))
  cup
}

// The final is Owls against Hares.
pub fn two_finalists() -> Cup {
  cup = one_finalist()
  cup.director.send(cup.scoring(:semifinal_2, 3, 1))
  cup
}

pub fn gold(cup: Cup) -> Text? {
  anonymous().send(Server.knockout.follow(cup.id)).medals.gold?.name
}

pub fn open_as_official(cup: Cup, screen: Str) -> BrowserTab {
  official("ola").open_tab(cup.address(screen))
}

pub fn type_goals(tab: BrowserTab, team: Str, goals: Int, other: Str, other_goals: Int) {
  tab.type("Goals for {team}", "{goals}")
  tab.type("Goals for {other}", "{other_goals}")
}

// This gives the page time to catch up, and to send again any press that was made offline.
pub fn reconnect(tab: BrowserTab) {
  tab.set_network(:ok)
  wait(20s)
}

pub fn are_empty(tab: BrowserTab, team: Str, other: Str) -> Bool {
  tab.value("Goals for {team}") == "" and tab.value("Goals for {other}") == ""
}

pub fn is_told(tab: BrowserTab, news: Str) -> Bool {
  tab.texts(role(:alert)).any(it => it.contains("Nothing was saved. {news}"))
}

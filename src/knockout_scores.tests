// The knockout's scores. src/score_form/ has the tests of the form that enters them.
import calls { Edit }
import tasks
import test_tabs { BrowserTab, css, open_tab }
import time
import server/scenarios { kill, start, wait }
import ./account { joined }
import ./championship
import ./cup { Cup }
import ./knockout
import ./main { play }
import ./people { invited }
import ./records { When }
import ./seeding { in_order }
import ./teams
import ./trials

with scenarios

fn sides(cup: Cup, stage: Stage) -> Text {
  game = cup.knockout_game(stage)
  "{game.home.description} | {game.away.description}"
}

test "the final waits for its teams, and a semifinal can't be tried" {
  play(() => {
    (cup, coach) = (championship.before_semifinals(), joined("cy"))
    expect sides(cup, :semifinal_1) == "Owls, 1st in Pool A | Moles, 2nd in Pool B"
    expect sides(cup, :semifinal_2) == "Hares, 1st in Pool B | Bats, 2nd in Pool A"
    expect sides(cup, :final) == "the winner of semifinal 1 | the winner of semifinal 2"
    expect cup.director.send(cup.scoring(:final, 1, 0)) fails e
      and e.message == "A game can't take a score until both its teams are known."
    expect coach.send(
      Server.trials.try_score(cup.id, "semifinal_1", cup.pair("Owls", "Moles"), Score {
        home: 1,
        away: 0,
      })
    ) fails e and e.message == "A knockout game can't be tried."

    expect coach.send(cup.scoring(:semifinal_1, 1, 0)) fails e and e.kind is :forbidden
    expect cup.knockout_game(:quarterfinal_1) fails e
      and e.message == "This knockout has no such game."
  })
}

test "just a level score names who won on extra throws, and the winners go on" {
  play(() => {
    (cup, (ola, _)) = (championship.before_semifinals(), invited("ola", :official))
    tables = cup.official()
    expect ola.send(cup.scoring(:semifinal_1, 4, 4)) fails e
      and e.message == "The score is level, so say who won on extra throws."
    ola.send(cup.scoring(:semifinal_1, 4, 4, extra_throws: :away))
    expect cup.knockout_history(:semifinal_1) == ["ola: Owls 4, Moles 4. Moles won on extra throws"]
    expect cup.cancel_knockout() fails e
      and e.message == "The knockout can't be canceled, since semifinal 1 has a score."
    expect ola.send(cup.scoring(:semifinal_2, 6, 2, extra_throws: each(:home, :away))) fails e
      and e.message == "Only a level score has a winner on extra throws."
    ola.send(cup.scoring(:semifinal_2, 6, 2))

    kill()
    start([])
    expect sides(cup, :final) == "Moles, who beat Owls | Hares, who beat Bats"
    expect sides(cup, :bronze) == "Owls, who lost to Moles | Bats, who lost to Hares"
    expect cup.official() == tables
  })
}

fn expect_winners_stay(cup: Cup, reason: Str) {
  for change in [
    cup.scoring(:semifinal_2, 2, 6),
    cup.unscoring(:semifinal_2),
    cup.scoring(:semifinal_1, 4, 4, extra_throws: :home),
  ] {
    expect cup.director.send(change) fails e
      and e.message == "This game's winner can't be changed or cleared while {reason} first."
  }
}

test "a winner only changes once the games that it feeds are cleared, which then follow" {
  play(() => {
    (cup, (ola, _)) = (championship.finished(), invited("ola", :official))
    when = When { day: time.Date.parse("2027-03-07"), time: time.TimeOfDay.of(15, 0, 0) }
    scheduling = Server.knockout.schedule(cup.id, :final, Edit.of(When {}, when))
    expect ola.send(scheduling) fails e and e.kind is :forbidden
    _ = cup.director.send(scheduling)

    ola.send(cup.scoring(:semifinal_2, 6, 3))
    expect_winners_stay(cup, "the bronze medal game and the final have scores. Clear those")
    ola.send(cup.unscoring(:final))
    expect_winners_stay(cup, "the bronze medal game has a score. Clear that")
    ola.send(cup.unscoring(:bronze))
    late = cup.scoring(:final, 2, 0)
    ola.send(cup.scoring(:semifinal_2, 2, 6))

    expect sides(cup, :final) == "Moles, who beat Owls | Bats, who beat Hares"
    expect sides(cup, :bronze) == "Owls, who lost to Moles | Hares, who lost to Bats"
    expect cup.knockout_game(:final).when == when
    expect ola.send(late) fails e
      and e.message == "Nothing was saved. This game is now Moles against Bats."
    expect cup.knockout_history(:final) == ["ola: cleared", "The director: Moles 1, Hares 5"]
  })
}

test "the first two quarterfinals' winners meet, as do the last two's" {
  play(() => {
    cup = in_order([4, 4], 8)
    cup.end_play()
    cup.start_knockout()
    cup.director.send(cup.scoring(:quarterfinal_1, 1, 0))
    cup.director.send(cup.scoring(:quarterfinal_2, 0, 1))
    cup.director.send(cup.scoring(:quarterfinal_4, 1, 0))
    expect sides(cup, :semifinal_1) == "A1, who beat B4 | A3, who beat B2"
    expect sides(cup, :semifinal_2) == "the winner of quarterfinal 3 | A2, who beat B3"

    cup.director.send(cup.scoring(:semifinal_1, 1, 0))
    cup.director.send(cup.scoring(:quarterfinal_4, 0, 1))
    expect cup.director.send(cup.unscoring(:quarterfinal_2)) fails e
      and e.message.contains("while semifinal 1 has a score")
  })
}

test "an old screen can't overwrite or clear a newer score, and is told who entered it" {
  play(() => {
    (cup, (ola, _)) = (championship.before_semifinals(), invited("ola", :official))
    late = each(cup.scoring(:semifinal_1, 1, 0), cup.unscoring(:semifinal_1))
    ola.send(cup.scoring(:semifinal_1, 5, 3))
    expect cup.director.send(late) fails e
      and e.message == "Nothing was saved. In the meantime, ola has entered Owls 5, Moles 3."
  })
}

test "a canceled knockout keeps its histories, even a removed team's, and its screens stay old" {
  play(() => {
    cup = in_order([3], 2)
    director = cup.director
    cup.end_play()
    cup.start_knockout()
    director.send(cup.scoring(:final, 3, 0))
    director.send(cup.unscoring(:final))
    late = cup.scoring(:final, 1, 0)
    cup.cancel_knockout()
    expect director.send(late) fails e
      and e.message == "The knockout hasn't started, or has been canceled."

    director.send(cup.reopening())
    director.send(cup.clearing("A1", "A2"))
    director.send(cup.clearing("A2", "A3"))
    director.send(Server.teams.remove(cup.id, Seen.of(cup.setup().teams[1])))
    _ = director.send(Server.teams.rename(cup.id, cup.team("A1"), Edit.of("A1", "Owls")))
    cup.end_play()
    cup.start_knockout()
    expect director.send(late) fails e
      and e.message == "Nothing was saved. This game is now Owls against A3."
    expect cup.knockout_history(:final)[1] == "The director: Owls with 3 goals, A2 with 0 goals"
  })
}

type Race = same_game | earlier_winner | canceling

test "a score can race another, a change to its teams, or canceling, and only one is saved" {
  play(() => {
    race = each(Race.all)
    simulate(only: [], () => {
      cup = in_order([1, 1, 1, 2], 4)
      cup.end_play()
      cup.start_knockout()
      if race is not :canceling {
        cup.director.send(cup.scoring(:semifinal_1, 1, 0))
        cup.director.send(cup.scoring(:semifinal_2, 1, 0))
      }

      (stage, rival) = match race {
        :same_game => (Stage.final, cup.scoring(:final, 0, 1))
        :earlier_winner => (Stage.final, cup.scoring(:semifinal_1, 0, 1))
        :canceling => (Stage.semifinal_1, Server.knockout.cancel(cup.id))
      }

      changes = [cup.scoring(stage, 7, 0), rival]
      is_saved = tasks.map_index(2, i => cup.director.post_call(changes[i]).status() == 200)
      expect is_saved[0] != is_saved[1]
      cup.start_knockout()
      expect (cup.knockout_game(stage).score?.goals.home == 7) == is_saved[0]
    })
  })
}

// ## Through the page

test "a director sets a game's day and time before its teams are known" with test_tabs {
  play(() => {
    cup = championship.before_semifinals()
    tab = cup.director.open_tab(cup.address("/knockout/final"))
    tab.type("Day (optional)", "2027-03-07")
    tab.type("Time (optional)", "15:00")
    tab.click("Save schedule")
    cup.cancel_knockout()
    cup.start_knockout()
    visitor = open_tab(cup.address("/knockout"))
    expect visitor.has_text(css(".knockout li:last-child"), "March 7, 2027 at 3:00")
    visitor.click("Semifinal 1")
    expect visitor.is_visible("Not played yet") and visitor.count(css("main form")) == 0
  })
}

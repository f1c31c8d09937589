import calls { Edit, Seen }
import time
import server/access_test { Customer }
import server/request_search
import server/scenarios { TestClient, anonymous }
import server/two_worlds
import ../share/format { Pool }
import ../share/listed { Slot }
import ../share/tiebreak { TiebreakOrder, usual_order }
import ./account { joined, signed_in }
import ./cup { Cup }
import ./games
import ./lots
import ./main { play }
import ./outlook
import ./people { invited }
import ./records { When }
import ./teams
import ./tournaments
import ./ending
import ./knockout

// This finds each export by itself, and fails if a user can see or change what's another's, or use
// what's only for a higher role. What's meant for everyone is listed here.
test "each route keeps users apart" with scenarios {
  set_time_limit(5m)
  access_test.run(play, set_up_users, [
    :shared("/_calls/account/join"),
    :shared("/_calls/reset/*"),
    :shared("/_calls/games/list"),
    :shared("/_calls/games/one"),
    :shared("/_calls/knockout/follow"),
    :shared("/_calls/knockout/game"),
    :shared("/_calls/knockout_scores/history"),
    :shared("/_calls/scores/history"),
    :shared("/_calls/standings/official"),
    :shared("/_calls/tournaments/has_knockout"),
    :shared("/_calls/tournaments/list"),
    :shared("/_calls/tournaments/title"),

    // Anyone may try scores for any game. The last test below shows that those stay private.
    :shared_input("/_calls/trials/*", "tournament_id"),
    :shared_input("/_calls/trials/*", "game_id"),
    :shared_input("/_calls/outlook/*", "tournament_id"),
    :shared_input("/_calls/outlook/*", "team_id"),
  ])
}

// The test above lets a `:shared` route send anything. This one plays a scene twice, changing only
// a secret, and fails if any route then sends an outsider something different.
test "only a director can tell what a member's email address is" with scenarios {
  set_time_limit(5m)
  two_worlds.run(play, worlds => {
    (director, (ola, _)) = (signed_in("director"), invited("ola", :official))
    cup = Cup(director, ["Owls", "Bats"])
    _ = cup.add_game("Owls", "Bats")
    _ = worlds.secretly_either(
      owner: director,
      outsiders: [ola, anonymous()],
      () => director.post_call(Server.people.invite("Ann", "ann@example.com", :coach)),
      () => director.post_call(Server.people.invite("Ann", "amy@example.com", :coach)),
    )

    try_edits(cup, ola)
    try_edits(cup, anonymous())
  })
}

test "nobody else can tell that a coach has tried a score, not even a director" with scenarios {
  set_time_limit(5m)
  two_worlds.run(play, worlds => {
    (coach, rival, cup) = (joined("cy"), joined("di"), Cup(signed_in("director"), ["Owls", "Bats"]))
    (ola, _) = invited("ola", :official)
    _ = cup.add_game("Owls", "Bats")
    trying = cup.trying("Owls", 7, "Bats", 2)

    // This one has a trial score too, and is then played through its knockout and deleted.
    spare = Cup.with_pools(cup.director, [["Cats", "Dogs"]], 2)
    _ = spare.add_game("Cats", "Dogs")
    trying_spare = spare.trying("Cats", 7, "Dogs", 2)
    _ = worlds.secretly(
      owner: coach,
      outsiders: [rival, ola, copy cup.director, anonymous()],
      () => {
        coach.send(trying_spare)
        coach.post_call(trying)
      },
    )

    for outsider in [rival, ola, anonymous(), copy cup.director] { try_edits(cup, outsider) }
    cup.director.send(spare.entering("Cats", 1, "Dogs", 1))
    spare.end_play()
    cup.director.send(Server.lots.record(spare.id, [spare.team("Cats"), spare.team("Dogs")]))
    spare.start_knockout()
    cup.director.send(spare.scoring(:final, 1, 0))
    seen = Seen.of(spare.setup())
    cup.director.send(Server.tournaments.delete(seen))
  })
}

// Has an outsider send the writes that two_worlds can't make up, so that their replies are compared
// too. The game between Owls and Bats is left unplayed.
fn try_edits(cup: Cup, outsider: TestClient) {
  (game, owls, bats) = (cup.game("Owls", "Bats"), cup.team("Owls"), cup.team("Bats"))
  setup = cup.setup()
  _ = outsider.post_call(Server.games.move(cup.id, game.id, Edit.of(game.slot, Slot { round: 2 })))
  _ = outsider.post_call(
    Server.tournaments.order_tiebreaks(cup.id, Edit.of(usual_order, reversed_order))
  )
  _ = outsider.post_call(Server.lots.record(cup.id, [owls, bats]))
  _ = outsider.post_call(Server.ending.end_play(cup.id))
  _ = outsider.post_call(cup.reopening())
  _ = outsider.post_call(cup.changing_teams(game.id, "Bats", "Owls"))
  _ = outsider.post_call(Server.games.add(cup.id, bats, owls, Slot { round: 3 }))
  _ = outsider.post_call(Server.games.add_round_robin(cup.id))
  _ = outsider.post_call(Server.knockout.schedule(cup.id, :final, Edit.of(When {}, When {})))

  // Any of those edits makes this screen old, so the tournament stays.
  _ = outsider.post_call(Server.tournaments.delete(Seen.of(setup)))
}

const reversed_order: TiebreakOrder = [:head_to_head, :goals_scored, :goal_difference]

test "no request breaks a rule, or panics" (seed: request_search.Seed) with scenarios {
  set_time_limit(5m)
  request_search.run(play, seed, set_up_users)
}

// What a role may use comes after `except`, so that a route that's added later is refused too.
const open_to_coaches = """
  /_calls/account/* /_calls/reset/* /_calls/session /_calls/sign_out /_calls/tournaments/list
  /_calls/tournaments/title /_calls/games/list /_calls/games/one /_calls/scores/history
  /_calls/standings/official /_calls/trials/* /_calls/outlook/*
  /_calls/knockout/follow /_calls/knockout/game /_calls/knockout_scores/history
  /_calls/tournaments/has_knockout
  """

// This is called for each of two users, on one server.
fn set_up_users(name: Str) -> Customer {
  (coach, signed_out, director) = (joined(name), joined("old-{name}"), signed_in("director"))
  expect signed_out.post("/_calls/sign_out", "").status() == 204
  (official, _) = invited("official-{name}", :official)
  (leaver, leaver_id) = invited("left-{name}", :director)
  change_invitation(name, director)
  set_up_tournament(name, director, coach)
  send_examples(name, director)
  send_knockout_examples(name, director)
  Customer {
    people: [copy coach],
    staff: [copy director, copy official],
    staff_only: [
      "/_calls/people/*", "/_calls/tournaments/create", "/_calls/tournaments/rename",
      "/_calls/tournaments/setup", "/_calls/teams/*", "/_calls/lots/*",
      "/_calls/tournaments/delete", "/_calls/sample/load", "/_calls/tournaments/order_tiebreaks",
      "/_calls/scores/enter", "/_calls/scores/clear", "/_calls/games/add",
      "/_calls/games/add_round_robin", "/_calls/games/move", "/_calls/games/remove",
      "/_calls/ending/*", "/_calls/tournaments/set_format", "/_calls/knockout/start",
      "/_calls/knockout/cancel", "/_calls/knockout/schedule", "/_calls/knockout_scores/enter",
      "/_calls/knockout_scores/clear", "/_calls/games/set_teams",
    ],
    refused: [
      (signed_out, "/_calls/account/profile"),
      (coach, "/_calls/* except {open_to_coaches}"),
      (official, "/_calls/* except {open_to_coaches} /_calls/scores/* /_calls/knockout_scores/*"),
    ],
    leavers: [(leaver, director.new_call(Server.people.set_disabled(leaver_id, true)))],
  }
}

fn change_invitation(name: Str, director: TestClient) {
  id = director.send(Server.people.invite("guest-{name}", "guest-{name}@example.com", :coach))
  director.send(Server.people.set_role(id, :official))
  director.send(Server.people.withdraw(id))
}

// Leaves a tournament that has an unplayed game, a score and a trial.
fn set_up_tournament(name: Str, director: TestClient, coach: TestClient) {
  (owls, bats, cats) = ("{name} Owls", "{name} Bats", "{name} Cats")
  cup = Cup(director, [owls, bats, cats])
  _ = cup.add_game(owls, bats)
  cup.add_result(bats, 5, cats, 3)
  coach.send(cup.trying(owls, 2, bats, 1))
  _ = coach.send(Server.outlook.for_team(cup.id, cup.team(owls)))
}

// The tests can't make up requests that have to match what's saved, so this sends one of each.
fn send_examples(name: Str, director: TestClient) {
  (owls, bats) = ("{name} Owls", "{name} Bats")
  cup = Cup(director, [owls, bats])
  cup.change_teams(cup.add_game(bats, owls), owls, bats)
  director.send(Server.games.remove(cup.id, Seen.of(director.send(Server.games.list(cup.id))[0])))
  _ = director.send(
    Server.tournaments.order_tiebreaks(cup.id, Edit.of(usual_order, reversed_order))
  )
  _ = director.send(Server.tournaments.order_tiebreaks(cup.id, Edit.of(reversed_order, [
    :goals_scored, :head_to_head, :goal_difference,
  ])))
  _ = director.send(Server.tournaments.rename(cup.id, Edit.of("Spring Cup", "{name} Cup")))
  cats = director.send(Server.teams.add(cup.id, "{name} Cats"))
  _ = director.send(Server.teams.rename(cup.id, cats, Edit.of("{name} Cats", "{name} Lions")))
  _ = director.send(cup.formatting(4, 0))
  for i, pool in Pool.all[1..] {
    _ = director.send(Server.teams.move(cup.id, cats, Edit.of(Pool.all[i], pool)))
    _ = director.send(Server.teams.add(cup.id, "{name} {pool.title}", pool: pool))
  }

  cup.add_result(owls, 3, bats, 3)
  cup.end_play()
  director.send(Server.lots.record(cup.id, [cup.team(bats), cup.team(owls)]))
  director.send(Server.lots.withdraw(cup.id, Seen.of(director.send(Server.lots.list(cup.id))[0])))
  director.send(cup.reopening())
  director.send(cup.clearing(owls, bats))

  game = cup.game(owls, bats)
  slot = Slot { round: 2, time: time.TimeOfDay.of(9, 30, 0) }
  _ = director.send(Server.games.move(cup.id, game.id, Edit.of(game.slot, slot)))
  director.send(Server.games.remove(cup.id, Seen.of(cup.game(owls, bats))))
  director.send(Server.teams.remove(cup.id, Seen.of(game.home)))
  setup = cup.setup()
  director.send(Server.tournaments.delete(Seen.of(setup)))
}

fn send_knockout_examples(name: Str, director: TestClient) {
  (owls, bats) = ("{name} Owls", "{name} Bats")
  cup = Cup.with_pools(director, [[owls, bats]], 2)
  cup.add_result(owls, 3, bats, 1)
  cup.end_play()
  cup.start_knockout()
  when = When { time: time.TimeOfDay.of(9, 30, 0) }
  _ = director.send(Server.knockout.schedule(cup.id, :final, Edit.of(When {}, when)))
  director.send(cup.scoring(:final, 2, 2, extra_throws: :away))
  director.send(cup.unscoring(:final))
  cup.cancel_knockout()
  cup.start_knockout()
}

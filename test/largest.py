#!/usr/bin/env python3
"""Runs the largest tournament through the built server: 24 teams and 600 games.

Every game is tied, which is slow to rank, since the teams stay level through many tiebreaks. It
prints how long each query took. It's played in one pool, which is the most to rank at once, and
then in four, with a knockout of eight after each.
"""
import itertools
import json
import os
import subprocess
import tempfile
import time
import urllib.error
import urllib.request
import uuid

URL = os.environ["URL"]
DIRECTOR = {"email": "director@example.com", "password": uuid.uuid4().hex}
opener = urllib.request.build_opener(
    urllib.request.ProxyHandler({}), urllib.request.HTTPCookieProcessor()
)


def call(name, /, **arguments):
    headers = {"content-type": "application/json", "origin": URL, "idempotency-key": uuid.uuid4().hex}
    request = urllib.request.Request(f"{URL}/_calls/{name}", json.dumps(arguments).encode(), headers)
    with opener.open(request, timeout=30) as reply:
        return json.loads(reply.read() or "null")


def timed(name, /, **arguments):
    start = time.monotonic()
    result = call(name, **arguments)
    print(f"{name}: {(time.monotonic() - start) * 1000:.0f} ms")
    return result


def wait_for_server():
    for _ in range(300):
        try:
            return opener.open(f"{URL}/healthz", timeout=5)
        except OSError:
            time.sleep(0.1)
    raise SystemExit("the server didn't start")


def refused(reason, name, /, **arguments):
    try:
        call(name, **arguments)
    except urllib.error.HTTPError as refusal:
        assert reason in (reply := refusal.read().decode()), reply
    else:
        raise SystemExit(f"{name} was accepted")


def only_table(reply):
    [pool] = reply["pools"]
    return pool["standings"]["rows"]


def formatting(cup, pool_count, knockout_size):
    was = call("tournaments/setup", id=cup)["format"]
    now = {"pool_count": pool_count, "knockout_size": knockout_size}
    return {"id": cup, "change": {"was": was, "now": now}}


def teams_of(game):
    return {side: game[side]["id"] for side in ("home", "away")}


def sight(game, revision):
    return {"game_id": game["id"], "seen": {"teams": teams_of(game), "revision": revision}}


def enter_tie(cup, game):
    call("scores/enter", tournament_id=cup, **sight(game, 0), score={"home": 3, "away": 3})


def fill_tournament():
    cup = call("tournaments/create", title="The largest")
    teams = [call("teams/add", tournament_id=cup, name=f"Team {n}") for n in range(24)]
    pairs = [(home, away) for home in teams for away in teams if home != away]
    pairs += 2 * list(zip(teams, teams[1:] + teams[:1]))
    for home, away in pairs:
        call("games/add", tournament_id=cup, home=home, away=away, slot={"round": 1})
    games = call("games/list", tournament_id=cup)
    for game in games[1:]:
        enter_tie(cup, game)
    return cup, teams, games[0]


def check_changing_teams(cup, teams, game):
    """Replaces a team in a full tournament, and then puts it back."""
    before = call("games/list", tournament_id=cup)
    was, now = teams_of(game), {"home": teams[0], "away": teams[5]}
    timed("games/set_teams", tournament_id=cup, id=game["id"], change={"was": was, "now": now})
    after = call("games/list", tournament_id=cup)
    assert len(after) == 600 and teams_of(after[0]) == now and after[1:] == before[1:]
    call("games/set_teams", tournament_id=cup, id=game["id"], change={"was": now, "now": was})
    assert timed("tournaments/setup", id=cup)["games"] == before


def check():
    call("account/sign_in", **DIRECTOR)
    cup, teams, last_game = fill_tournament()
    refused(
        "up to 600 games", "games/add", tournament_id=cup, home=teams[0], away=teams[1], slot={"round": 1}
    )

    check_changing_teams(cup, teams, last_game)

    rows = only_table(timed("standings/official", tournament_id=cup))
    assert [row["points"] for row in rows] == 22 * [50] + 2 * [49]

    # Neighbors in the list of teams have met more often. So results among the tied teams peel two
    # off the ends of that chain each time, and the tiebreaks start again ten times.
    assert [row["place"] for row in rows] == [1 + position // 2 * 2 for position in range(24)]

    trial = {"game_id": last_game["id"], "teams": teams_of(last_game), "score": {"home": 3, "away": 3}}
    call("trials/try_score", tournament_id=cup, **trial)
    rows = only_table(timed("trials/mine", tournament_id=cup))
    assert len(rows) == 24 and all(row["draws_lots"] for row in rows)

    prospects = timed("outlook/for_team", tournament_id=cup, team_id=teams[0])["prospects"]
    assert prospects[0] == {"result": "Any win", "place": "1st"}
    assert prospects[-1] == {"result": "Any loss", "place": "24th"}

    enter_tie(cup, last_game)
    timed("ending/end_play", tournament_id=cup)
    assert only_table(call("standings/official", tournament_id=cup)) == rows
    timed("lots/record", tournament_id=cup, order=teams[::-1])
    final = timed("standings/official", tournament_id=cup)
    assert final["pools"][0]["is_final"] and [row["id"] for row in only_table(final)] == teams[::-1]

    call("tournaments/set_format", **formatting(cup, 1, 8))
    timed("standings/official", tournament_id=cup)
    timed("trials/mine", tournament_id=cup)
    timed("knockout/start", tournament_id=cup)
    start = time.monotonic()
    correction = {**sight(last_game, 1), "score": {"home": 4, "away": 3}}
    refused("would change or unsettle", "scores/enter", tournament_id=cup, **correction)
    print(f"a refused correction: {(time.monotonic() - start) * 1000:.0f} ms")
    timed("knockout/cancel", tournament_id=cup)
    call("tournaments/set_format", **formatting(cup, 1, 0))
    timed("ending/reopen_play", tournament_id=cup, seen=call("ending/status", tournament_id=cup))
    assert only_table(call("standings/official", tournament_id=cup)) == rows

    # A deletion sends back every game that the director saw, which makes it the largest request.
    timed("tournaments/delete", seen=call("tournaments/setup", id=cup))
    assert call("tournaments/list") == []


def check_four_pools():
    cup = call("tournaments/create", title="The largest event")
    refused("share a knockout of 2 teams equally", "tournaments/set_format", **formatting(cup, 4, 2))
    call("tournaments/set_format", **formatting(cup, 4, 8))
    pools = [
        [call("teams/add", tournament_id=cup, name=f"{pool} team {n}", pool=pool) for n in range(6)]
        for pool in "abcd"
    ]
    assert timed("games/add_round_robin", tournament_id=cup) == 60
    for teams in pools:
        for home, away in 9 * list(itertools.combinations(teams, 2)):
            call("games/add", tournament_id=cup, home=home, away=away, slot={"round": 6})

    games = timed("games/list", tournament_id=cup)
    assert len(games) == 600
    timed("outlook/for_team", tournament_id=cup, team_id=pools[3][0])
    for game in games:
        enter_tie(cup, game)
    call("ending/end_play", tournament_id=cup)
    for teams in pools:
        call("lots/record", tournament_id=cup, order=teams)
    assert all(pool["is_final"] for pool in timed("standings/official", tournament_id=cup)["pools"])

    # The team that's named first wins each game, so A1 beat B1 in the final, and D1 beat C1 for bronze.
    timed("knockout/start", tournament_id=cup)
    for stage in [game["stage"] for game in call("knockout/follow", tournament_id=cup)["games"]]:
        game = call("knockout/game", tournament_id=cup, stage=stage)
        seen = {"teams": {side: game[side]["team"]["id"] for side in ("home", "away")}, "revision": 0}
        score = {"goals": {"home": 99, "away": 99}, "extra_throws": "home"}
        call("knockout_scores/enter", tournament_id=cup, stage=stage, seen=seen, **score)

    medals = timed("knockout/follow", tournament_id=cup)["medals"]
    winners = [medals[medal]["id"] for medal in ("gold", "silver", "bronze")]
    assert winners == [pools[0][0], pools[1][0], pools[3][0]]
    assert timed("tournaments/list")[0]["leaders"] == "Champion: a team 0."
    timed("tournaments/delete", seen=call("tournaments/setup", id=cup))


with tempfile.TemporaryDirectory() as folder:
    settings = {
        "DATA": f"{folder}/data",
        "ADMIN_EMAIL": DIRECTOR["email"],
        "ADMIN_PASSWORD": DIRECTOR["password"],
    }
    server = subprocess.Popen(
        [os.environ["PROGRAM"]], env=os.environ | settings, stderr=subprocess.DEVNULL
    )
    try:
        wait_for_server()
        check()
        check_four_pools()
    finally:
        server.terminate()
        server.wait()

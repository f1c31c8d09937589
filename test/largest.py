#!/usr/bin/env python3
"""Runs the largest tournament through the built server: 24 teams and 600 games.

Every game is tied, which is slow to rank, since the teams stay level through many tiebreaks. It
prints how long each query took.
"""
import json
import os
import subprocess
import tempfile
import time
import urllib.error
import urllib.request
import uuid

URL = os.environ["URL"]
DIRECTOR = {"email": "director@example.com", "password": uuid.uuid4().hex}
opener = urllib.request.build_opener(
    urllib.request.ProxyHandler({}), urllib.request.HTTPCookieProcessor()
)


def call(name, /, **arguments):
    headers = {"content-type": "application/json", "origin": URL, "idempotency-key": uuid.uuid4().hex}
    request = urllib.request.Request(f"{URL}/_calls/{name}", json.dumps(arguments).encode(), headers)
    with opener.open(request, timeout=30) as reply:
        return json.loads(reply.read() or "null")


def timed(name, /, **arguments):
    start = time.monotonic()
    result = call(name, **arguments)
    print(f"{name}: {(time.monotonic() - start) * 1000:.0f} ms")
    return result


def wait_for_server():
    for _ in range(300):
        try:
            return opener.open(f"{URL}/healthz", timeout=5)
        except OSError:
            time.sleep(0.1)
    raise SystemExit("the server didn't start")


def fill_tournament():
    cup = call("tournaments/create", title="The largest")
    teams = [call("teams/add", tournament_id=cup, name=f"Team {n}") for n in range(24)]
    pairs = [(home, away) for home in teams for away in teams if home != away]
    pairs += 2 * list(zip(teams, teams[1:] + teams[:1]))
    games = [
        call("games/add", tournament_id=cup, home=home, away=away, slot={"round": 1})
        for home, away in pairs
    ]
    for game in games[1:]:
        call("scores/enter", tournament_id=cup, game_id=game, revision=0, score={"home": 3, "away": 3})
    return cup, teams, games[0]


def check():
    call("account/sign_in", **DIRECTOR)
    cup, teams, last_game = fill_tournament()
    try:
        call("games/add", tournament_id=cup, home=teams[0], away=teams[1], slot={"round": 1})
        raise SystemExit("a 601st game was accepted")
    except urllib.error.HTTPError as refusal:
        assert "up to 600 games" in refusal.read().decode()

    rows = timed("standings/official", tournament_id=cup)["standings"]["rows"]
    assert [row["points"] for row in rows] == 22 * [50] + 2 * [49]

    # Neighbors in the list of teams have met more often. So results among the tied teams peel two
    # off the ends of that chain each time, and the tiebreaks start again ten times.
    assert [row["place"] for row in rows] == [1 + position // 2 * 2 for position in range(24)]

    call("trials/try_score", tournament_id=cup, game_id=last_game, score={"home": 3, "away": 3})
    rows = timed("trials/mine", tournament_id=cup)["standings"]["rows"]
    assert len(rows) == 24 and all(row["draws_lots"] for row in rows)

    prospects = timed("outlook/for_team", tournament_id=cup, team_id=teams[0])["prospects"]
    assert prospects[0] == {"result": "Any win", "place": "1st"}
    assert prospects[-1] == {"result": "Any loss", "place": "24th"}

    call("scores/enter", tournament_id=cup, game_id=last_game, revision=0, score={"home": 3, "away": 3})
    timed("ending/end_play", tournament_id=cup)
    assert call("standings/official", tournament_id=cup)["standings"]["rows"] == rows
    timed("lots/record", tournament_id=cup, order=teams[::-1])
    final = timed("standings/official", tournament_id=cup)
    assert final["is_final"] and [row["id"] for row in final["standings"]["rows"]] == teams[::-1]
    timed("ending/reopen_play", tournament_id=cup, seen=call("ending/status", tournament_id=cup))
    assert call("standings/official", tournament_id=cup)["standings"]["rows"] == rows

    # A deletion sends back every game that the director saw, which makes it the largest request.
    timed("tournaments/delete", seen=call("tournaments/setup", id=cup))
    assert call("tournaments/list") == []


with tempfile.TemporaryDirectory() as folder:
    settings = {
        "DATA": f"{folder}/data",
        "ADMIN_EMAIL": DIRECTOR["email"],
        "ADMIN_PASSWORD": DIRECTOR["password"],
    }
    server = subprocess.Popen(
        [os.environ["PROGRAM"]], env=os.environ | settings, stderr=subprocess.DEVNULL
    )
    try:
        wait_for_server()
        check()
    finally:
        server.terminate()
        server.wait()

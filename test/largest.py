#!/usr/bin/env python3
"""Fills a series to its limits through the built server, and reads it back after a kill.

It has 500 sailors, 100 boats and 200 races. The argument says how many races have the whole fleet,
with five sailors to a boat. The rest have one boat. PROGRAM is the server, and PORT is a free port.
"""
import http.client
import json
import os
import subprocess
import sys
import tempfile
import time
from datetime import datetime, timedelta, timezone

FULL_RACES = int(sys.argv[1]) if len(sys.argv) > 1 else 3
FIRST_START = datetime(2020, 1, 1, 12, tzinfo=timezone.utc)
headers = {"content-type": "application/json"}
slowest = {}


def start(data):
    global connection
    server = subprocess.Popen([os.environ["PROGRAM"]], env={**os.environ, "DATA": data},
                              stdout=subprocess.PIPE, stderr=subprocess.DEVNULL)
    assert server.stdout.readline(), "the server didn't start"
    connection = http.client.HTTPConnection("127.0.0.1", int(os.environ["PORT"]), timeout=60)
    return server


def call(method, path, body=None, status=200):
    began = time.monotonic()
    connection.request(method, path, None if body is None else json.dumps(body), headers)
    reply = connection.getresponse()
    text = reply.read()
    route = method + " " + "/".join(":id" if len(part) == 32 else part for part in path.split("/"))
    slowest[route] = max(slowest.get(route, 0), time.monotonic() - began)
    assert reply.status == status, (route, reply.status, text[:300])
    return json.loads(text) if text else None


def fill(path, count, body):
    """Creates as many as are allowed, with the longest names, and checks that one more is refused."""
    made = [call("POST", path, {"name": f"{i:0200}", **body(i)}, 201)["id"] for i in range(count)]
    call("POST", path, {"name": "one more", **body(count)}, 409)
    return made


def post_season():
    joined = call("POST", "/join", {"name": "olga", "password": "a long password"})
    headers["authorization"] = "Bearer " + joined["token"]
    excused_absences = {"max_averaged": 50, "added_points": 0.25}
    scoring = {"discards_after": list(range(2, 201)), "excused_absences": excused_absences}
    series = "/series/" + call("POST", "/series", {"name": "Big", "scoring": scoring}, 201)["id"]
    sailors = fill(series + "/sailors", 500, lambda i: {})
    boats = fill(series + "/boats", 100, lambda i: {"handicap": (500 + 5 * i) / 1000})
    races = fill(series + "/races", 200, lambda i: {"start": (FIRST_START + timedelta(i)).isoformat()})
    for i in range(501):
        call("POST", f"{series}/boats/{boats[0]}/handicaps", {"handicap": 1}, 201 if i < 500 else 409)
    changes = call("GET", series + "/boats")["boats"][0]["changes"]
    assert len(changes) == 500 and not changes[-1]["is_overridden"]

    for i, race in enumerate(races):
        for j in range(100 if i < FULL_RACES else 1):
            entry = f"{series}/races/{race}/boats/{boats[(i + j) % 100]}"
            finish = FIRST_START + timedelta(i, 3000 + (i + 1) * j * 37 % 900)
            call("PUT", entry, {"crew": sailors[5 * j:5 * j + 5]})
            call("PUT", entry + "/finish", {"at": finish.isoformat()})
            for _ in range(10 if i == 0 else 0):
                penalty = {"kind": "points", "points": 0.01, "is_discardable": True, "reason": "x" * 200}
                call("POST", entry + "/penalties", penalty)
        if i >= FULL_RACES:
            call("PUT", f"{series}/races/{race}/excused/{sailors[-1]}")

    for path in ["sailors", "boats", "races", "races/" + races[0]]:
        call("GET", f"{series}/{path}")
    call("DELETE", f"{series}/sailors/{sailors[0]}", status=409)
    return series


def give_redress(series):
    """Gives it to every boat in every race. The first race's win makes the averages worth having."""
    kinds = [{"kind": "points", "points": 1}, {"kind": "time", "seconds": 2999}, {"kind": "average"}]
    for i, race in enumerate(call("GET", series + "/races")["races"]):
        path = f"{series}/races/{race['id']}"
        for result in call("GET", path)["results"]:
            redress = f"{path}/boats/{result['boat']['id']}/redress"
            call("PUT", redress, {**kinds[min(i, 2)], "reason": "x" * 200})
        if i == 0:
            call("DELETE", redress)
            call("PUT", redress, {**kinds[0], "reason": "x" * 200})


def average_everything(series):
    """Leaves no race to begin an average with, and gives all the races one name."""
    for i, race in enumerate(call("GET", series + "/races")["races"]):
        path = f"{series}/races/{race['id']}"
        results = call("PATCH", path, {"name": "\u00c9" * 100})["results"]
        for result in results if i < 2 else []:
            call("PUT", f"{path}/boats/{result['boat']['id']}/redress", {"kind": "average"})

    for line in call("GET", series + "/standings")["standings"]:
        sailed = [score for score in line["scores"] if "boat" in score]
        as_sailed = [round(100 * score.get("redress", {}).get("points_as_sailed", score["points"]))
                     for score in sailed]
        for i, score in enumerate(sailed):
            best_to_a_tenth = (min(as_sailed[:i] + as_sailed[i + 1:]) + 5) // 10 * 10
            penalties = 10 if i == 0 else 0
            assert round(100 * score["points"]) == min(as_sailed[i], best_to_a_tenth + penalties)


def move_fullest_race(series):
    """Moves it a day later, which checks every boat's handicap. Its finishes have to go first."""
    race = f"{series}/races/" + call("GET", series + "/races")["races"][0]["id"]
    for result in call("GET", race)["results"]:
        call("PUT", f"{race}/boats/{result['boat']['id']}/finish", {"status": "retired"})
    call("PATCH", race, {"start": (FIRST_START + timedelta(1)).isoformat()})


with tempfile.TemporaryDirectory() as data:
    server = start(data)
    try:
        series = post_season()
        standings = call("GET", series + "/standings")
        assert len(standings["standings"]) == 500 and len(standings["races"]) == 200
        assert len(standings["tiebreaks"]) >= 399
        averaged = [score["points"] for line in standings["standings"] for score in line["scores"]
                    if score["status"] == "excused"]
        assert len(averaged) == min(50, 200 - FULL_RACES)
        assert all(round(100 * points) % 10 == 5 for points in averaged), "0.25 is added to a tenth"

        as_sailed = {line["sailor"]["id"]: line["net"] for line in standings["standings"]}
        give_redress(series)
        standings = call("GET", series + "/standings")
        lines = standings["standings"]
        assert all(line["net"] <= as_sailed[line["sailor"]["id"]] for line in lines)
        assert sum("redress" in score for line in lines for score in line["scores"]) >= 490 * FULL_RACES

        server.kill()
        server.wait()
        server = start(data)
        assert call("GET", series + "/standings") == standings, "the standings changed in a crash"
        average_everything(series)
        move_fullest_race(series)
        call("DELETE", series, status=204)
    finally:
        server.kill()
        server.wait()

for route, seconds in slowest.items():
    print(f"{seconds * 1000:6.0f} ms  {route}")

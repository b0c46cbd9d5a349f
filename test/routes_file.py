#!/usr/bin/env python3
"""Tries the routes file on a real disk: its lock, a run that's killed, and 200,000 rows."""
import datetime
import pathlib
import signal
import sys
import threading

sys.dont_write_bytecode = True
from helpers import PROGRAM, measure, send_signal, servers, signalable_program

HEADER = "from_lat,from_lon,to_lat,to_lon,meters,seconds,bought_at\n"
FILE = pathlib.Path("routes.csv")
KEEPING = ["--routes", str(FILE)]
MARKET = servers.make_market(200, 2000)


def run(program=PROGRAM, route=servers.route):
    return servers.run(program, *MARKET, KEEPING, route=route)


def saved_legs():
    rows = [tuple(map(float, line.split(",")[:4])) for line in FILE.read_text().splitlines()[1:]]
    return [(row[:2], row[2:]) for row in rows]


def check_killed_run():
    lookups, rivals, turn = [], [], threading.Lock()

    def route(*leg):
        with turn:
            lookups.append(leg)
            if len(lookups) == 50:
                rivals.append(run())
                send_signal(signal.SIGKILL)
        return servers.route(*leg)

    killed, asked = run(signalable_program(), route)
    [(rival, rival_asked)] = rivals
    assert (killed.returncode, rival.returncode, rival_asked) == (-signal.SIGKILL, 2, [])
    kept = saved_legs()
    assert set(asked[:-4]) <= set(kept) <= set(asked)

    process, asked = run()
    assert process.returncode == 0 and f"Kept answers: {len(kept)}\n" in process.stdout
    assert not set(asked) & set(kept) and sorted(saved_legs()) == sorted(kept + asked)


def check_large_file():
    """Half of the rows are kept answers, and an old row makes the run write them all again."""
    now = f"{datetime.datetime.now(datetime.timezone.utc):%Y-%m-%dT%H:%M:%SZ}"
    trucks, loads = MARKET
    rows = []
    for truck in trucks[:50] + servers.make_market(50, 0, seed=2)[0]:
        for load in loads:
            start, end = (truck["lat"], truck["lon"]), (load["lat"], load["lon"])
            route = servers.route(start, end)
            places = ",".join(f"{angle:.6f}" for angle in start + end)
            rows.append(f"{places},{route.get('meters', '')},{route.get('seconds', '')},{now}\n")
    good = "".join(rows)
    FILE.write_text(f"{HEADER}1,2,3,4,,,2020-01-01T00:00:00Z\n{good}")

    usual, kept = measure(*MARKET), measure(*MARKET, KEEPING)
    added = (kept.seconds + kept.system_seconds) - (usual.seconds + usual.system_seconds)
    print(f"{len(rows):,} rows added {added:.1f} s")
    assert len(rows) == 200_000 and added < 2
    assert kept.process.returncode == 0 and "Kept answers: 100,000\n" in kept.process.stdout
    assert kept.process.stdout.split("\n\n")[0] == usual.process.stdout.split("\n\n")[0]
    assert FILE.read_text().startswith(HEADER + good) and len(saved_legs()) == len(rows) + len(kept.asked)


check_killed_run()
check_large_file()

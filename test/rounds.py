#!/usr/bin/env python3
"""Checks that a search of thousands of rounds doesn't take thousands of times the work."""
import os
import pathlib
import resource
import sys

sys.dont_write_bytecode = True
sys.path.insert(0, str(pathlib.Path(__file__).resolve().parent.parent / "demo"))
import servers


def measure(trucks, loads, route=servers.route, exit_code=0):
    """Returns the program's seconds of computing, and its lookups."""
    before = resource.getrusage(resource.RUSAGE_CHILDREN).ru_utime
    process, asked = servers.run(os.environ["PROGRAM"], trucks, loads, route=route)
    assert process.returncode == exit_code, process.returncode
    return resource.getrusage(resource.RUSAGE_CHILDREN).ru_utime - before, len(asked)


def is_quick(name, trucks, loads, place, reply, exit_code):
    """The awkward market may take ten times the work of the same one with ordinary roads."""
    usual_seconds, usual_lookups = measure(trucks, loads)
    seconds, lookups = measure(trucks, loads, cut_off(place, reply), exit_code)
    if reply["status"] == "no_route":
        assert lookups < usual_lookups + 20, f"{name} ran up the bill: {lookups} lookups"
    else:
        assert lookups > usual_lookups + 1000, f"{name} isn't awkward: {lookups} lookups"
    print(f"{name} took {seconds:.1f} s, against {usual_seconds:.1f} s")
    return seconds < 10 * usual_seconds


def cut_off(place, reply):
    """Every route to or from this truck or load gets the same reply."""
    return lambda *leg: reply if (place["lat"], place["lon"]) in leg else servers.route(*leg)


def central_van(places):
    vans = [place for place in places if place["trailer"] == "van"]
    return min(vans, key=lambda place: abs(place["lat"] - 40.5) + abs(place["lon"] + 89))


# These are the ways in which a real route can undo a pairing, and either end can be the cause.
# Each has its reply and the exit code. The last beats its guess in every round.
SETBACKS = {
    "on an island": ({"status": "no_route"}, 1),
    "behind a slow ferry": ({"status": "ok", "meters": 2_000_000, "seconds": 200_000}, 0),
    "on a long detour": ({"status": "ok", "meters": 2_000_000, "seconds": 30_000}, 0),
    "behind a short, slow ferry": ({"status": "ok", "meters": 10, "seconds": 200_000}, 1),
}

results = []
for name, setback in SETBACKS.items():
    trucks, loads = servers.make_market(500, 5000)
    results.append(is_quick(f"a truck {name}", trucks, loads, central_van(trucks), *setback))
    trucks, loads = servers.make_market(4000, 500)
    load = central_van(loads)
    load.update(weight_lb=5000, closes_at=max(each["closes_at"] for each in loads))
    results.append(is_quick(f"a load {name}", trucks, loads, load, *setback))
assert all(results)

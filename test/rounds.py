#!/usr/bin/env python3
"""Checks that a search of thousands of rounds doesn't take thousands of times the work."""
import sys

sys.dont_write_bytecode = True
from helpers import measure, servers


def is_quick(name, trucks, loads, place, reply, exit_code):
    """The awkward market may take ten times the work of the same one with ordinary roads."""
    usual, awkward = measure(trucks, loads), measure(trucks, loads, route=cut_off(place, reply))
    codes = usual.process.returncode, awkward.process.returncode
    assert codes == (0, exit_code), codes
    usual_lookups, lookups = len(usual.asked), len(awkward.asked)
    if reply["status"] == "no_route":
        assert lookups < usual_lookups + 20, f"{name} ran up the bill: {lookups} lookups"
    else:
        assert lookups > usual_lookups + 1000, f"{name} isn't awkward: {lookups} lookups"
    print(f"{name} took {awkward.seconds:.1f} s, against {usual.seconds:.1f} s")
    return awkward.seconds < 10 * usual.seconds


def cut_off(place, reply):
    """Every route to or from this truck or load gets the same reply."""
    return lambda *leg: reply if (place["lat"], place["lon"]) in leg else servers.route(*leg)


def central_van(places):
    vans = [place for place in places if place["trailer"] == "van"]
    return min(vans, key=lambda place: abs(place["lat"] - 40.5) + abs(place["lon"] + 89))


# These are the ways in which a real route can undo a pairing, and either end can be the cause.
# Each has its reply and the exit code. The last beats its guess in every round.
SETBACKS = {
    "on an island": ({"status": "no_route"}, 1),
    "behind a slow ferry": ({"status": "ok", "meters": 2_000_000, "seconds": 200_000}, 0),
    "on a long detour": ({"status": "ok", "meters": 2_000_000, "seconds": 30_000}, 0),
    "behind a short, slow ferry": ({"status": "ok", "meters": 10, "seconds": 200_000}, 1),
}

results = []
for name, setback in SETBACKS.items():
    trucks, loads = servers.make_market(500, 5000)
    results.append(is_quick(f"a truck {name}", trucks, loads, central_van(trucks), *setback))
    trucks, loads = servers.make_market(4000, 500)
    load = central_van(loads)
    load.update(weight_lb=5000, closes_at=max(each["closes_at"] for each in loads))
    results.append(is_quick(f"a load {name}", trucks, loads, load, *setback))
assert all(results)

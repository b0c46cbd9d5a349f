#!/usr/bin/env python3
"""Checks the plans and the times of 2,000 trucks and 20,000 loads, in yards and in two towns."""
import sys

sys.dont_write_bytecode = True
from helpers import all_vans, gathered, in_two_towns, keeps_up, measure, servers

trucks, loads = servers.make_market(2000, 20_000)


def seconds_for_best(fleet, miles, usual_lookups):
    process, asked, seconds, _ = measure(fleet, loads)
    assert process.returncode == 0 and f"Covers 2,000 of 20,000 loads, with {miles} empty" in process.stdout
    assert len(asked) <= usual_lookups * 1.01, len(asked)  # Ties can change it a little.
    return seconds


def seconds_on_budget(*market):
    process, asked, seconds, _ = measure(*market, ["--max-lookups", "100"])
    assert process.returncode == 1 and len(asked) == 100 and "Lookups used: 100\n" in process.stdout
    assert process.stdout.startswith("TRUCK") and "There may be a better plan" in process.stdout
    return seconds


scattered = seconds_for_best(trucks, 9219.3, 3945)
assert keeps_up("five yards", seconds_for_best(gathered(trucks, 5), 77257.4, 3229), scattered)
assert keeps_up("one yard", seconds_for_best(gathered(trucks, 1), 170439.2, 3402), scattered)

vans = all_vans(trucks, loads)
assert keeps_up("two towns", seconds_on_budget(*in_two_towns(*vans)), seconds_on_budget(*vans))

#!/usr/bin/env python3
"""Times 2,000 trucks and 20,000 loads in yards and in two towns, against the same ones scattered."""
import pathlib
import sys

sys.dont_write_bytecode = True
sys.path.insert(0, str(pathlib.Path(__file__).resolve().parent.parent / "demo"))
import markets
import servers

trucks, loads = servers.make_market(2000, 20_000)


def seconds_for_best(fleet, miles, usual_lookups):
    seconds, process, lookups = markets.measure(fleet, loads)
    assert process.returncode == 0 and f"Covers 2,000 of 20,000 loads, with {miles} empty" in process.stdout
    assert lookups <= usual_lookups * 1.01, lookups  # Ties can change it a little.
    return seconds


def seconds_on_budget(*market):
    seconds, process, lookups = markets.measure(*market, ["--max-lookups", "100"])
    assert process.returncode == 1 and lookups == 100 and "Lookups used: 100\n" in process.stdout
    assert process.stdout.startswith("TRUCK") and "There may be a better plan" in process.stdout
    return seconds


def compare(name, seconds, scattered):
    print(f"{name} took {seconds:.1f} s, against {scattered:.1f} s")
    assert seconds <= 5 * scattered


scattered = seconds_for_best(trucks, 9219.3, 3945)
compare("five yards", seconds_for_best(markets.gathered(trucks, 5), 77257.4, 3229), scattered)
compare("one yard", seconds_for_best(markets.gathered(trucks, 1), 170439.2, 3402), scattered)

vans = markets.all_vans(trucks, loads)
compare("two towns", seconds_on_budget(*markets.in_two_towns(*vans)), seconds_on_budget(*vans))

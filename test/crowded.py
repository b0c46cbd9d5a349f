#!/usr/bin/env python3
"""Crowds a market in each of many ways, none of which may take five times the work of a scattered one."""
import datetime
import pathlib
import random
import sys

sys.dont_write_bytecode = True
sys.path.insert(0, str(pathlib.Path(__file__).resolve().parent.parent / "demo"))
import markets
import servers


def all_different(trucks):
    """No two can take just the same loads."""
    rng = random.Random(1)
    later = lambda time: datetime.datetime.fromisoformat(time) + datetime.timedelta(seconds=rng.randrange(3600))
    return [
        {**truck, "free_at": later(truck["free_at"]).isoformat(), "max_weight_lb": rng.randrange(38_000, 46_000)}
        for truck in trucks
    ]


def sharing_places(trucks, loads):
    for yards in 1, 3, 20:
        yield f"{yards} yards", markets.gathered(trucks, yards), loads
    for docks in 1, 20:
        yield f"{docks} docks", trucks, markets.gathered(loads, docks)
        yield f"2 yards and {docks} docks", markets.gathered(trucks, 2), markets.gathered(loads, docks)


def near_each_other(trucks, loads):
    yield "a parking lot", markets.squeezed(trucks, 41, -88, times=200), loads
    yield "one town", markets.squeezed(trucks, 41, -88), loads
    yield "two towns", *markets.in_two_towns(trucks, loads)


slow = []
for size in (1000, 10_000), (1500, 1500):
    trucks, loads = servers.make_market(*size, seed=2)
    trucks = all_different(trucks)

    # Places that are only near each other share no routes, so those markets need a budget.
    for crowd, options, code in (sharing_places, [], 0), (near_each_other, ["--max-lookups", "1600"], 1):
        scattered, _, _ = markets.measure(trucks, loads, options)
        for name, *market in crowd(trucks, loads):
            seconds, process, _ = markets.measure(*market, options)
            assert process.returncode == code, (size, name, process.returncode)
            print(f"{size} in {name} took {seconds:.1f} s, against {scattered:.1f} s")

            # A busy machine can double one run's time, so a slow one is timed again.
            if seconds > 5 * scattered and markets.measure(*market, options)[0] > 5 * scattered:
                slow.append((size, name))
assert not slow, slow

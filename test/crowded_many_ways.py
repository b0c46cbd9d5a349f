#!/usr/bin/env python3
"""Times medium markets that are crowded in each of ten ways, against the same ones scattered."""
import datetime
import random
import sys

sys.dont_write_bytecode = True
from helpers import gathered, in_two_towns, keeps_up, measure, servers, squeezed


def all_different(trucks):
    """No two can take just the same loads."""
    rng = random.Random(1)
    later = lambda time: datetime.datetime.fromisoformat(time) + datetime.timedelta(seconds=rng.randrange(3600))
    return [
        {**truck, "free_at": later(truck["free_at"]).isoformat(), "max_weight_lb": rng.randrange(38_000, 46_000)}
        for truck in trucks
    ]


def sharing_places(trucks, loads):
    for yards in 1, 3, 20:
        yield f"{yards} yards", gathered(trucks, yards), loads
    for docks in 1, 20:
        yield f"{docks} docks", trucks, gathered(loads, docks)
        yield f"2 yards and {docks} docks", gathered(trucks, 2), gathered(loads, docks)


def near_each_other(trucks, loads):
    yield "a parking lot", squeezed(trucks, 41, -88, times=200), loads
    yield "one town", squeezed(trucks, 41, -88), loads
    yield "two towns", *in_two_towns(trucks, loads)


slow = []
for size in (1000, 10_000), (1500, 1500):
    trucks, loads = servers.make_market(*size, seed=2)
    trucks = all_different(trucks)

    # Places that are only near each other share no routes, so those markets need a budget.
    for crowd, options, code in (sharing_places, [], 0), (near_each_other, ["--max-lookups", "1600"], 1):
        scattered = measure(trucks, loads, options).seconds
        for name, *market in crowd(trucks, loads):
            # A busy machine can double one run's time, so a slow one is timed again.
            for _ in range(2):
                run = measure(*market, options)
                assert run.process.returncode == code, (size, name, run.process.returncode)
                if keeps_up(f"{size} in {name}", run.seconds, scattered):
                    break
            else:
                slow.append((size, name))
assert not slow, slow

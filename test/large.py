#!/usr/bin/env python3
"""Runs the built program on large markets over real sockets, and checks its plans."""
import datetime
import os
import sys

sys.dont_write_bytecode = True
from helpers import PROGRAM, servers


def check(trucks, loads, options=()):
    """Returns the exit code, the number of lookups, and the load of each truck that has one."""
    process, asked = servers.run(PROGRAM, trucks, loads, options)
    bought = set(asked)
    assert len(bought) == len(asked), "a route was bought twice"
    assert f"Lookups used: {len(asked):,}\n" in process.stdout
    assert ("This is the best plan" in process.stdout) == (process.returncode == 0)

    # Taking each out of its dictionary fails if it's used twice.
    idle = {truck["id"]: truck for truck in trucks}
    unlisted = {load["id"]: load for load in loads}
    plan = {}
    pairings, uncovered, _ = process.stdout.split("\n\n")
    for line in pairings.splitlines()[1:]:
        truck_id, load_id, miles, day, time, *_ = line.split()
        truck, load = idle.pop(truck_id), unlisted.pop(load_id)
        plan[truck_id] = load_id
        leg = ((truck["lat"], truck["lon"]), (load["lat"], load["lon"]))
        route = servers.route(*leg)
        arrival = datetime.datetime.fromisoformat(truck["free_at"]) + datetime.timedelta(seconds=route["seconds"])
        assert leg in bought and arrival < datetime.datetime.fromisoformat(load["closes_at"]), line
        assert truck["trailer"] == load["trailer"] and load["weight_lb"] <= truck["max_weight_lb"], line
        assert miles == f"{route['meters'] / 1609.344:.1f}" and f"{day} {time}" == f"{arrival:%Y-%m-%d %H:%M}", line
    for line in uncovered.splitlines()[1:]:
        unlisted.pop(line.split()[0])
    assert not unlisted, "a load is neither covered nor listed as uncovered"
    return process.returncode, len(asked), plan


# The first has 10 million pairs. In the second, most loads have to go to a truck that isn't nearest.
trucks, loads = servers.make_market(1000, 10_000)
code, lookups, first_plan = check(trucks, loads)
assert code == 0 and lookups < 2500, (code, lookups)
code, lookups, _ = check(*servers.make_market(300, 300))
assert code == 0 and lookups < 2000, (code, lookups)
assert check(*servers.make_market(300, 300), ["--max-lookups", "401"])[:2] == (1, 401)

# Half of the first plan is booked, and then a tenth of the board changes.
for truck in trucks[::2]:
    truck["booked_load"] = first_plan.get(truck["id"])
loads[::10] = [{**load, "id": f"N{load['id']}"} for load in servers.make_market(0, 1000, seed=2)[1]]
posted = {load["id"] for load in loads}
code, lookups, plan = check(trucks, loads)
assert code == 0 and lookups < 2500, (code, lookups)
for truck in trucks:
    if booked := truck.get("booked_load"):
        assert plan.get(truck["id"]) == (booked if booked in posted else None), truck

# A plan that nobody could read doesn't count as a success.
reader, writer = os.pipe()
os.close(reader)
process, _ = servers.run(PROGRAM, *servers.make_market(8, 12), stdout=writer)
assert process.returncode == 4, process.returncode

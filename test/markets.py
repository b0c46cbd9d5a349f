"""Changes the demo's markets so that their trucks or loads are close together, and times runs."""
import os
import resource

import servers


def all_vans(trucks, loads):
    return [[{**each, "trailer": "van"} for each in group] for group in (trucks, loads)]


def gathered(group, places):
    """Each truck or load moves to the place of one of the first few."""
    return [{**each, "lat": group[n % places]["lat"], "lon": group[n % places]["lon"]} for n, each in enumerate(group)]


def squeezed(group, lat, lon, times=1):
    """They fit in 40 by 30 miles around this point, or that many times less."""
    return [
        {**each, "lat": lat + (each["lat"] - 40.5) / 12 / times, "lon": lon + (each["lon"] + 89) / 20 / times}
        for each in group
    ]


def in_two_towns(trucks, loads):
    return squeezed(trucks, 41.9, -87.9), squeezed(loads, 39.8, -86.2)


def measure(trucks, loads, options=()):
    """Returns the program's seconds of computing, the finished process, and its lookups."""
    before = resource.getrusage(resource.RUSAGE_CHILDREN).ru_utime
    process, asked = servers.run(os.environ["PROGRAM"], trucks, loads, options)
    return resource.getrusage(resource.RUSAGE_CHILDREN).ru_utime - before, process, len(asked)

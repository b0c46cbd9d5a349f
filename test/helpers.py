"""What the scripts in this folder share. It isn't a test itself."""
import collections
import os
import pathlib
import resource
import sys

PROJECT = pathlib.Path(__file__).resolve().parent.parent
PROGRAM = os.environ["PROGRAM"]

sys.path.insert(0, str(PROJECT / "demo"))
import servers

# `seconds` is the program's own computing, and `system_seconds` is what the system did for it.
Run = collections.namedtuple("Run", "process asked seconds system_seconds")


def measure(trucks, loads, options=(), route=servers.route):
    before = resource.getrusage(resource.RUSAGE_CHILDREN)
    process, asked = servers.run(PROGRAM, trucks, loads, options, route=route)
    after = resource.getrusage(resource.RUSAGE_CHILDREN)
    return Run(process, asked, after.ru_utime - before.ru_utime, after.ru_stime - before.ru_stime)


def keeps_up(name, seconds, scattered_seconds):
    """Whether a crowded market took no more than five times the computing of a scattered one."""
    print(f"{name} took {seconds:.1f} s, against {scattered_seconds:.1f} s")
    return seconds <= 5 * scattered_seconds


def signalable_program():
    """A shell script that leaves its process id behind for `send_signal`, and then becomes the program."""
    wrapper = pathlib.Path("wrapper").resolve()
    wrapper.write_text(f'#!/bin/sh\necho $$ > pid\nexec "{PROGRAM}" "$@"\n')
    wrapper.chmod(0o700)
    return wrapper


def send_signal(number):
    os.kill(int(pathlib.Path("pid").read_text()), number)


# The rest change the demo's markets so that their trucks or loads are close together.


def all_vans(trucks, loads):
    return [[{**each, "trailer": "van"} for each in group] for group in (trucks, loads)]


def gathered(group, places):
    """Each truck or load moves to the place of one of the first few."""
    return [{**each, "lat": group[n % places]["lat"], "lon": group[n % places]["lon"]} for n, each in enumerate(group)]


def squeezed(group, lat, lon, times=1):
    """They fit in 40 by 30 miles around this point, or that many times less."""
    return [
        {**each, "lat": lat + (each["lat"] - 40.5) / 12 / times, "lon": lon + (each["lon"] + 89) / 20 / times}
        for each in group
    ]


def in_two_towns(trucks, loads):
    return squeezed(trucks, 41.9, -87.9), squeezed(loads, 39.8, -86.2)

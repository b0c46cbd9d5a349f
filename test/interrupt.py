#!/usr/bin/env python3
"""Sends one Ctrl-C while it's buying for trucks that are close together, and times the report."""
import os
import pathlib
import signal
import sys
import threading
import time

sys.dont_write_bytecode = True
sys.path.insert(0, str(pathlib.Path(__file__).resolve().parent.parent / "demo"))
import markets
import servers

# The shell leaves its process id behind, and then becomes the program.
WRAPPER = pathlib.Path("wrapper").resolve()
WRAPPER.write_text(f'#!/bin/sh\necho $$ > pid\nexec "{os.environ["PROGRAM"]}" "$@"\n')
WRAPPER.chmod(0o700)

# A background job ignores Ctrl-C, and would pass that on to the program.
signal.signal(signal.SIGINT, signal.default_int_handler)


def send(number):
    os.kill(int(pathlib.Path("pid").read_text()), number)


def check(name, trucks, loads, at_lookup):
    arrivals, turn = [], threading.Lock()
    deadline = threading.Timer(15, send, [signal.SIGKILL])

    def route(*leg):
        with turn:
            arrivals.append(time.monotonic())
            if len(arrivals) == at_lookup:
                send(signal.SIGINT)
                deadline.start()
        return servers.route(*leg)

    process, asked = servers.run(WRAPPER, trucks, loads, route=route)
    deadline.cancel()
    seconds = time.monotonic() - arrivals[at_lookup - 1]
    print(f"{name} ended {seconds:.1f} s after the signal, with {process.returncode}")
    assert process.returncode == 1
    assert process.stdout.startswith("TRUCK") and "There may be a better plan" in process.stdout
    assert f"Lookups used: {len(asked):,}\n" in process.stdout


trucks, loads = markets.all_vans(*servers.make_market(2000, 20_000))
check("one yard", markets.gathered(trucks, 1), loads, at_lookup=500)
check("two towns", *markets.in_two_towns(trucks, loads), at_lookup=50)

#!/usr/bin/env python3
"""Sends one Ctrl-C while it's buying for trucks that are close together, and times the report."""
import signal
import sys
import threading
import time

sys.dont_write_bytecode = True
from helpers import all_vans, gathered, in_two_towns, send_signal, servers, signalable_program

# A background job ignores Ctrl-C, and would pass that on to the program.
signal.signal(signal.SIGINT, signal.default_int_handler)


def check(name, trucks, loads, at_lookup):
    arrivals, turn = [], threading.Lock()
    deadline = threading.Timer(15, send_signal, [signal.SIGKILL])

    def route(*leg):
        with turn:
            arrivals.append(time.monotonic())
            if len(arrivals) == at_lookup:
                send_signal(signal.SIGINT)
                deadline.start()
        return servers.route(*leg)

    process, asked = servers.run(signalable_program(), trucks, loads, route=route)
    deadline.cancel()
    seconds = time.monotonic() - arrivals[at_lookup - 1]
    print(f"{name} ended {seconds:.1f} s after the signal, with {process.returncode}")
    assert process.returncode == 1
    assert process.stdout.startswith("TRUCK") and "There may be a better plan" in process.stdout
    assert f"Lookups used: {len(asked):,}\n" in process.stdout


trucks, loads = all_vans(*servers.make_market(2000, 20_000))
check("one yard", gathered(trucks, 1), loads, at_lookup=500)
check("two towns", *in_two_towns(trucks, loads), at_lookup=50)

#!/usr/bin/env python3
"""Plants a slip in the solver, and checks that the run stops before it pays for a useless route."""
import pathlib
import shutil
import subprocess
import sys

sys.dont_write_bytecode = True
from helpers import PROGRAM, PROJECT, servers

PANIC = 101

# In this copy, the loads are left unsettled when there are over 12 trucks.
shutil.copytree(PROJECT / "src", "copy/src")
shutil.copy(PROJECT / "package.stet", "copy")
solver = pathlib.Path("copy/src/hungarian.stet")
before, condition, after = solver.read_text().partition("many.settle_if_quick(edit few)")
assert condition, "the solver has changed, so this script has to"
solver.write_text(f"{before}(few.size() > 12 or {condition}){after}")
subprocess.run(["stet", "build"], cwd="copy", check=True, stdout=subprocess.DEVNULL)

market = servers.make_market(300, 300)
sound, needed = servers.run(PROGRAM, *market)
slipped, bought = servers.run("copy/tmp/main", *market)
useless = set(bought) - set(needed)
assert not useless, f"it paid for {len(useless)} routes that the best plan never chose"
assert (sound.returncode, slipped.returncode) == (0, PANIC), (sound.returncode, slipped.returncode)

#!/usr/bin/env python3
"""Checks that the first run in README.md prints the report that's shown there, but for its times."""
import re
import sys
import textwrap

sys.dont_write_bytecode = True
from helpers import PROGRAM, PROJECT, servers


def without_times(text):
    return re.sub(r"\d{4}-\d\d-\d\d \d\d:\d\d", "TIME", text)


readme = (PROJECT / "README.md").read_text()
size = re.search(r"demo/servers.py tmp/main (\d+) (\d+)\n", readme).groups()
process, _ = servers.run(PROGRAM, *servers.make_market(*map(int, size)))
assert process.returncode == 0
assert textwrap.indent(without_times(process.stdout), "    ") in without_times(readme), process.stdout

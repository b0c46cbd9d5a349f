#!/bin/sh
# Checks that the built program starts, and says what it needs. It runs in an empty folder.
set -e

"$PROGRAM" --help | grep -q -- --max-lookups

code=0
env -u BOARD_URL "$PROGRAM" trucks.csv 2> err || code=$?
test "$code" = 2
grep -q "BOARD_URL isn't set" err

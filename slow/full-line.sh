#!/bin/sh
# The largest surveys with the most active interviews, which take about a quarter of an hour. Run it
# in an empty folder, with the built server's path in PROGRAM and a free port in PORT.
set -e
CALLERS=1000 WIDE_CALLERS=1000 exec "$(dirname "$0")/../test/load.py"

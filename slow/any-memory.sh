#!/bin/sh
# Many more surveys with little memory, which take about a quarter of an hour. Run it in an empty
# folder, with the built server's path in PROGRAM and a free port in PORT.
set -e
ROUNDS=40 MOST_MEGABYTES=72 exec "$(dirname "$0")/../test/memory.py"

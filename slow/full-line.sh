#!/bin/sh
# The largest survey with the most active interviews, which takes a few minutes. Run it in an empty
# folder, with the built server's path in PROGRAM and a free port in PORT.
set -e
CALLERS=1000 exec "$(dirname "$0")/../test/load.py"

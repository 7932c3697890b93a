#!/bin/sh
# Lists from a register that fills 64 MB, which take a minute or two. Run it in an empty folder,
# with the built server's path in PROGRAM and a free port in PORT.
set -e
MEGABYTES=64 exec "$(dirname "$0")/../test/lists.py"

#!/bin/sh
# A register of 100,000 records, which takes a minute or two. Run it in an empty folder, with the
# built server's path in PROGRAM and a free port in PORT.
set -e
RECORDS=100000 exec "$(dirname "$0")/../test/register.py"

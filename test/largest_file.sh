#!/bin/sh
# Loads the largest files of records through the built server, and matches a complaint after a restart.
exec python3 "$(dirname "$0")/support/largest_file.py" "$PROGRAM"

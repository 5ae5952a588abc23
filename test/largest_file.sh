#!/bin/sh
# Loads the largest files of records through the built server, matches a complaint after a restart,
# and takes the largest load back.
exec python3 "$(dirname "$0")/support/largest_file.py" "$PROGRAM"

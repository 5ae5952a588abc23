#!/bin/sh
# Takes the longest complaint that a rider can file through the built server, up to its refund.
exec python3 "$(dirname "$0")/support/longest_complaint.py" "$PROGRAM"

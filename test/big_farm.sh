#!/bin/sh
# Runs a large farm's week through the built server, with its members swapping and skipping at the same time.
exec python3 "$(dirname "$0")/support/big_farm.py" "$PROGRAM"

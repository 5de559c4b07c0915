#!/bin/sh
# Has the built server share out a million missing items among 200 boxes.
exec python3 "$(dirname "$0")/support/big_shortfall.py" "$PROGRAM"

#!/bin/sh
# Starts the built server on weeks that were saved before they could be sealed.
exec python3 "$(dirname "$0")/support/data_before_seals.py" "$PROGRAM"

#!/bin/sh
# Starts the built server on weeks that were saved before they could be sealed.
exec python3 "$(dirname "$0")/support/old_weeks.py" "$PROGRAM"

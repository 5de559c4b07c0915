#!/bin/sh
# Starts the built server on data that was saved before there were member numbers.
exec python3 "$(dirname "$0")/support/data_before_numbers.py" "$PROGRAM"

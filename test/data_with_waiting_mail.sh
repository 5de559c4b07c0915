#!/bin/sh
# Starts the built server on data whose mail an earlier release couldn't send.
exec python3 "$(dirname "$0")/support/data_with_waiting_mail.py" "$PROGRAM"

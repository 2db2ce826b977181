#!/bin/sh
# The built program, $PROGRAM, has to answer promptly however many positions a collar takes. Each
# of these plans needs about a second at most, so the limit leaves room for a slow machine.
set -eu

# Reads schedules, and forecasts a collar that starts on the given day and never runs down.
forecast_from() {
  {
    printf 'start %s\nbattery 13 Ah\nreserve 15%%\ndraw 0 uA\nposition 0 mAs\n' "$1"
    printf 'transmit 0 mAs after 1 position\n'
    cat
  } > plan
  timeout 30 "$PROGRAM" plan > out || { echo "exit code $? for: $(tail -n 3 plan)"; exit 1; }
}

expect_positions() {
  grep -qxF "Positions: $1, with 0 not yet sent at release" out ||
    { echo "expected $1 positions for: $(tail -n 3 plan), but got: $(tail out)"; exit 1; }
}

# A position every second, to the end of the calendar.
echo 'schedule burst every 1 s' | forecast_from 2027-01-01
expect_positions $((2912078 * 86400))

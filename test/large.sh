#!/bin/sh
# Runs the built program, $PROGRAM, on plans that are far larger than a real collar's.
set -eu

# Prints a plan with this battery and no schedule, in which a position costs 1 mAs and nothing else
# costs anything.
costs() {
  printf 'start 2027-01-01\nbattery %s\nreserve 0%%\ndraw 0 uA\nposition 1 mAs\n' "$1"
  printf 'transmit 0 mAs after 7 positions\n'
}

expect_line() {
  grep -qxF -- "$1" out || { echo "expected '$1', but got: $(tail out)"; exit 1; }
}

# A position every second for ten years, which is 3,653 days.
{ costs '315619200 mAs'; echo 'schedule burst every 1 s'; } | "$PROGRAM" - > out
expect_line 'Latest safe release date: 2036-12-31'
expect_line 'Positions: 315619200, with 1 not yet sent at release'

# A thousand schedules that share the same 24 instants a day, for ten years.
{ costs '87672 mAs'; seq 1000 | sed 's/.*/schedule s& every & h/'; } | "$PROGRAM" - > out
expect_line 'Latest safe release date: 2036-12-31'

# The largest battery, which outlasts the calendar.
{ costs '2562 Ah'; echo 'schedule usual every 4 h'; } | "$PROGRAM" - > out
expect_line 'Days: 2912078'
expect_line 'Latest safe release date: 9999-12-31'

# Its fetch season is its first day, so every later one is passed over.
{ costs '2562 Ah'; echo 'schedule usual every 4 h'; echo 'fetch from 2027-01-01 to 2027-01-01'; } |
  "$PROGRAM" - > out
expect_line 'Latest safe release date: 2027-01-01'
expect_line "Note: the battery alone would allow 9999-12-31, but the collar can't be fetched then"

# Both dates miss a hundred thousand yearly studies, whose next day is in the following year.
{
  costs '1 mAs' | sed 's/0 uA/1 mAs a day/'
  echo 'need 2027-01-01'
  seq 100000 | sed 's/.*/schedule s& every 1 h from Feb 29 to Feb 29/'
} | "$PROGRAM" - > out
[ "$(grep -c '^Note: .* begins on 2028-02-29' out)" = 200000 ] || { tail out; exit 1; }
[ "$(sed -n 2p out | tr -cd , | wc -c)" -eq 99999 ] || { echo 'a name is missing'; exit 1; }

#!/bin/sh
# Runs the built program, $PROGRAM, on plans that are far larger than a real collar's.
set -eu
. "$(dirname "$0")/helpers.sh"

# Prints the costs for a collar with this battery, which transmits after 7 positions.
collar() { costs 2027-01-01 "$1" | sed 's/1 position/7 positions/'; }

# These plans go through a pipe, which the largest of them fills many times over.
forecast() { tee plan | expect_exit 0 "$PROGRAM" -; }

# A position every second for ten years, which is 3,653 days.
{ collar '315619200 mAs'; echo 'schedule burst every 1 s'; } | forecast
expect_line 'Latest safe release date: 2036-12-31'
expect_line 'Positions: 315619200, with 1 not yet sent at release'

# A thousand schedules that share the same 24 instants a day, for ten years.
{ collar '87672 mAs'; seq 1000 | sed 's/.*/schedule s& every & h/'; } | forecast
expect_line 'Latest safe release date: 2036-12-31'

# The largest battery, which outlasts the calendar.
{ collar '2562 Ah'; echo 'schedule usual every 4 h'; } | forecast
expect_line 'Days: 2912078'
expect_line 'Latest safe release date: 9999-12-31'

# Its fetch season is its first day, so every later one is passed over.
{ collar '2562 Ah'; echo 'schedule usual every 4 h'; echo 'fetch from 2027-01-01 to 2027-01-01'; } |
  forecast
expect_line 'Latest safe release date: 2027-01-01'
expect_line "Note: the battery alone would allow 9999-12-31, but the collar can't be fetched then"

# Both dates miss a hundred thousand yearly studies, whose next day is in the following year.
{
  collar '1 mAs' | sed 's/0 uA/1 mAs a day/'
  echo 'need 2027-01-01'
  seq 100000 | sed 's/.*/schedule s& every 1 h from Feb 29 to Feb 29/'
} | forecast
expect_count 200000 '^Note: .* begins on 2028-02-29'
[ "$(sed -n 2p out | tr -cd , | wc -c)" -eq 99999 ] || fail 'a name is missing'

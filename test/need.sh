#!/bin/sh
# The built program, $PROGRAM, has to check a needed date promptly.
set -eu
. "$(dirname "$0")/helpers.sh"

# Prints the costs for a collar with this battery, and this needed date.
needing() {
  costs 2027-01-01 "$1"
  echo "need $2"
}

# Twenty schedules of about a minute, which never line up the same way on two days.
drifting() {
  for seconds in $(seq 60 79); do echo "schedule s$seconds every $seconds s $1"; done
}

# They fall just short of ten years, so nearly every choice is followed to the end.
{ needing '19900 mAh' 2036-12-31; drifting ''; } | run_plan 4
expect_count 20 '^  s.*: every .*, latest date 2037-'

# The last one's change, written in, gives the date that was shown.
row=$(grep '^  s79 (line 27): ' out)
change=${row#*: }
sed "s/every 79 s/${change%,*}/" plan | expect_exit 0 "$PROGRAM" -
expect_line "Latest safe release date: ${row##* }"

# If they end after the ten years, each changed plan outlasts the calendar.
{ needing '19900 mAh' 2036-12-31; drifting 'from 2027-01-01 to 2036-12-31'; } | run_plan 4
expect_count 22 'latest date 9999-12-31$'

# With a fetch season, each gets the season's last day in the calendar.
{
  needing '19900 mAh' 2037-01-31
  drifting 'from 2027-01-01 to 2036-12-31'
  echo 'fetch from Jan to Nov'
} | run_plan 4
expect_count 22 'latest date 9999-11-30$'

# A season that's out of reach gets the same advice, with no forecast.
{
  needing '19900 mAh' 2037-01-31
  drifting 'from 2027-01-01 to 2036-12-31'
  echo 'fetch from 2037-01-31 to 9999-12-31'
} | run_plan 1
expect_count 22 'latest date 9999-12-31$'

# A position every second, which is needed to the end of the calendar, 2,912,078 days away.
{ needing '2562 Ah' 9999-12-31; echo 'schedule burst every 1 s'; } | run_plan 4
expect_line "Needed date: 9999-12-31, short by $((2912078 * 24 - 2562000)).0 mAh"
expect_line '  burst (line 8): every 1 min, latest date 9999-12-31'

# Nearly the largest shortfall: 3,652,058 days * 86,400 s * 2 * 2,562 Ah * 429,497, less the battery.
run_plan 4 <<'END'
start 0001-01-01
need 9999-12-31
battery 2562 Ah
reserve 0%
draw 0 uA
position 2562 Ah
transmit 2562 Ah after 1 position
cold Jan to Dec 42949600%
schedule burst every 1 s from 0001-01-02 to 9999-12-31
END
expect_line 'Needed date: 9999-12-31, short by 694417511853655831038000.0 mAh'

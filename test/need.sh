#!/bin/sh
# The built program, $PROGRAM, has to check a needed date promptly. Each of these plans needs a few
# seconds at most, so the limit leaves room for a slow machine.
set -eu

# Reads a plan whose needed date is short. It has to exit with 4, or with the code that's given.
advise() {
  cat > plan
  code=0
  timeout 30 "$PROGRAM" plan > out || code=$?
  [ "$code" = "${1:-4}" ] || { echo "exit code $code for: $(tail -n 3 plan)"; exit 1; }
}

expect_line() {
  grep -qxF -- "$1" "${2:-out}" || { echo "expected '$1', but got: $(tail "${2:-out}")"; exit 1; }
}

# Only positions cost anything, at 1 mAs each.
costs() {
  printf 'start 2027-01-01\nbattery %s\nreserve 0%%\ndraw 0 uA\nposition 1 mAs\n' "$1"
  printf 'transmit 0 mAs after 1 position\nneed %s\n' "$2"
}

# Twenty schedules of about a minute, which never line up the same way on two days.
drifting() {
  for seconds in $(seq 60 79); do echo "schedule s$seconds every $seconds s $1"; done
}

# They fall just short of ten years, so nearly every choice is followed to the end.
{ costs '19900 mAh' 2036-12-31; drifting ''; } | advise
[ "$(grep -c '^  s.*: every .*, latest date 2037-' out)" = 20 ] || { tail -n 25 out; exit 1; }

# The last one's change, written in, gives the date that was shown.
row=$(grep '^  s79 (line 27): ' out)
change=${row#*: }
sed "s/every 79 s/${change%,*}/" plan | "$PROGRAM" - > changed
expect_line "Latest safe release date: ${row##* }" changed

# If they end after the ten years, each changed plan outlasts the calendar.
{ costs '19900 mAh' 2036-12-31; drifting 'from 2027-01-01 to 2036-12-31'; } | advise
[ "$(grep -c 'latest date 9999-12-31$' out)" = 22 ] || { tail -n 25 out; exit 1; }

# With a fetch season, each gets the season's last day in the calendar.
{
  costs '19900 mAh' 2037-01-31
  drifting 'from 2027-01-01 to 2036-12-31'
  echo 'fetch from Jan to Nov'
} | advise
[ "$(grep -c 'latest date 9999-11-30$' out)" = 22 ] || { tail -n 25 out; exit 1; }

# A season that's out of reach gets the same advice, with no forecast.
{
  costs '19900 mAh' 2037-01-31
  drifting 'from 2027-01-01 to 2036-12-31'
  echo 'fetch from 2037-01-31 to 9999-12-31'
} | advise 1
[ "$(grep -c 'latest date 9999-12-31$' out)" = 22 ] || { tail -n 25 out; exit 1; }

# A position every second, which is needed to the end of the calendar, 2,912,078 days away.
{ costs '2562 Ah' 9999-12-31; echo 'schedule burst every 1 s'; } | advise
expect_line "Needed date: 9999-12-31, short by $((2912078 * 24 - 2562000)).0 mAh"
expect_line '  burst (line 8): every 1 min, latest date 9999-12-31'

# Nearly the largest shortfall: 3,652,058 days * 86,400 s * 2 * 2,562 Ah * 429,497, less the battery.
advise <<'END'
start 0001-01-01
need 9999-12-31
battery 2562 Ah
reserve 0%
draw 0 uA
position 2562 Ah
transmit 2562 Ah after 1 position
cold Jan to Dec 42949600%
schedule burst every 1 s from 0001-01-02 to 9999-12-31
END
expect_line 'Needed date: 9999-12-31, short by 694417511853655831038000.0 mAh'

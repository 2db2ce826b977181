#!/bin/sh
# Tests the output and exit codes of the built program, $PROGRAM.
set -eu
. "$(dirname "$0")/helpers.sh"

# Each day costs 24 + 6 + 6 mAh, so the 900 mAh above the reserve last exactly 25 days.
cat > plan <<'END'
start     2027-02-10
battery   1 Ah
reserve   10%
draw      1 mA
position  60 mA for 1 min
transmit  2 mAh after 2 positions
schedule  usual every 4 h
END
expect_exit 0 "$PROGRAM" plan
expect_text out 'Latest safe release date: 2027-03-06'

sed 's/10%/99%/' plan | expect_exit 1 "$PROGRAM" -
expect_text err 'no release date is safe'

{ cat plan; echo 'need 2027-03-07'; } > short
expect_exit 4 "$PROGRAM" short
expect_text out 'Needed date: 2027-03-07, short by 36.0 mAh'

{ cat plan; echo 'fetch from Apr to May'; echo 'need 2027-04-01'; } > out_of_reach
expect_exit 1 "$PROGRAM" out_of_reach
expect_text out 'Needed date: 2027-04-01, short by 936.0 mAh'
expect_text err 'the battery alone would allow 2027-03-06'

expect_exit 2 "$PROGRAM" missing
expect_text err 'no such file or folder'

expect_exit 0 "$PROGRAM" --help
expect_text out usage

if [ -w /dev/full ]; then
  expect_exit 3 sh -c '"$PROGRAM" plan > /dev/full'
  expect_text err 'the output is incomplete'
  expect_exit 3 sh -c '"$PROGRAM" short > /dev/full'
  expect_exit 3 sh -c '"$PROGRAM" out_of_reach > /dev/full'
  expect_text err 'the battery alone would allow 2027-03-06'
  expect_text err 'the output is incomplete'

  # With no needed date there's nothing to print, so nothing is lost.
  grep -v '^need' out_of_reach | expect_exit 1 sh -c '"$PROGRAM" - > /dev/full'
fi

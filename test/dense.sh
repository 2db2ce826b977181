#!/bin/sh
# The built program, $PROGRAM, has to answer promptly however many positions a collar takes.
set -eu
. "$(dirname "$0")/helpers.sh"

# Reads schedules, and forecasts a collar that starts on the given day and never runs down.
forecast_from() {
  { costs "$1" '13 Ah' '0 mAs' | sed 's/reserve 0%/reserve 15%/'; cat; } | run_plan 0
}

expect_positions() { expect_line "Positions: $1, with 0 not yet sent at release"; }

# A position every second, to the end of the calendar.
echo 'schedule burst every 1 s' | forecast_from 2027-01-01
expect_positions $((2912078 * 86400))

# Every pair of a dense cycle and another, whether or not they divide a day or each other. Both
# begin at midnight, and the instants that they share come every least common multiple.
seconds=$((730485 * 86400))  # the years 8000 to 9999
instants() { echo $(((seconds + $1 - 1) / $1)); }
gcd() { if [ "$2" = 0 ]; then echo "$1"; else gcd "$2" $(($1 % $2)); fi; }

for dense in 2 1 7 45; do
  for other in 3 11 14400 18000 2592000; do
    printf 'schedule a every %s s\nschedule b every %s s\n' $dense $other | forecast_from 8000-01-01
    both=$((dense * other / $(gcd $dense $other)))
    expect_positions $(($(instants $dense) + $(instants $other) - $(instants $both)))
  done
done

# Dense cycles that take turns by season.
printf 'schedule a every 2 s from Oct to Mar\nschedule b every 2 s from Apr to Sep\n' |
  forecast_from 8000-01-01
expect_positions "$(instants 2)"

# A position every minute for 200 years, from a schedule for each minute of the day.
for minute in $(seq 0 1439); do
  printf 'schedule m every 1 d starting %02d:%02d\n' $((minute / 60)) $((minute % 60))
done | forecast_from 9800-01-01
expect_positions $((73048 * 1440))

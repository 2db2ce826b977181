# What the scripts here share. Each runs in an empty folder, with the built program in $PROGRAM.
# This file has no #! line, so that it isn't run as a test.

# Prints a plan with this start and battery, and no schedule. Only a position costs anything, and
# that's 1 mAs unless another cost is given.
costs() {
  printf 'start %s\nbattery %s\nreserve 0%%\ndraw 0 uA\nposition %s\n' "$1" "$2" "${3:-1 mAs}"
  printf 'transmit 0 mAs after 1 position\n'
}

# Runs a command, saves what it prints in the files out and err, and checks its exit code. No plan
# here needs more than a few seconds, so the time limit leaves room for a slow machine.
expect_exit() {
  expected_code=$1
  shift
  code=0
  timeout 30 "$@" > out 2> err || code=$?
  [ "$code" = "$expected_code" ] || fail "$*: expected exit code $expected_code, but got $code"
}

# Saves its input as the file plan, and runs the program on it, which has to exit with this code.
run_plan() {
  cat > plan
  expect_exit "$1" "$PROGRAM" plan
}

expect_line() { grep -qxF -- "$1" out || fail "expected the line '$1'"; }
expect_text() { grep -qF -- "$2" "$1" || fail "expected '$2' in $1"; }
expect_count() { [ "$(grep -c -- "$2" out)" = "$1" ] || fail "expected $1 lines to match '$2'"; }

fail() {
  echo "$1"
  tail -n 25 plan out err
  exit 1
}

# What the scripts in this folder share. It has no #! line, so it isn't run as a test itself.

seconds_allowed=120

# run LABEL: runs the script on standard input through $PROGRAM, and leaves the report in `out`.
run() {
  timeout "$seconds_allowed" "$PROGRAM" - > out || { echo "$1: exit code $?"; exit 1; }
}

# expect_count LABEL PATTERN COUNT: that many lines of the report have to match.
expect_count() {
  count=$(grep -cE "$2" out) || true
  test "$count" -eq "$3" || { echo "$1: expected $3 of '$2', but got $count"; exit 1; }
}

# expect_run LABEL PATTERN COUNT: does both of those.
expect_run() {
  run "$1"
  expect_count "$@"
}

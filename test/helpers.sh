# What the scripts share. They run in an empty folder, and $PROGRAM is the built program.

# No run takes more than a few seconds, so this leaves room for a slow machine.
cpu_seconds=15

# Usage: expect_exit CODE ARGUMENT...
# Runs the program with a limit on CPU time, and saves what it prints in the files out and err.
expect_exit() {
  expected_code=$1
  shift
  code=0
  (ulimit -t "$cpu_seconds"; "$PROGRAM" "$@" > out 2> err) || code=$?
  if [ "$code" != "$expected_code" ]; then
    echo "$*: expected exit code $expected_code in time, but got $code: $(cat err)"
    exit 1
  fi
}

# Usage: expect_summary CODE SCHEDULE SUMMARY
# The report has to end with the summary, which may be two lines.
expect_summary() {
  expect_exit "$1" "$2"
  summary=$(tail -n "$(echo "$3" | wc -l)" out)
  if [ "$summary" != "$3" ]; then
    echo "$2: expected '$3', but got '$summary'"
    exit 1
  fi
}

# Usage: playoff NAME=VALUE...
# Prints a schedule. The settings are at the top of playoff.awk.
playoff() {
  awk -f "$(dirname "$0")/playoff.awk" "$@" /dev/null
}

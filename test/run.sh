#!/bin/sh
# Tests the output and exit codes of the built program.
set -eu
. "$(dirname "$0")/helpers.sh"

expect_text() {
  grep -qF -- "$2" "$1" || { echo "expected '$2' in $1, but got: $(cat "$1")"; exit 1; }
}

cat > cup <<END
fields: North, South
walk: 10
teams: Lions, Tigers, Bears, Hawks, Owls
length: 50
extra: 10
rest: 60
game Semi: 09:00, North, Lions vs Tigers
game Final: 11:00, North, winner of Semi vs Bears
game Friendly: 12:05, South, Hawks vs Owls
END
expect_exit 0 cup
expect_text out 'No clashes in 3 games'

echo 'coach Ann: Lions, Hawks' >> cup
expect_exit 1 - < cup
expect_text out 'Ann with Lions and Hawks, if Lions win Semi'

expect_exit 2 missing
expect_text err 'no such file or folder'

expect_exit 0 --help
expect_text out usage

#!/bin/sh
# Tests the output and exit codes of the built program, $PROGRAM. It runs in an empty folder.
set -eu
. "$(dirname "$0")/helpers.sh"

expect_text() {
  grep -qF -- "$2" "$1" || { echo "expected '$2' in $1, but got: $(cat "$1")"; exit 1; }
}

{
  echo '2026-05-01 start A'
  for day in 01 02 03 04 05; do printf '2026-05-%s temp A 60\n2026-05-%s turn A\n' $day $day; done
  for day in 06 07 08 09 10 11 12 13 14 15; do echo "2026-05-$day temp A 55.1"; done
} > site.log
expect_exit 0 "$PROGRAM" site.log
expect_text out 'qualified 2026-05-01 to 2026-05-15'

printf '2026-05-16 start B\n2026-05-16 merge A B into A\n' >> site.log
expect_exit 1 "$PROGRAM" - < site.log
expect_text out 'A: FAIL'

expect_exit 2 "$PROGRAM" missing
expect_text err 'no such file or folder'

expect_exit 0 "$PROGRAM" --help
expect_text out usage

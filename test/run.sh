#!/bin/sh
# Tests the output and exit codes of the built program, $PROGRAM. It runs in an empty folder.
set -eu

# Runs a command, saves what it prints in the files out and err, and checks its exit code.
expect_exit() {
  expected_code=$1
  shift
  code=0
  "$@" > out 2> err || code=$?
  if [ "$code" != "$expected_code" ]; then
    echo "$*: expected exit code $expected_code, but got $code: $(cat err)"
    exit 1
  fi
}

expect_text() {
  grep -qF -- "$2" "$1" || { echo "expected '$2' in $1, but got: $(cat "$1")"; exit 1; }
}

example=$(dirname "$0")/../example
expect_exit 0 "$PROGRAM" pack "$example/scans.txt" log --snapshot-every 4
expect_exit 3 "$PROGRAM" pack "$example/scans.txt" log

expect_exit 0 "$PROGRAM" compare log
expect_text out 'the whole log, which has 6 records'

expect_exit 0 "$PROGRAM" routes log "$example/lab.txt"
expect_text out '1 route through open valves, and 0 through unknown ones'
expect_text out 'waits in transfer-line for 2m0s'

# The line was filled and sealed before this period, and vented in it.
expect_exit 0 "$PROGRAM" routes log "$example/lab.txt" --since 2027-01-08T09:11:00Z
expect_text out 'waits in transfer-line for 2m0s'

# The purge took a minute, which is over its limit.
expect_exit 0 "$PROGRAM" openings log "$example/lab.txt"
expect_text out '1 opening to look into, and 0 routine'

# The line was filled before this excerpt starts, so its venting shows no loss.
expect_exit 0 "$PROGRAM" excerpt log 2027-01-08T09:11:00Z 2027-01-08T09:30:00Z part
expect_exit 0 "$PROGRAM" routes part "$example/lab.txt"
expect_text out '0 routes through open valves, and 0 through unknown ones'

# NEW may be written wherever it's named, and wherever the option comes.
mkdir sent
expect_exit 0 "$PROGRAM" excerpt --snapshot-every 4 log \
  2027-01-08T09:00:00Z 2027-01-08T10:00:00Z "$PWD/sent/whole"
cmp log sent/whole

# Overwrite a byte of the second record. The next snapshot is the fifth record.
printf x | dd of=log bs=1 seek=25 conv=notrunc 2> /dev/null
expect_exit 1 "$PROGRAM" states log
cat > expected <<'END'
2027-01-08T09:00:00.000Z 001100
2027-01-08T09:00:00.001Z ??????
2027-01-08T09:13:00.000Z 001100
2027-01-08T10:00:00.000Z 001100
END
diff expected out

expect_exit 1 "$PROGRAM" routes log "$example/lab.txt" --tank dewar
expect_text out 'dewar -[supply?]-> transfer-line -[purge?]-> roof'

if [ -w /dev/full ]; then
  expect_exit 3 sh -c '"$PROGRAM" states log > /dev/full'
  expect_text err 'the output is incomplete'
fi

expect_exit 2 "$PROGRAM" states missing
expect_text err 'no such file or folder'

expect_exit 0 "$PROGRAM" --help
expect_text out usage
expect_text out 'openings LOG DIAGRAM'
expect_text out 'excerpt LOG FIRST LAST NEW'
expect_text out 'holds nothing from before FIRST'

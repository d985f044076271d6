#!/bin/sh
# Tests the output and exit codes of the built program, $PROGRAM. It runs in an empty folder.
set -eu

# Runs a command, saves what it prints in the files out and err, and checks its exit code.
expect_exit() {
  expected_code=$1
  shift
  code=0
  "$@" > out 2> err || code=$?
  if [ "$code" != "$expected_code" ]; then
    echo "$*: expected exit code $expected_code, but got $code: $(cat err)"
    exit 1
  fi
}

expect_text() {
  grep -qF -- "$2" "$1" || { echo "expected '$2' in $1, but got: $(cat "$1")"; exit 1; }
}

printf 'Lake > Mill, 6.5 km, rapid 2\nMill > Sea, 4 km\nMill, camp\n' > map
expect_exit 0 "$PROGRAM" paths map
expect_text out 'Lake > Mill > Sea'

expect_exit 0 "$PROGRAM" trip map Sea Lake --day 7km
expect_text out 'upstream    10.5 km'
expect_text out 'day 2       6.5 km to Lake'

expect_exit 1 "$PROGRAM" trip map Sea Lake --day 5km
expect_text out 'too far     6.5 km from Mill to Lake'

expect_exit 0 "$PROGRAM" trip map Sea Lake --day 3h15min --pace 6/2/1
expect_text out 'day 2       6.5 km to Lake, 3 h 15 min'

# An answer has to arrive while the input is still open.
mkfifo questions answers
"$PROGRAM" trips map < questions > answers &
exec 3> questions 4< answers
echo 'Lake, Sea' >&3
timeout 20 head -n 10 <&4 > out
expect_text out 'hardest     class II rapid between Lake and Mill'
exec 3>&-
wait $!

expect_exit 2 "$PROGRAM" paths missing
expect_text err 'no such file or folder'

expect_exit 0 "$PROGRAM" --help
expect_text out usage
expect_text out 'first LIMIT'
expect_text out 'pace 6/2.5/1'

expect_exit 0 "$PROGRAM" trip --help
expect_text out 6h30min
expect_text out '--first LIMIT'

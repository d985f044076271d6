#!/bin/sh
# Tests the output and exit codes of the built program, $PROGRAM. It runs in an empty folder.
set -eu

# Runs a command, saves what it prints in the files out and err, and checks its exit code.
expect_exit() {
  expected_code=$1
  shift
  code=0
  "$@" > out 2> err || code=$?
  if [ "$code" != "$expected_code" ]; then
    echo "$*: expected exit code $expected_code, but got $code: $(cat err)"
    exit 1
  fi
}

expect_text() {
  grep -qF -- "$2" "$1" || { echo "expected '$2' in $1, but got: $(cat "$1")"; exit 1; }
}

printf 'Lake > Mill, 6.5 km, rapid 2\nMill > Sea, 4 km\nMill, camp\n' > map
expect_exit 0 "$PROGRAM" paths map
expect_text out 'Lake > Mill > Sea'

expect_exit 0 "$PROGRAM" trip map Sea Lake --day 7km
expect_text out 'upstream    10.5 km'
expect_text out 'day 2       6.5 km to Lake'

expect_exit 1 "$PROGRAM" trip map Sea Lake --day 5km
expect_text out 'too far     6.5 km from Mill to Lake'

expect_exit 0 "$PROGRAM" trip map Sea Lake --day 3h15min --pace 6/2/1
expect_text out 'day 2       6.5 km to Lake, 3 h 15 min'

# An answer has to arrive while the input is still open.
mkfifo questions answers
"$PROGRAM" trips map < questions > answers &
exec 3> questions 4< answers
echo 'Lake, Sea' >&3
timeout 20 head -n 11 <&4 > out
expect_text out 'hardest     class II rapid between Lake and Mill'

# A line is answered from the map that was saved before it, in place or by a rename.
expect_class() {
  echo 'Lake, Mill' >&3
  timeout 20 head -n 11 <&4 > out
  expect_text out "class $1 rapid"
}

echo 'Lake > Mill, 6 km, rapid 1' > map
expect_class I
echo 'Lake > Mill, 6 km, rapid 5' > new
touch -r map new
mv new map
expect_class V
exec 3>&- 4<&-
wait $!

# If the trips come from a file, the map is read once. They can't all be answered before it's gone,
# since nothing is reading the answers.
awk 'BEGIN { for (i = 0; i < 300000; i++) print "Lake, Mill" }' > trips
cp map copy
"$PROGRAM" trips copy < trips > answers &
{ read -r heading; rm copy; grep -c 'class V rapid'; } < answers > out
wait $!
expect_text out 300000

# So is a map that comes from a pipe.
mkfifo piped
"$PROGRAM" trips piped < questions > answers &
exec 3> questions 4< answers
cat map > piped
expect_class V
rm piped
expect_class V
exec 3>&- 4<&-
wait $!

expect_exit 2 "$PROGRAM" paths missing
expect_text err 'no such file or folder'

expect_exit 0 "$PROGRAM" --help
expect_text out usage
expect_text out 'first LIMIT'
expect_text out 'pace 6/2.5/1'
expect_text out 'read again'

expect_exit 0 "$PROGRAM" trip --help
expect_text out 6h30min
expect_text out '--first LIMIT'

#!/bin/sh
# Tests the output and exit codes of the built program, $PROGRAM. It runs in an empty folder.
set -eu

# Runs a command, saves what it prints in the files out and err, and checks its exit code.
expect_exit() {
  expected_code=$1
  shift
  code=0
  "$@" > out 2> err || code=$?
  if [ "$code" != "$expected_code" ]; then
    echo "$*: expected exit code $expected_code, but got $code: $(cat err)"
    exit 1
  fi
}

expect_text() {
  grep -qF -- "$2" "$1" || { echo "expected '$2' in $1, but got: $(cat "$1")"; exit 1; }
}

mkdir net
printf 'roof: Hub\nlatitude: 42\nlongitude: 2\nhomes: 1\ngateway: yes\n' > net/hub.roof
expect_exit 0 "$PROGRAM" net
expect_text out '1 roof'

expect_exit 2 "$PROGRAM" missing
expect_text err 'no such file or folder'

expect_exit 0 "$PROGRAM" --help
expect_text out usage

# A roof that can't be read is never left out, since it could be the route that keeps others online.
printf 'roof: Mas\nlatitude: 42\nlongitude: 3\nhomes: 1\n' > outside.roof
ln -s ../outside.roof net/mas.roof
expect_exit 2 "$PROGRAM" net
expect_text err 'net/mas.roof: access is denied'
rm net/mas.roof

ln -s gone net/mas.roof
expect_exit 2 "$PROGRAM" net
expect_text err 'net/mas.roof: no such file or folder'
rm net/mas.roof

if [ -w /dev/full ]; then
  expect_exit 3 sh -c '"$PROGRAM" net > /dev/full'
  expect_text err 'the report is incomplete'
fi

#!/bin/sh
# Tests how the built program, $PROGRAM, starts and stops. It runs in an empty folder.
set -eu

# Runs a command, saves what it prints in the files out and err, and checks its exit code.
expect_exit() {
  expected_code=$1
  shift
  code=0
  "$@" > out 2> err || code=$?
  if [ "$code" != "$expected_code" ]; then
    echo "$*: expected exit code $expected_code, but got $code: $(cat err)"
    exit 1
  fi
}

expect_text() {
  grep -qF -- "$2" "$1" || { echo "expected '$2' in $1, but got: $(cat "$1")"; exit 1; }
}

expect_exit 0 "$PROGRAM" --help
expect_text out usage

unset MAP_URL MAP_TOKEN
expect_exit 2 "$PROGRAM" --state state upload < /dev/null
expect_text err MAP_URL

# Nothing is listening at this address.
export MAP_URL="$URL" MAP_TOKEN=secret
echo '{"phone":"amina","seq":1,"op":"delete","id":7,"before":{"shape":{"path":[1,2]}}}' > edits
expect_exit 3 "$PROGRAM" --state state upload --patience 1s < edits
expect_text out '{"phone":"amina","seq":1,"status":"queued"}'

#!/bin/sh
# Tests the output and exit codes of the built program, $PROGRAM. It runs in an empty folder.
set -eu

# Runs a command, saves what it prints in the files out and err, and checks its exit code.
expect_exit() {
  expected_code=$1
  shift
  code=0
  "$@" > out 2> err || code=$?
  if [ "$code" != "$expected_code" ]; then
    echo "$*: expected exit code $expected_code, but got $code: $(cat err)"
    exit 1
  fi
}

expect_text() {
  grep -qF -- "$2" "$1" || { echo "expected '$2' in $1, but got: $(cat "$1")"; exit 1; }
}

mkdir -p lib/fiction lib/history
printf 12345 > lib/fiction/emma
ln -s ../fiction lib/history/novels
expect_exit 0 "$PROGRAM" lib
expect_text out 'Export: 2 files, 10 bytes'

ln -s .. lib/fiction/up
expect_exit 1 "$PROGRAM" lib
expect_text out 'Export: endless'

expect_exit 0 sh -c '"$PROGRAM" --print0 lib | "$PROGRAM" --skip-from /dev/stdin lib'
expect_text out 'Skipped: 1 link'
expect_exit 0 sh -c 'cd lib/fiction && "$PROGRAM" --skip up/ ..'
expect_exit 0 "$PROGRAM" --skip lib/history/novels/../fiction/up lib
expect_exit 2 "$PROGRAM" --skip lib/fiction/up/. lib
expect_text err 'skip "lib/fiction/up/."'
expect_exit 2 "$PROGRAM" --skip-from lib/history lib
expect_text err lib/history

ln -s loop lib/loop
expect_exit 1 "$PROGRAM" lib
expect_text out 'loop: a link that goes through too many other links'
expect_exit 0 "$PROGRAM" --skip lib/fiction/up --skip lib/loop/ lib
expect_exit 2 "$PROGRAM" --skip lib/loop/inside lib
expect_text err 'goes through too many links'

mkdir roundabout
ln -s ../lib/fiction/emma roundabout/a
ln -s /proc/self/cwd/roundabout/a roundabout/b
expect_exit 0 "$PROGRAM" --skip roundabout/a --skip lib/loop roundabout
expect_text err 'Unsafe to delete: 1 link'

expect_exit 3 sh -c '"$PROGRAM" lib > /dev/full'
expect_text err 'the output is incomplete'

expect_exit 2 "$PROGRAM" missing
expect_text err 'no such file or folder'

expect_exit 0 "$PROGRAM" --help
expect_text out usage

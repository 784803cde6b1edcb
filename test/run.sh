#!/bin/sh
# Runs the built program, $PROGRAM, in an empty folder, with the real clock and real processes.
set -eu
export TZ=UTC

hair() { "$PROGRAM" "$@"; }

expect_exit() {
  expected_code=$1
  shift
  code=0
  "$@" > out 2> err || code=$?
  if [ "$code" != "$expected_code" ]; then
    echo "$*: expected exit code $expected_code, but got $code: $(cat err)"
    exit 1
  fi
}

expect_text() {
  grep -qF -- "$2" "$1" || { echo "expected '$2' in $1, but got: $(cat "$1")"; exit 1; }
}

expect_exit 3 hair tomorrow
expect_exit 0 hair --help
expect_text out usage
expect_text out 'drop-treatment NAME'

expect_exit 0 hair treatments bleach dye perm
expect_exit 0 hair rule perm --over bleach --minutes 20
expect_exit 0 hair client 'Ann Lee'
expect_exit 0 hair visit 'Ann Lee' bleach --on 2025-01-10 --cut 300
expect_exit 0 hair visit 'Ann Lee' dye --on 2026-12-11 --cut 320
expect_exit 0 hair book 'Ann Lee' 2999-01-10 10:00 perm
expect_exit 0 hair day 2999-01-10
expect_text out 'WARNING  perm over bleach'
expect_text out 'Book 20 min extra.'
expect_exit 0 hair tomorrow
expect_text out 'no appointments'
expect_exit 1 hair show Anne
expect_exit 2 hair visit 'Ann Lee' --cut long

# Twenty stylists save at once, and every visit is kept.
for n in $(seq 20); do hair visit 'Ann Lee' "dye:0-$n" > /dev/null & done
wait
expect_exit 0 hair show 'Ann Lee'
[ "$(grep -c '  dye:0-' out)" = 20 ]

mkdir elsewhere
expect_exit 0 hair --file elsewhere/other.json client Bo
expect_exit 0 hair --file elsewhere/other.json clients
echo Bo | diff - out

[ ! -c /dev/full ] || expect_exit 4 sh -c '"$PROGRAM" clients > /dev/full'

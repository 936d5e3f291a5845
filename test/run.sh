#!/bin/sh
# Runs the built program, $PROGRAM, on the example network. It starts in an empty folder.
set -eu
network=$(dirname "$0")/../example/network.json

# Runs the program, saves what it prints in the file out, and checks its exit code.
expect_exit() {
  expected_code=$1
  shift
  code=0
  "$PROGRAM" "$@" > out 2>&1 || code=$?
  [ "$code" = "$expected_code" ] || { echo "$*: exit code $code: $(cat out)"; exit 1; }
}

expect_text() {
  grep -qF -- "$1" out || { echo "expected '$1', but got: $(cat out)"; exit 1; }
}

expect_exit 2 plan missing
expect_text 'no such file or folder'
expect_exit 0 plan "$network"
expect_text 'wave 1: north -> temporary slow'

expect_exit 0 setup "$network" site
expect_exit 0 fault site mill dies-after-write
expect_exit 1 apply "$network" site
expect_text 'remaining: north, on temporary slow: held up by mill'

expect_exit 0 fault site mill healthy
expect_exit 0 apply "$network" site
grep -qF '[1000,700,500]' site/breakers/north.json

expect_exit 0 rollback "$network" site
expect_text '6 changed, 0 remaining'
grep -qF '[1400,700,300]' site/breakers/north.json

# The breakers are back on their old tables, but they've been written.
rm site/journal.json
expect_exit 2 setup "$network" site
expect_text 'the journal of site is missing'
[ ! -e site/journal.json ]

# Without north's table, propose finds one. It doesn't write over a file, or through a link.
sed 's/\[1400, 700, 500\]/[1400, 700, 499]/' "$network" > draft.json
expect_exit 0 propose draft.json --out approved.json
expect_text 'propose: mill: faster [800, 400, 100]'
expect_exit 0 plan approved.json

cp draft.json before.json
ln -s draft.json link.json
ln -s nothing.json dangling.json
for taken in draft.json link.json dangling.json site nowhere/copy.json; do
  expect_exit 2 propose draft.json --out "$taken"
  expect_text "$taken"
done

cmp draft.json before.json
[ ! -e nothing.json ]

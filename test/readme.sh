#!/bin/sh
# Runs README.md's command for trying new equipment, just as it's written there.
set -eu

project=$(dirname "$0")/..
command=$(grep -F '| tmp/rack-audit -' "$project/README.md")
mkdir tmp examples
ln -s "$PROGRAM" tmp/rack-audit

# The room's last line has a comment and no line feed.
printf '%s # core' "$(cat "$project/examples/room.txt")" > examples/room.txt
sh -c "$command" > out || true
grep -q '^FAIL: 1 overloaded breaker' out || { echo "expected FAIL, but got $(tail -n 1 out)"; exit 1; }

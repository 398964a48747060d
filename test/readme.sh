#!/bin/sh
# Runs README.md's commands for trying new equipment, just as they're written there. However the
# room's file ends, the report has to be the one for the room with that equipment in it.
set -eu

project=$(dirname "$0")/..
from_file=$(grep '^    tmp/rack-audit .* gpu.txt$' "$project/README.md")
from_pipe=$(grep -F '| tmp/rack-audit ' "$project/README.md")
room=$(cat "$project/examples/room.txt")
mkdir tmp examples
ln -s "$PROGRAM" tmp/rack-audit

echo 'device gpu 4A on rack1-a rack1-b' > gpu.txt
printf '%s\n' "$room" "$(cat gpu.txt)" > edited
"$PROGRAM" edited > expected || true
grep -q '^FAIL: 1 overloaded breaker' expected || { echo "the new device should overload"; exit 1; }

status=0
for tail in '' ' ' ' # core' '\n#' '\n# device spare 1A on rack1-a rack1-b' '\n\t'; do
  for line_end in '' '\n' '\r\n' '\r'; do
    printf '%s%b' "$room" "$tail$line_end" > examples/room.txt
    for command in "$from_file" "$from_pipe"; do
      code=0
      sh -c "$command" > out 2>&1 || code=$?
      if [ "$code" != 1 ] || ! cmp -s out expected; then
        printf "%s, where the room ends in '%s': exit code %s, %s\n" \
          "$command" "$tail$line_end" "$code" "$(tail -n 1 out)"
        status=1
      fi
    done
  done
done
exit "$status"

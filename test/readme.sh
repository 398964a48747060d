#!/bin/sh
# Runs README.md's examples, just as they're written there.
set -eu

project=$(dirname "$0")/..
mkdir tmp examples
ln -s "$PROGRAM" tmp/rack-audit
cp "$project"/examples/*.txt examples

# Each command in a console block prints just what's shown below it.
awk '/^```/ { is_console = /console/; next } is_console' "$project/README.md" > shown
grep '^\$ ' shown > commands
while read -r prompt command; do
  printf '%s %s\n' "$prompt" "$command"
  sh -c "$command" < /dev/null 2>&1 || true
done < commands > printed
diff shown printed

# The two commands for trying new equipment give the report for the room with that equipment in it,
# however the room's file ends.
from_file=$(grep -o 'tmp/rack-audit .*gpu.txt$' commands)
from_pipe=$(grep -F '| tmp/rack-audit ' "$project/README.md")
room=$(cat examples/room.txt)
printf '%s\n' "$room" "$(cat examples/gpu.txt)" > edited
"$PROGRAM" edited > expected || true
grep -q '^FAIL: 1 overloaded breaker' expected || { echo "the new device should overload"; exit 1; }

status=0
for tail in '' ' ' ' # core' '\n#' '\n# device spare 1A on rack1-a rack1-b' '\n\t'; do
  for line_end in '' '\n' '\r\n' '\r'; do
    printf '%s%b' "$room" "$tail$line_end" > examples/room.txt
    for command in "$from_file" "$from_pipe"; do
      code=0
      sh -c "$command" > out 2>&1 || code=$?
      if [ "$code" != 1 ] || ! cmp -s out expected; then
        printf "%s, where the room ends in '%s': exit code %s, %s\n" \
          "$command" "$tail$line_end" "$code" "$(tail -n 1 out)"
        status=1
      fi
    done
  done
done
exit "$status"

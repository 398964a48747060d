#!/bin/sh
# Tests the output and exit codes of the built program, $PROGRAM. It runs in an empty folder.
set -eu

# Runs a command, saves what it prints in the files out and err, and checks its exit code.
expect_exit() {
  expected_code=$1
  shift
  code=0
  "$@" > out 2> err || code=$?
  if [ "$code" != "$expected_code" ]; then
    echo "$*: expected exit code $expected_code, but got $code: $(cat err)"
    exit 1
  fi
}

expect_text() {
  grep -qF -- "$2" "$1" || { echo "expected '$2' in $1, but got: $(cat "$1")"; exit 1; }
}

# A hall of 50 rows, with 50 racks in each row and 40 servers in each rack. Every breaker is exactly
# at its limit once the other side fails.
awk 'BEGIN {
  print "continuous 80%\nfeeds A B"
  for (row = 0; row < 50; row++) {
    printf "breaker a%d 1000A from A\nbreaker b%d 1000A from B\n", row, row
    for (place = 0; place < 50; place++) {
      rack = row "." place
      printf "breaker a%s 20A from a%d\nbreaker b%s 20A from b%d\n", rack, row, rack, row
      for (slot = 0; slot < 40; slot++)
        printf "device s%s.%d %dmA on a%s b%s\n", rack, slot, 399 + slot % 2 * 2, rack, rack
    }
  }
}' > hall
expect_exit 0 "$PROGRAM" hall
expect_text out 'PASS: no overloaded breakers and no dark devices, in normal running and 205,102 '

# The same hall in watts. No server draws whole milliamps, but each rack's add up as before, so
# rounding them one by one, in either direction, would change the report.
mv out in-amps
{ echo 'voltage 120V'; sed 's/ 399mA / 47W /; s/ 401mA / 0.049kW /' hall; } > watts
expect_text watts 'device s49.49.39 0.049kW on'
expect_exit 0 "$PROGRAM" watts
cmp out in-amps

# The same hall in over 2,500 files, none of which ends with a line feed.
mkdir parts
awk '
  NR % 42 == 1 { close(part); part = sprintf("parts/rack=%06d.txt", NR) }
  { printf "%s%s", (NR % 42 == 1 ? "" : "\n"), $0 > part }
' hall
expect_exit 0 "$PROGRAM" parts/*
cmp out in-amps

# One more milliamp overloads the rack's breaker and the row's, on each side.
echo 'device straw 1mA on a7.7 b7.7' >> hall
expect_exit 1 "$PROGRAM" - < hall
expect_text out 'OVERLOAD  b7 carries 800.001 A, 0.001 A over its limit'
expect_text out 'FAIL: 4 overloaded breakers and 0 dark devices'

# The same hall, but every server has one cord, on its rack's transfer switch, and is signed off.
awk '
  $1 == "breaker" && $3 == "20A" && $2 ~ /^b/ {
    print
    rack = substr($2, 2)
    printf "transfer t%s 20A from a%s b%s\n", rack, rack, rack
    next
  }
  $2 == "straw" { next }
  $1 == "device" {
    printf "device %s %s on t%s\naccept %s up to t%s\n", $2, $3, rack, $2, rack
    next
  }
  { print }
' hall > switched
expect_exit 0 "$PROGRAM" switched
expect_text out '5,100 breakers, 2,500 transfer switches and 100,000 devices.'
expect_text out 'ACCEPTED  s49.49.39 goes dark in 2 failures, up to t49.49'
expect_text out 'apart from 100,000 accepted risks, in normal running and 107,602 single failures.'

# The extra milliamp now overloads the switch too, and its own sign-off doesn't hide that.
printf '%s\n' 'device straw 1mA on t7.7' 'accept straw up to t7.7' >> switched
expect_exit 1 "$PROGRAM" switched
expect_text out 'FAIL: 5 overloaded breakers and 0 dark devices, apart from 100,001 accepted risks'

# Each switch draws from the two before it, so there are far too many routes to try one by one.
awk 'BEGIN {
  print "continuous 100%\nfeeds A B\ntransfer t0 1A from A B\ntransfer t1 1A from t0 t0"
  for (n = 2; n < 1000; n++) printf "transfer t%d 1A from t%d t%d\n", n, n - 1, n - 2
  print "device kvm 1A on t999\naccept kvm up to t0"
}' > ladder
expect_exit 0 "$PROGRAM" ladder
expect_text out 'ACCEPTED  kvm goes dark in 3 failures, up to t0'

expect_exit 2 "$PROGRAM" missing
expect_text err 'no such file or folder'

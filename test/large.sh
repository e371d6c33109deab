#!/bin/sh
# Runs the built program on trees that are far wider and deeper than any real carcass's.
set -e

# Runs the program, keeps what it prints in the files out and err, and checks its exit code.
expect_exit() {
  expected=$1
  shift
  code=0
  "$PROGRAM" "$@" > out 2> err || code=$?
  [ "$code" = "$expected" ] || { echo "$*: exited with $code: $(head -3 err)"; exit 1; }
}

expect_line() {
  grep -qx -- "$2" "$1" || { echo "expected '$2' in $1, which ends: $(tail -3 "$1")"; exit 1; }
}

# Each of 50,000 muscles can be a roast or steaks.
{
  seq 50000 | sed 's/.*/muscle m&/'
  echo 'carcass Whale'
  seq 50000 | sed 's/.*/ Roast &: m&/'
  seq 50000 | sed 's/.*/ Steaks &: m&/'
} > cuts
seq 50000 | sed 's/.*/Roast &/' > plan
{ printf 'cut,weight\nWhale,100000000\n'; sed 's/$/,2000/' plan; } > weights
expect_exit 0 check cuts plan
expect_exit 0 report cuts plan weights
expect_line out 'Finished cuts  *100000000.000'

# The largest weights from the smallest carcass overflow nothing.
{ printf 'cut,weight\nWhale,0.001\n'; sed 's/$/,100000000/' plan; } > weights
expect_exit 1 report cuts plan weights
expect_line out 'Unexplained excess  *-4999999999999.999'

seq 50000 | sed 's/.*/Steaks &/' >> plan
expect_exit 1 check cuts plan
[ "$(grep -c 'both claim' err)" = 50000 ]

# A clash and a gap are each found through 2,000 levels.
awk 'BEGIN {
  print "muscle eye\ncarcass Side\n Roast: eye"
  for (level = 1; level <= 2000; level++) { indent = indent " "; print indent "Cut " level ": eye" }
}' > cuts
printf 'Roast\nCut 2000\n' > plan
expect_exit 1 check cuts plan
expect_line err '  "Roast" and "Cut 2000" both claim eye'

echo 'Cut 2000' > plan
printf 'cut,weight\nSide,10\nCut 2000,9\n' > weights
expect_exit 1 report cuts plan weights
expect_line out 'Unexplained loss  *1.000'

# With no gap, it still waits for each of the 1,999 levels in between.
printf 'cut,weight\nSide,10\nCut 2000,10\n' > weights
expect_exit 3 report cuts plan weights
expect_line out "Still to weigh: $(seq 1999 | sed 's/.*/"Cut &"/' | paste -sd, - | sed 's/,/, /g')"

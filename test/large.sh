#!/bin/sh
# Runs the built program on trees that are far wider and deeper than any real carcass's, and on a
# year's batch.
set -e

# Runs the program, keeps what it prints in the files out and err, and checks its exit code.
expect_exit() {
  expected=$1
  shift
  code=0
  "$PROGRAM" "$@" > out 2> err || code=$?
  [ "$code" = "$expected" ] || { echo "$*: exited with $code: $(head -3 err)"; exit 1; }
}

expect_line() {
  grep -qx -- "$2" "$1" || { echo "expected '$2' in $1, which ends: $(tail -3 "$1")"; exit 1; }
}

# Each of 50,000 muscles can be a roast or steaks.
{
  seq 50000 | sed 's/.*/muscle m&/'
  echo 'carcass Whale'
  seq 50000 | sed 's/.*/ Roast &: m&/'
  seq 50000 | sed 's/.*/ Steaks &: m&/'
} > cuts
seq 50000 | sed 's/.*/Roast &/' > plan
{ printf 'cut,weight\nWhale,100000000\n'; sed 's/$/,2000/' plan; } > weights
expect_exit 0 check cuts plan
expect_exit 0 report cuts plan weights
expect_line out 'Finished cuts  *100000000.000'

# The largest weights from the smallest carcass overflow nothing.
{ printf 'cut,weight\nWhale,0.001\n'; sed 's/$/,100000000/' plan; } > weights
expect_exit 1 report cuts plan weights
expect_line out 'Unexplained excess  *-4999999999999.999'
expect_exit 1 batch cuts plan weights
expect_line out 'weights  *0.001  *500000000000000000.00%  unexplained'

# Nor do they at the highest prices, and the value is exact to its last place.
{ echo cut,price; sed -n 's/^ \(.*\):.*/\1,100000000/p' cuts; } > prices
expect_exit 1 report cuts plan weights --prices prices
expect_line out 'Priced cuts  *5000000000000.000'
expect_line out 'Value: 500000000000000000000.00'
sed 's/,100000000$/,99999999.999/' weights > odd-weights
sed 's/,100000000$/,99999999.999/' prices > odd-prices
expect_exit 1 report cuts plan odd-weights --prices odd-prices
expect_line out 'Value: 499999999990000000000.05'

# With only the steaks priced, all 50,000 roasts are named.
grep -v Roast prices > steak-prices
expect_exit 1 report cuts plan weights --prices steak-prices
expect_line out 'Unpriced cuts  *5000000000000.000'
[ "$(grep '^No price: "Roast 1", .*, "Roast 50000"$' out | tr , '\n' | wc -l)" = 50000 ]

# A year's 10,000 carcasses of 40 cuts, from that same tree, are as heavy as they can be. Only the
# last has a gap, which is in a second file.
seq 40 | sed 's/.*/Roast &/' > year.plan
awk 'BEGIN {
  print "carcass,cut,weight"
  for (tag = 1; tag <= 10000; tag++) print "W" tag ",Whale,100000000"
  for (cut = 1; cut < 40; cut++) {
    for (tag = 1; tag <= 10000; tag++) print "W" tag ",Roast " cut ",2500000"
  }
  for (tag = 1; tag < 10000; tag++) print "W" tag ",Roast 40,2500000"
}' > year
printf 'carcass,cut,weight\nw10000,Roast 40,2499999.999\n' > last
expect_exit 1 batch cuts year.plan year last
[ "$(grep -c ' balanced$' out)" = 9999 ]
expect_line out '  Roast 40  *9999  *2500000.000  *2.50%  *2.50%  *2.50% (W1)  *2.50% (W1)'
expect_line out 'Finished cuts  *999999999999.999'
expect_line out 'Carcass "W10000", left out of the yields:'

# With the carcasses unweighed, every cut can have the largest weight, and still be pooled.
sed '/Whale/d; s/2500000$/100000000/' year > heavy
expect_exit 3 batch cuts year.plan heavy
expect_line out 'All finished cuts  *9999  *4000000000.000  *-  *-  *-  *-'
expect_line out 'Finished cuts  *39999900000000.000'

seq 50000 | sed 's/.*/Steaks &/' >> plan
expect_exit 1 check cuts plan
[ "$(grep -c 'both claim' err)" = 50000 ]

# A clash and a gap are each found through 2,000 levels.
awk 'BEGIN {
  print "muscle eye\ncarcass Side\n Roast: eye"
  for (level = 1; level <= 2000; level++) { indent = indent " "; print indent "Cut " level ": eye" }
}' > cuts
printf 'Roast\nCut 2000\n' > plan
expect_exit 1 check cuts plan
expect_line err '  "Roast" and "Cut 2000" both claim eye'

echo 'Cut 2000' > plan
printf 'cut,weight\nSide,10\nCut 2000,9\n' > weights
expect_exit 1 report cuts plan weights
expect_line out 'Unexplained loss  *1.000'

# Though every level has a price, the meat is valued once.
{ echo cut,price; seq 2000 | sed 's/.*/Cut &,2/'; } > prices
{ printf 'cut,weight\nSide,10\n'; seq 2000 | sed 's/.*/Cut &,10/'; } > weights
expect_exit 0 report cuts plan weights --prices prices
expect_line out 'Priced cuts  *10.000'
expect_line out 'Value: 20.00'

# With no gap, it still waits for each of the 1,999 levels in between.
printf 'cut,weight\nSide,10\nCut 2000,10\n' > weights
expect_exit 3 report cuts plan weights
expect_line out "Still to weigh: $(seq 1999 | sed 's/.*/"Cut &"/' | paste -sd, - | sed 's/,/, /g')"
expect_exit 3 batch cuts plan weights
expect_line out 'weights  *10.000  *100.00%  waiting'

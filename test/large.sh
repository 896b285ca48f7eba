#!/bin/sh
# Runs each command on a million records, a tenth of which are corrected after their close.
set -eu

"$PROGRAM" books init
awk 'BEGIN {
  print "begin"
  for (i = 0; i < 1000000; i++) printf "add r%d 2027-%02d-15 sale c%d 1.25\n", i, 1 + i % 10, i % 37
  print "commit"
}' | "$PROGRAM" books run
"$PROGRAM" books close 2027-01
awk 'BEGIN {
  print "begin"
  for (i = 0; i < 1000000; i += 10) print "edit r" i " amount=2"
  print "commit"
}' | "$PROGRAM" books run

"$PROGRAM" books report > report
grep -qE '^net +125000.00 +0.00 +125000.00 +75000.00 +200000.00$' report
tail -n 1 report | grep -qE '^net +1325000.00 +1325000.00$'
[ "$("$PROGRAM" books records | wc -l)" -eq 1000001 ]
[ "$("$PROGRAM" books snapshot 2027-01 | grep -c ' 1\.25$')" -eq 100000 ]
[ "$("$PROGRAM" books adjustments | wc -l)" -eq 200001 ]
[ "$("$PROGRAM" books history r0 | wc -l)" -eq 4 ]

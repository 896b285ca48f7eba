#!/bin/sh
# Imports a year's export, and then one that revises every row, a tenth of which were corrected.
set -eu

export_with_amount() {
  awk -v amount="$1" 'BEGIN {
    print "id,date,kind,category,amount,memo"
    for (i = 0; i < 200000; i++)
      printf "r%d,2026-%02d-15,sale,c%d,%s,\"till, front\"\n", i, 1 + i % 12, i % 37, amount
  }'
}

# Checks that till.csv is refused for this many reasons.
is_refused() {
  status=0
  "$PROGRAM" books import till.csv > out 2> err || status=$?
  [ "$status" = 1 ] && [ ! -s out ] && [ "$(grep -c '^line ' err)" -eq "$1" ]
}

"$PROGRAM" books init
export_with_amount 1.25 > till.csv
[ "$("$PROGRAM" books import till.csv)" = "200000 added, 0 updated, 0 unchanged
committed #1" ]
"$PROGRAM" books close 2026-01
awk 'BEGIN {
  print "begin"
  for (i = 0; i < 200000; i += 10) print "edit r" i " amount=2"
  print "commit"
}' | "$PROGRAM" books run

export_with_amount 1.255 > till.csv
is_refused 200000
export_with_amount 1.5 > till.csv
is_refused 20000
[ "$("$PROGRAM" books import till.csv --prefer books)" = "0 added, 180000 updated, 20000 unchanged
committed #3, with adjustments in 2026-02" ]
[ "$("$PROGRAM" books import till.csv)" = "0 added, 0 updated, 200000 unchanged
nothing to commit" ]
"$PROGRAM" books report | tail -n 1 | grep -qE '^net +310000.00 +310000.00$'

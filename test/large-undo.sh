#!/bin/sh
# Takes back a year's import, after a close and a second import that revised every row.
set -eu

import_with_amount() {
  awk -v amount="$1" 'BEGIN {
    print "id,date,kind,category,amount,memo"
    for (i = 0; i < 200000; i++)
      printf "r%d,2026-%02d-15,sale,c%d,%s,\"till, front\"\n", i, 1 + i % 12, i % 37, amount
  }' > till.csv
  "$PROGRAM" books import till.csv
}

"$PROGRAM" books init
import_with_amount 1.25
"$PROGRAM" books records > first
"$PROGRAM" books close 2026-01
import_with_amount 1.5

status=0
"$PROGRAM" books undo 1 > out 2> err || status=$?
[ "$status" = 1 ]
[ ! -s out ]
[ "$(grep -c '^record .* in #2,' err)" -eq 200000 ]

[ "$("$PROGRAM" books undo 2)" = "committed #3, with adjustments in 2026-02" ]
[ "$("$PROGRAM" books undo 1)" = "committed #4, with adjustments in 2026-02" ]
"$PROGRAM" books report | tail -n 1 | grep -qE '^net +0.00 +0.00$'
[ "$("$PROGRAM" books undo 1)" = "nothing to commit" ]
"$PROGRAM" books import till.csv > out 2> err
[ "$(grep -c '^line .* stays deleted$' err)" -eq 200000 ]
[ "$("$PROGRAM" books undo 4)" = "committed #5, with adjustments in 2026-02" ]
"$PROGRAM" books records | cmp - first

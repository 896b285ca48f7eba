#!/bin/sh
# Three importers write to January, and are killed at arbitrary points, as is a close.
# Each transaction is a sale and an equal expense, so half of one would show in the net total.
set -eu

import_until_killed() {
  awk -v who="$1" 'BEGIN {
    for (i = 1; i <= 100000; i++) {
      print "begin\nadd " who "-s" i " 2027-01-10 sale web 1"
      print "add " who "-e" i " 2027-01-11 expense fees 1\ncommit"
    }
  }' | timeout -s KILL "$2" "$PROGRAM" books run > "$1.out" || [ $? = 137 ]
}

as_closed() { "$PROGRAM" books report 2027-01 | awk '$1 == "sales" { print $4 }'; }

"$PROGRAM" books init
for round in 1 2 3 4 5 6; do
  importers=
  for who in 1 2 3; do
    import_until_killed "w$round$who" "0.$((who + 1))$round" &
    importers="$importers $!"
  done

  sleep 0.1
  [ "$round" != 2 ] || timeout -s KILL 0.03 "$PROGRAM" books close 2027-01 || [ $? = 137 ]
  if [ "$round" = 3 ]; then
    "$PROGRAM" books close 2027-01
    sealed=$(as_closed)
  fi

  for importer in $importers; do wait "$importer"; done
done

[ "$(as_closed)" = "$sealed" ]
"$PROGRAM" books report > report
awk '$1 == "net" { for (i = 2; i <= NF; i++) if ($i != "0.00") exit 1 }' report
tail -n 3 report | awk '$2 != $3 { exit 1 }'

# Every commit that was reported is there, and at most one more.
"$PROGRAM" books records > records
for out in w*.out; do
  reported=$(awk 'END { print NR }' "$out")
  saved=$(awk -v prefix="${out%.out}-s" 'index($1, prefix) == 1 { n++ } END { print n + 0 }' records)
  [ "$saved" -ge "$reported" ]
  [ "$saved" -le $((reported + 1)) ]
done

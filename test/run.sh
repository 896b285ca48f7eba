#!/bin/sh
# Closes a month mid-edit with real processes, pipes and locks. $PROGRAM is the built program.
set -eu

wait_until() {
  tries=0
  until "$@"; do
    tries=$((tries + 1))
    [ "$tries" -lt 600 ] || { echo "gave up waiting for: $*"; exit 1; }
    sleep 0.05
  done
}

"$PROGRAM" books init
printf 'begin\nadd s1 2027-01-05 sale bread 12.50\ncommit\n' > script
"$PROGRAM" books run script | grep -qx 'committed #1'
"$PROGRAM" books records | grep -q 's1 .* 12\.50'

# The bookkeeper touches January, and then her pipe goes quiet.
rm -r books/holds
mkfifo keyboard
"$PROGRAM" books run --as bookkeeper < keyboard > bookkeeper.out &
exec 3> keyboard
printf 'begin\nedit s1 amount=20\n' >&3
wait_until test -d books/holds/2027-01

# The close is killed while it waits for her.
"$PROGRAM" books close 2027-01 --grace 60s 2> close.err 3>&- &
closer=$!
wait_until grep -q '^waiting for transactions in flight' close.err
kill -9 "$closer"

# The importer comes after the barrier. It waits for her, and then finishes the close.
printf 'begin\nadd i1 2027-01-30 sale bread 5\ncommit\n' > batch
"$PROGRAM" books run batch --as importer > importer.out 3>&- &
wait_until test -d books/holds/2027-02
echo commit >&3
exec 3>&-
wait

grep -qx 'committed #2' bookkeeper.out
grep -qx 'committed #3, with adjustments in 2027-02' importer.out
"$PROGRAM" books report 2027-01 > report
grep -qx '2027-01: closed' report
grep -qE '^net +20.00 +0.00 +20.00 +5.00 +25.00$' report

# A script whose read fails isn't a wrong command line. This input is open only for writing.
status=0
"$PROGRAM" books run 0> /dev/null 2> unreadable.err || status=$?
[ "$status" = 3 ] || { echo "a failed read gave exit code $status"; exit 1; }

# An import that can't say that a record stays deleted doesn't succeed.
printf 'id,date,kind,category,amount,memo\nt1,2027-02-05,sale,bread,1,\n' > till.csv
"$PROGRAM" books import till.csv 2> /dev/full
printf 'begin\ndelete t1\ncommit\n' | "$PROGRAM" books run
status=0
"$PROGRAM" books import till.csv 2> /dev/full || status=$?
[ "$status" = 3 ] || { echo "a lost warning gave exit code $status"; exit 1; }

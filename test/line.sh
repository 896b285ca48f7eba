#!/bin/sh
# Real processes wait in line, while flock stands in for a large import.
set -eu

wait_until() {
  tries=0
  until "$@"; do
    tries=$((tries + 1))
    [ "$tries" -lt 600 ] || { echo "gave up waiting for: $*"; exit 1; }
    sleep 0.05
  done
}

line_has() { [ "$(ls books/holds/line 2> /dev/null | wc -l)" -eq "$1" ]; }
sale() { printf 'begin\nadd %s 2026-11-30 sale bread 100\ncommit\n' "$1"; }

"$PROGRAM" books init
exec 3< books

# Three sales are waiting when the close starts. One has a December record first.
flock 3
sale a | "$PROGRAM" books run &
sale b | "$PROGRAM" books run &
printf 'begin\nadd d 2026-12-01 sale cake 1\nadd c 2026-11-30 sale bread 100\ncommit\n' |
  "$PROGRAM" books run &
wait_until line_has 3
"$PROGRAM" books close 2026-11 --grace 1h &
wait_until line_has 4
flock -u 3
wait
"$PROGRAM" books report 2026-11 > report
grep -qx '2026-11: closed' report
grep -qE '^net +300.00 +0.00 +300.00 +0.00 +300.00$' report

# A script is suspended in line. At 2s a transaction, the next one would take two minutes.
flock 3
sale z > one
"$PROGRAM" books run one > one.out &
suspended=$!
trap 'kill -CONT "$suspended"' EXIT
wait_until line_has 1
kill -STOP "$suspended"
sleep 0.2
flock -u 3
for i in $(seq 60); do sale "s$i"; done | timeout 30 "$PROGRAM" books run > sixty.out
timeout 30 "$PROGRAM" books close 2026-12 --grace 1h
kill -CONT "$suspended"
trap - EXIT
wait "$suspended"
grep -qx 'committed #64, with adjustments in 2027-01' one.out

#!/bin/sh
# Tries the built program, $PROGRAM, in an empty folder.
set -eu

"$PROGRAM" books init
printf 'begin\nadd s1 2027-01-05 sale bread 12.50\ncommit\n' > script
"$PROGRAM" books run script | grep -qx 'committed #1'
"$PROGRAM" books records | grep -q 's1 .* 12\.50'

#!/bin/sh
# Tests the output and exit codes of the built program, $PROGRAM. It runs in an empty folder.
set -eu

plans='60%,30%,10% 20%,60%,20% 30%,20%,50% 50%,10%,40%'

"$PROGRAM" $plans stubborn:0,0,1 > out
grep -q 'holds them all' out

code=0
"$PROGRAM" $plans > out 2> err || code=$?
test "$code" = 2
test ! -s out
grep -q 'at least 5 nodes' err

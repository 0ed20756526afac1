#!/bin/sh
# Tests the output and exit codes of the built program, $PROGRAM. It runs in an empty folder.
set -eu

proposals='60%,30%,10% 20%,60%,20% 30%,20%,50% 50%,10%,40%'

"$PROGRAM" $proposals stubborn:0,0,1 > out
grep -q 'holds them all' out

code=0
"$PROGRAM" $proposals > out 2> err || code=$?
test "$code" = 2
test ! -s out
grep -q 'at least 5 nodes' err

# A hostile network keeps these nodes apart, in common areas that are only segments and points.
timeout 60 "$PROGRAM" --liars 2 --seed 7 --tolerance 0.000000001 \
  stubborn:39%,46%,15% 9%,78%,13% 8%,52%,40% 41%,11%,48% 60%,16%,24% 81%,14%,5% 41%,8%,51% \
  8%,37%,55% stubborn:70%,4%,26% > out
grep -q 'shortened' out
grep -q 'holds them all' out

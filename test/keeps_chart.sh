#!/bin/sh
# Checks that $PROGRAM never writes over the chart that it's reading. A simulated machine can't
# redirect standard input from a file, so this needs a real one.
set -eu

printf 'mirror right: shared\nkkk\nkrr\nkkk\n' > original
cp original chart

status=0
"$PROGRAM" resize - 7x3 --out chart < chart || status=$?
cmp original chart
[ "$status" = 2 ]

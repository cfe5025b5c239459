#!/bin/sh
# Runs the built program, $PROGRAM, on a carpet of 3 by 4 meters in fine silk: 12 million knots.
set -eu

# Draws the top left quarter of a carpet, with $1 columns and $2 rows.
quarter() {
  echo 'mirror right: shared'
  echo 'mirror down: shared'
  awk -v columns="$1" -v rows="$2" 'BEGIN {
    for (y = 0; y < rows; y++) {
      for (x = 0; x < columns; x++) {
        if (x < 200 && y < 200) knot = "y"
        else if (x < 200 || y < 200) knot = (x + y) % 50 < 9 ? "w" : "n"
        else if (x + y < 800) knot = "b"
        else if (columns - x + rows - y < 700) knot = "G"
        else knot = x % 100 + y % 100 < 20 ? "y" : "r"
        printf "%s", knot
      }
      print ""
    }
  }'
}

quarter 1501 2001 > drawn
quarter 1201 2501 | "$PROGRAM" unfold - > expected
"$PROGRAM" resize drawn 2400x5000 --nearest --out resized
cmp expected resized

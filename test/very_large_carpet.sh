#!/bin/sh
# Runs the built program, $PROGRAM, on a carpet of 3 by 4 meters in fine silk: 12 million knots.
set -eu

# Draws the top left quarter of a carpet, with $1 columns and $2 rows. Its ground is moved $3
# knots right and $4 down, and the last $5 columns of its top border are a centerpiece.
quarter() {
  echo 'mirror right: shared'
  echo 'mirror down: shared'
  awk -v columns="$1" -v rows="$2" -v right="${3:-0}" -v down="${4:-0}" -v piece="${5:-0}" 'BEGIN {
    for (y = 0; y < rows; y++) {
      for (x = 0; x < columns; x++) {
        if (x < 200 && y < 200) knot = "y"
        else if (y < 200 && x >= columns - piece) knot = "g"
        else if (x < 200 || y < 200) knot = (x + y) % 50 < 9 ? "w" : "n"
        else if (x + y < 800) knot = "b"
        else if (columns - x + rows - y < 700) knot = "G"
        else knot = (x + 100 - right) % 100 + (y + 100 - down) % 100 < 20 ? "y" : "r"
        printf "%s", knot
      }
      print ""
    }
  }'
}

# Unfolds a quarter and counts its colors, as the program should, but without its help.
written() {
  awk '
    function listed(counts,   i, color, text) {
      for (i = 1; i <= 6; i++) {
        color = substr("bgnrwy", i, 1)
        if (counts[color] > 0) text = text sprintf(", %s %d", color, counts[color])
      }
      return substr(text, 3)
    }

    /:/ { next }
    {
      right = ""
      for (x = length($0) - 1; x > 0; x--) right = right substr($0, x, 1)
      half[++drawn] = $0 right
    }

    END {
      rows = 2 * drawn - 1
      printf "# %dx%d knots. ", length(half[1]), rows
      print "Rows are numbered as they\047re woven, from the bottom."
      for (number = rows; number > 0; number--) {
        row = half[number > drawn ? rows + 1 - number : number]
        knots = tolower(row)
        for (i = 1; i <= 6; i++) {
          color = substr("bgnrwy", i, 1)
          counts[color] = gsub(color, color, knots)
          totals[color] += counts[color]
        }
        print row "  # row " number ": " listed(counts)
      }
      print "# total: " listed(totals)
    }'
}

quarter 1501 2001 > drawn
quarter 1201 2501 > wanted
written < wanted > expected

"$PROGRAM" resize drawn 2400x5000 --nearest --out resized
cmp expected resized
"$PROGRAM" unfold - < wanted > unfolded
cmp expected unfolded

printf 'field: 2601x3601\n' >> drawn
"$PROGRAM" resize drawn 2401x5001 | cmp expected -
printf 'repeat: 100x100\n' >> drawn
"$PROGRAM" resize drawn 2401x5001 | cmp expected -

# The same carpet, with three knots of w on each side and two at each end.
awk '/:/ { next }
  !rows++ { edge = "www" $0; gsub(/./, "w", edge); print edge; print edge }
  { print "www" $0 }' wanted | written > expected
"$PROGRAM" resize drawn 2407x5005 --edge w | cmp expected -

# Each half is 290 narrower and 480 longer, so the ground gains 10 knots at each side, and loses 20
# at each end.
quarter 1211 2481 10 -20 | written > expected
"$PROGRAM" resize drawn 2421x4961 --cut | cmp expected -

{ quarter 1501 2001 0 0 30; printf 'field: 2601x3601\ncenterpiece: 59x0\n'; } > drawn
quarter 1211 2481 10 -20 30 | written > expected
"$PROGRAM" resize drawn 2421x4961 --cut | cmp expected -

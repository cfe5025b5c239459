#!/bin/sh
# Checks that $PROGRAM isn't held up by a small motif at the middle of a long, plain runner. Each
# chart takes a few seconds, or many minutes if the time grows with the square of its length.
set -eu

# Draws a red runner of $1 by $2 knots, with a black edge and a white cross whose arms are $3 long.
runner() {
  awk -v width="$1" -v rows="$2" -v arm="$3" '
    function row(inside, middle, reach,   x, off, knots) {
      for (x = 1; x < width - 1; x++) {
        off = x - (width - 1) / 2
        knots = knots (off * off <= reach * reach ? middle : inside)
      }
      return "k" knots "k"
    }

    BEGIN {
      edge = row("k", "k", 0)
      plain = row("r", "r", 0)
      for (y = 0; y < rows; y++) {
        off = y - (rows - 1) / 2
        if (y == 0 || y == rows - 1) print edge
        else if (off * off <= arm * arm) print row("r", "w", off == 0 ? arm : 0)
        else print plain
      }
    }'
}

inspect() {
  runner "$1" "$2" "$3" > chart
  timeout 60 "$PROGRAM" inspect chart > report || {
    echo "inspect took over a minute, or failed, on a runner of $1x$2 knots"
    exit 1
  }

  grep -qx "Size: $1x$2 knots" report
}

inspect 3 999999 0
inspect 41 200001 10

#!/bin/sh
# Checks that $PROGRAM never writes over the chart that it's reading. A simulated machine can't
# redirect standard input from a file, so this needs a real one.
set -eu

printf 'mirror right: shared\nkkk\nkrr\nkkk\n' > original
cp original chart
ln -s chart link
ln chart twin

# Runs the command $1 on the chart $2, with --out $3.
carpet() {
  size=
  if [ "$1" = resize ]; then size=7x3; fi
  status=0
  "$PROGRAM" "$1" "$2" $size --out "$3" < chart 2> complaint || status=$?
}

fail() {
  echo "$1, with exit code $status"
  exit 1
}

for command in unfold resize; do
  carpet $command original expected
  for source in chart link twin /dev/stdin -; do
    for out in chart ./chart "$PWD/chart" link twin; do
      carpet $command $source "$out"
      cmp -s original "$out" || fail "$command $source --out $out changed the chart"
      grep -q 'would overwrite the chart' complaint && [ "$status" = 2 ] ||
        fail "$command $source --out $out wasn't refused"
    done

    # Another file can be replaced, even if it holds the same knots.
    cp original other
    carpet $command $source other
    cmp -s expected other && [ "$status" = 0 ] || fail "$command $source --out other wasn't written"
  done
done

# Reviews

## 2027-01-09, at cd8cbe9
Two bugs, and six gaps for the owner to decide.

**Tried,** with the built program:
- The 24 given cases, which all pass.
- Tens of thousands of generated carpets against a designer's model written for this review: with and
  without `field`, `repeat`, `centerpiece` and `--cut`, larger and smaller. Apart from what's below,
  the wrong or refused ones that I looked into had few repeats or few motifs, or could be read two ways.
- 150,000 small untidy charts. None crashed, every row's counts were right, and inside each edge was
  the carpet that `resize` gives at that size.
- Odd sizes, wools and line endings, UTF-16, a chart given twice or cut short, and output read back.
- `--out` through a link, onto the chart and interrupted. The old file was kept until the new was whole.
- Charts of 3 to 8 million knots, with up to 1,000 choices. The slowest took 8 seconds.

### Bug 1: `--cut` cuts motifs in open ground, near a corner piece that isn't solid
This corner piece has a finial on a stalk. It's all in `s`, which the ground doesn't use, so it has
the outline that README.md advises.

    field: 29x29
    repeat: 6x6
    mirror right: shared
    mirror down: shared
    kkkkkkkkkkkkkkkk
    kssssrnrrrrrnrrr
    ksssrrrrrrrrrrrr
    ksssrrrrrrrrrrrr
    ksrrsrrrrrrrrrrr
    krrrrsnrrrrrnrrr
    knrrrnsnrrrnynrr
    krrrrrnsrrrrnrrr
    krrrrrrrssrrrrrr
    krrrrrrrsssrrrrr
    krrrrrrrrsrrrrrr
    krrrrrnrrrrrnrrr
    knrrrnynrrrnynrr
    krrrrrnrrrrrnrrr
    krrrrrrrrrrrrrrr
    krrrrrrrrrrrrrrr

Run `carpet resize chart.txt 35x35 --cut`.

**Right:** all of the ground moves by one knot, and its flowers stay whole. By rule 5, and the ticket
on cutting, a motif is cut only at a border's middle, beside a centerpiece or at the ground's edge.
Row 30 should be `krrrnsnrrrnynrrrnynrrrnynrrrnsnrrrk`.

**Got:** exit 0, no warning, and this row 30:

    krrrrsnrrrrynrrrnynrrrnyrrrrnsrrrrk

The flowers at columns 12 and 24 have each lost a petal, ten knots in from the border and touching no
corner piece. The ground between each finial and the borders stays where it was drawn, while the rest
moves, so there's a seam through the field. Detached corner rosettes do the same.

### Bug 2: adding a correct `field` line makes a right carpet wrong, with no warning
The ground is a white dot every 5 knots, and turns at the middle.

    field: 21x21
    mirror right: shared
    mirror down: shared
    kkkkkkkkkkkk
    krwrrrrwrrrr
    krrrrrrrrrrW
    krrrrrrrrrWY
    krrrrrrrrWYY
    krrrrrrrWYYY
    krwrrrrWYYYY
    krrrrrWYYYYY
    krrrrWYYYYYY
    krrrWYYYYYYY
    krrWYYYYYYYY
    krWYYYYYYYYY

Run `carpet resize chart.txt 33x33`.

**Right:** the carpet that the same chart gives without its `field` line, where `inspect` finds that
very field and a repeat of 5. Rule 10 says that a stated design keeps its motifs as a discovered one
does. Row 32 is `krwrrrrwrrrrwrrrrrrrwrrrrwrrrrwrk`, and the total has `w 70`.

**Got:** exit 0, no warning, and a bare ground with the drawn dots left in its corners. Row 32 is
`krwrrrrwrrrrrrrrrrrrrrrrrwrrrrwrk`, and the total has `w 48`. `inspect` says the ground is plain, with
corner pieces of 7x6. Adding `repeat: 5x5` puts it right.

It isn't a lone case. Of 22,983 generated charts that draw their repeat as often as README.md asks,
17 came out wrong without a warning when nothing was stated, and 93 when only the field was.

### For the owner to decide
README.md or NOTES.md names each of these, and I saw each happen.

1. **`--edge` refuses many orders that the ticket says to make up.** The ticket puts an odd knot at the
   right or the bottom, but that's refused if the chart has a medallion, mirror line or centerpiece.
   `resize charts/medallion.txt 120x180cm --edge n` exits with 1, even with `--cut`. So does the
   ticket's own runner, 7 knots wide, at `10x17`: a mirrored rug of one width is refused every other
   width. This is the open question in NOTES.md.
2. **One stray knot becomes a seam under `--cut`.** Unfold charts/medallion.txt, change the 21st knot of
   the 40th row from the top to `g`, and resize that to `77x101 --cut`. A block of 9x28 knots is held
   still while the ground moves, which slices the flowers along its side. There's no warning, though
   `inspect` shows the odd corner piece. Without `--cut`, only the stray knot is wrong.
3. **A ground with few motifs can be taken for a plain one,** with no warning, even at four repeats each
   way and with nothing stated. I saw it beside large medallions and large corner pieces. A larger
   carpet then has a bare middle.
4. **With one clear copy of a stated repeat, a corner piece can be woven into the ground.** That
   happened to 4 of 14,421 such charts. At `20x20` the one below has 26 knots of `s`, the corner
   pieces' outline, where it should still have 16. There's no warning, and `inspect` looks right.

       field: 11x11
       repeat: 7x7
       kkkkkkkkkkkkk
       kbrwswgyswrbk
       krwsnnywyswrk
       kwsrgggwnrswk
       ksgnwwrgggnsk
       kggnwgrnggnwk
       kwnyrywwwnyrk
       kgrryrrggrryk
       ksrgywgynrgsk
       kwsgnnywywswk
       krwsgggwnswrk
       kbrwswrgswrbk
       kkkkkkkkkkkkk

5. **`cat chart.txt | carpet resize - 97x121 -o chart.txt` replaces the chart.** Its quarter, comments
   and settings are lost.
6. **An edge of `ı` can change the counts when the written chart is read again.** A medallion's `I` is
   counted as `i` by `resize --edge ı`, and as `ı` by `unfold` of what that wrote.

## 2027-01-09, at 681fc05
A second look at the same code, where the review above didn't go. Three more bugs, and four more gaps.

**Tried,** with the built program:
- 12,000 generated carpets against a designer's model, with nothing, the field, or both stated. They
  had prayer arches, unequal ends, sparse and turning borders, single files of motifs, and medallions
  that are off center, in threes or touching the border. None came out wrong when made larger. 18
  arches were refused, and the three that I looked into reach the middle row (gap 2).
- 4,000 of those again, for `inspect`'s field and corner pieces, and made smaller and then read back.
  About 10 in 7,400 came back wrong with no warning, from a small carpet that showed little of a repeat.
- 1,000 grounds of whole flowers, in straight and staggered rows, which found bugs 1 and 2.
- `--out` onto a pipe, a dangling link and a hard link to the chart, past a limit on file size, and from
  two commands at once. Also a full or closed output. Nothing was lost, and each failure was reported.
- Stated repeats of up to 2400x3000 took at most 7 seconds, and a chart of 69 million knots took 10
  seconds and 1 GB. The slowest was 1,000 cut sizes of a chart 999,999 knots wide, at 43 seconds.

### Bug 1: `--cut` tears flowers apart if the ground has only whole ones, in staggered rows
The designer has left out the half flowers that every other row would have at the border. There are
no corner pieces, and the one border isn't the ground's color, so README.md's advice doesn't apply.

    mirror right: shared
    mirror down: shared
    kkkkkkkkkkkk
    krrrrrrrrrrr
    krrnrrrnrrrn
    krnynrnynrny
    krrnrrrnrrrn
    krrrrrrrrrrr
    krrrrnrrrnrr
    krrrnynrnynr
    krrrrnrrrnrr
    krrrrrrrrrrr
    krrnrrrnrrrn
    krnynrnynrny
    krrnrrrnrrrn
    krrrrrrrrrrr
    krrrrnrrrnrr
    krrrnynrnynr
    krrrrnrrrnrr
    krrrrrrrrrrr
    krrnrrrnrrrn
    krnynrnynrny

It's 23x39. Run `carpet resize chart.txt 23x43 --cut`.

**Right:** only the length changes, so by rule 5 only flowers at the top and bottom can be cut. Row 38
should be `krnynrnynrnynrnynrnynrk`, and row 40 bare ground. Or else the size should be refused.

**Got:** exit 0, no warning, and these rows:

    krnrrrrrrrrrrrrrrrrrnrk  # row 40
    krrnrrrnrrrnrrrnrrrnrrk  # row 39
    krrynrnynrnynrnynrnyrrk  # row 38
    krrnrrrnrrrnrrrnrrrnrrk  # row 37

All the way down both sides, ten flowers have lost their outer petal, which lies loose two rows away.
Stating the field and the repeat doesn't help. It happened to 415 of 489 generated charts of this kind.

### Bug 2: stating that chart's field and repeat adds half flowers that were never drawn
Add these lines to the chart above, and run `carpet resize chart.txt 23x55`, without `--cut`.

    field: 21x37
    repeat: 4x8

**Right:** the carpet that it gives without them, by rule 10, or else a refusal of the `repeat` line.
Row 32 is `krrrnynrnynrnynrnynrrrk`, like every other short row of flowers, and the total has `y 59`.

**Got:** exit 0 and no warning. Rows 32 and 24 are `kynrnynrnynrnynrnynrnyk`, and the total has `y 63`.
So two of the six short rows have half flowers against the border, and the other four don't. `inspect`
reports corner pieces of 2x16, which are bare ground.

Unlike bug 2 of the first review, this happens with both lines stated, as README.md advises. All 1,000
generated grounds of whole flowers were right with nothing stated. With both lines, 70 were wrong
without a warning, and 784 were refused (gap 3).

### Bug 3: a prayer rug's arch is stretched, if it has no outline
    mirror right: shared
    kkkkkkkk
    kggggggg
    kggggggr
    kgggggrr
    kggggrrr
    kgggrrrr
    kggrrrrr
    kgrrrrrr
    krrrrrrr
    krrrrrrr
    kkkkkkkk

It's 15x11. Run `carpet resize chart.txt 15x17`.

**Right:** by rules 3 and 5 the arch and the green corners stay as drawn, with `g 55`, and the red
below them gets longer. Or else the size is refused, as it is when the arch has an outline.

**Got:** exit 0, no warning, and `g 91`. Rows 6 to 12 are all `kgggrrrrrrrgggk`, so the slope breaks
halfway down for a straight shaft. It takes an arch that reaches below the middle row. One of 63x93,
with a dotted ground and with or without a medallion, got a shaft of 34 rows at `63x125`.

At `21x11` the arch's point becomes a flat top of 7 knots, also with no warning.

### For the owner to decide
README.md or NOTES.md names the rule behind each of these, and I saw each happen.

1. **A long blank cartouche is stretched,** with no warning, though README.md says that a cartouche
   fixes the width. Its plain middle counts as a repeat once it's a quarter of the line. At `51x18`
   the one below grows from 11 knots to 31. With `field: 29x8` and `centerpiece: 13x0` it's kept.

       mirror down: doubled
       kkkkkkkkkkkkkkkkkkkkkkkkkkkkkkk
       kbybybybybbwwwwwwwwwbbybybybybk
       kybybybybbwwwwwwwwwwwbbybybybyk
       kbybybybybbwwwwwwwwwbbybybybybk
       kkkkkkkkkkkkkkkkkkkkkkkkkkkkkkk
       krrrrrrrrrrrrrrrrrrrrrrrrrrrrrk
       krrrrrrrrrrrrrrrrrrrrrrrrrrrrrk
       krrrrrrrrrrrrrrrrrrrrrrrrrrrrrk
       krrrrrrrrrrrrrrrrrrrrrrrrrrrrrk

2. **A prayer rug whose outlined arch reaches the middle row can't be made longer,** however much
   ground lies below the arch. The refusal can say to check the medallion's capitals, when it has none.
3. **A ground of whole motifs usually can't be stated with the field that the designer sees.** If a bare
   margin lies where the next motif would begin, a correct `repeat` line is called a mistake.
4. **Two wools can be counted as one.** If `ı` is used only in the medallion, as `I`, and the chart has
   `i` but no `İ`, the counts have no `ı`, and its knots are added to `i`.

# Reviews

## 2027-01-09, at cd8cbe9
Two bugs, and six gaps for the owner to decide.

**Tried,** with the built program:
- The 24 given cases, which all pass.
- Tens of thousands of generated carpets against a designer's model written for this review: with and
  without `field`, `repeat`, `centerpiece` and `--cut`, larger and smaller. Apart from what's below,
  the wrong or refused ones that I looked into had few repeats or few motifs, or could be read two ways.
- 150,000 small untidy charts. None crashed, every row's counts were right, and inside each edge was
  the carpet that `resize` gives at that size.
- Odd sizes, wools and line endings, UTF-16, a chart given twice or cut short, and output read back.
- `--out` through a link, onto the chart and interrupted. The old file was kept until the new was whole.
- Charts of 3 to 8 million knots, with up to 1,000 choices. The slowest took 8 seconds.

### Bug 1: `--cut` cuts motifs in open ground, near a corner piece that isn't solid
This corner piece has a finial on a stalk. It's all in `s`, which the ground doesn't use, so it has
the outline that README.md advises.

    field: 29x29
    repeat: 6x6
    mirror right: shared
    mirror down: shared
    kkkkkkkkkkkkkkkk
    kssssrnrrrrrnrrr
    ksssrrrrrrrrrrrr
    ksssrrrrrrrrrrrr
    ksrrsrrrrrrrrrrr
    krrrrsnrrrrrnrrr
    knrrrnsnrrrnynrr
    krrrrrnsrrrrnrrr
    krrrrrrrssrrrrrr
    krrrrrrrsssrrrrr
    krrrrrrrrsrrrrrr
    krrrrrnrrrrrnrrr
    knrrrnynrrrnynrr
    krrrrrnrrrrrnrrr
    krrrrrrrrrrrrrrr
    krrrrrrrrrrrrrrr

Run `carpet resize chart.txt 35x35 --cut`.

**Right:** all of the ground moves by one knot, and its flowers stay whole. By rule 5, and the ticket
on cutting, a motif is cut only at a border's middle, beside a centerpiece or at the ground's edge.
Row 30 should be `krrrnsnrrrnynrrrnynrrrnynrrrnsnrrrk`.

**Got:** exit 0, no warning, and this row 30:

    krrrrsnrrrrynrrrnynrrrnyrrrrnsrrrrk

The flowers at columns 12 and 24 have each lost a petal, ten knots in from the border and touching no
corner piece. The ground between each finial and the borders stays where it was drawn, while the rest
moves, so there's a seam through the field. Detached corner rosettes do the same.

### Bug 2: adding a correct `field` line makes a right carpet wrong, with no warning
The ground is a white dot every 5 knots, and turns at the middle.

    field: 21x21
    mirror right: shared
    mirror down: shared
    kkkkkkkkkkkk
    krwrrrrwrrrr
    krrrrrrrrrrW
    krrrrrrrrrWY
    krrrrrrrrWYY
    krrrrrrrWYYY
    krwrrrrWYYYY
    krrrrrWYYYYY
    krrrrWYYYYYY
    krrrWYYYYYYY
    krrWYYYYYYYY
    krWYYYYYYYYY

Run `carpet resize chart.txt 33x33`.

**Right:** the carpet that the same chart gives without its `field` line, where `inspect` finds that
very field and a repeat of 5. Rule 10 says that a stated design keeps its motifs as a discovered one
does. Row 32 is `krwrrrrwrrrrwrrrrrrrwrrrrwrrrrwrk`, and the total has `w 70`.

**Got:** exit 0, no warning, and a bare ground with the drawn dots left in its corners. Row 32 is
`krwrrrrwrrrrrrrrrrrrrrrrrwrrrrwrk`, and the total has `w 48`. `inspect` says the ground is plain, with
corner pieces of 7x6. Adding `repeat: 5x5` puts it right.

It isn't a lone case. Of 22,983 generated charts that draw their repeat as often as README.md asks,
17 came out wrong without a warning when nothing was stated, and 93 when only the field was.

### For the owner to decide
README.md or NOTES.md names each of these, and I saw each happen.

1. **`--edge` refuses many orders that the ticket says to make up.** The ticket puts an odd knot at the
   right or the bottom, but that's refused if the chart has a medallion, mirror line or centerpiece.
   `resize charts/medallion.txt 120x180cm --edge n` exits with 1, even with `--cut`. So does the
   ticket's own runner, 7 knots wide, at `10x17`: a mirrored rug of one width is refused every other
   width. This is the open question in NOTES.md.
2. **One stray knot becomes a seam under `--cut`.** Unfold charts/medallion.txt, change the 21st knot of
   the 40th row from the top to `g`, and resize that to `77x101 --cut`. A block of 9x28 knots is held
   still while the ground moves, which slices the flowers along its side. There's no warning, though
   `inspect` shows the odd corner piece. Without `--cut`, only the stray knot is wrong.
3. **A ground with few motifs can be taken for a plain one,** with no warning, even at four repeats each
   way and with nothing stated. I saw it beside large medallions and large corner pieces. A larger
   carpet then has a bare middle.
4. **With one clear copy of a stated repeat, a corner piece can be woven into the ground.** That
   happened to 4 of 14,421 such charts. At `20x20` the one below has 26 knots of `s`, the corner
   pieces' outline, where it should still have 16. There's no warning, and `inspect` looks right.

       field: 11x11
       repeat: 7x7
       kkkkkkkkkkkkk
       kbrwswgyswrbk
       krwsnnywyswrk
       kwsrgggwnrswk
       ksgnwwrgggnsk
       kggnwgrnggnwk
       kwnyrywwwnyrk
       kgrryrrggrryk
       ksrgywgynrgsk
       kwsgnnywywswk
       krwsgggwnswrk
       kbrwswrgswrbk
       kkkkkkkkkkkkk

5. **`cat chart.txt | carpet resize - 97x121 -o chart.txt` replaces the chart.** Its quarter, comments
   and settings are lost.
6. **An edge of `ı` can change the counts when the written chart is read again.** A medallion's `I` is
   counted as `i` by `resize --edge ı`, and as `ı` by `unfold` of what that wrote.

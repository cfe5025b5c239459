# carpet

A carpet workshop keeps each design as a chart, with one letter for each knot, but customers order
sizes that the chart wasn't drawn for. `carpet` finds a chart's borders, corner pieces and repeating
ground, and rebuilds it at the ordered size without stretching a motif. It writes the full chart, with
the color counts for each row of weaving.

## Resizing a chart
Build the program, which is written to tmp/main, and save this chart of a small rug:

    stet build
    cat > tmp/rug.txt <<END
    # Only the top left quarter is drawn.
    mirror right: shared
    mirror down: shared
    density: 10x10
    kbbwbbwbbw
    bssrrrrrrr
    wsrrrrrrrr
    brrrrrrrrr
    wrrrrrrrrN
    brrrrrrrNY
    END

The whole rug is 19 knots wide and 11 long. Inside its border is the *field*, which has a *corner
piece* of `s` in each corner, a *medallion* in capitals, and a *ground* of `r` behind those. Ask which
sizes are nearest to an order, and then resize it to one of them:

    $ tmp/main sizes tmp/rug.txt 26x12cm -n 2
    26x12 knots (26.0 x 12.0 cm) doesn't fit. The nearest sizes are:
      25x11 knots (25.0 x 11.0 cm): 1 narrower, 1 shorter
      25x13 knots (25.0 x 13.0 cm): 1 narrower, 1 longer

    $ tmp/main resize tmp/rug.txt 25x11
    # 25x11 knots. Rows are numbered as they're woven, from the bottom.
    kbbwbbwbbwbbwbbwbbwbbwbbk  # row 11: b 16, k 2, w 7
    bssrrrrrrrrrrrrrrrrrrrssb  # row 10: b 2, r 19, s 4
    wsrrrrrrrrrrrrrrrrrrrrrsw  # row 9: r 21, s 2, w 2
    brrrrrrrrrrrrrrrrrrrrrrrb  # row 8: b 2, r 23
    wrrrrrrrrrrrNrrrrrrrrrrrw  # row 7: n 1, r 22, w 2
    brrrrrrrrrrNYNrrrrrrrrrrb  # row 6: b 2, n 2, r 20, y 1
    wrrrrrrrrrrrNrrrrrrrrrrrw  # row 5: n 1, r 22, w 2
    brrrrrrrrrrrrrrrrrrrrrrrb  # row 4: b 2, r 23
    wsrrrrrrrrrrrrrrrrrrrrrsw  # row 3: r 21, s 2, w 2
    bssrrrrrrrrrrrrrrrrrrrssb  # row 2: b 2, r 19, s 4
    kbbwbbwbbwbbwbbwbbwbbwbbk  # row 1: b 16, k 2, w 7
    # total: b 42, k 4, n 4, r 190, s 12, w 22, y 1

A size is width by length, in knots or in whole centimeters. `sizes` lists five choices, or `-n` of
them. `inspect CHART` describes the parts that were found, and `unfold CHART` writes the full chart at
its own size. A chart named `-` is read from standard input, and `-o FILE` saves the written chart.
A mistake in the chart or the command exits with 2. charts/medallion.txt is a larger rug to try.

## Writing a chart
Each letter is a knot, and Turkish letters are fine. A `#` begins a comment. Draw each repeat at
least twice, or twice in each half if it turns at the middle.

**Capitals mark the medallion,** with its pendants and any bare patch around it. Everything from a row's
first capital to its last is medallion, so its outline is enough. The other parts are discovered.

These lines are optional. The last three count knots of the whole, unfolded carpet.

| Line | What it says |
|-|-|
| `mirror right: shared` | Only the left half is drawn. With `shared` its last column is the middle one, and with `doubled` that's woven twice. |
| `mirror down: doubled` | Only the top half is drawn, in the same way. |
| `density: 40x50` | These are the knots in 10 cm, across and along. Only sizes in centimeters need it. |
| `field: 49x73` | This is the field's size. It's centered and holds every capital, and all outside it is border, whatever its color. |
| `repeat: 6x6` | This is the ground's repeat, across and along, and no other is tried. One clear copy is then enough, or one in each half if it turns. It needs `field`. |
| `centerpiece: 9x5` | The middle 9 knots of each top and bottom border line, and the middle 5 of each side line, stay as drawn, as for a signature. 0 means none. It needs `field`. |

## When a size doesn't fit
Every repeat has to come out whole at once, so the sizes that fit can be far apart. For any other,
`resize` offers the nearest ones and exits with 1, unless you give it one of these options:

- `--nearest` uses the nearest size that fits.
- `--cut` allows more sizes, by cutting motifs at each border's middle and at the ground's edge. `sizes`
  takes it too, and marks those sizes with `(cut)`. A refusal says so if `--cut` would help.
- `--edge g` weaves a smaller size, and makes up the order with plain knots of `g`, or of any other
  small letter. It can be used with `--cut`, but not with `--nearest`.

With `--nearest` or `--edge`, standard error names the size that was used.

## Limits
**The program can misread a chart, and give a wrong carpet with no warning.** So look over `inspect`
for each new chart, and the field of its first carpet at a new size.

### A carpet can come out wrong
- **A repeat can be missed or mistaken,** most often when a chart shows few repeats or few motifs. Sizes
  may then be refused, or motifs left out or spaced wrongly. One that's drawn fewer than four times gets
  a warning, but a sparse ground can pass for a plain one without it. Draw more of the repeat, or state
  both `field` and `repeat`. A `field` line alone doesn't help if it's the field that's found, and can
  make this worse if it's another.
- **A blank cartouche that takes a quarter of its line is stretched,** since it passes for a plain
  border. Mark it with `centerpiece`.
- **Part of a corner piece can be taken for ground,** and repeated over the field, if the chart shows
  only one clear copy of the repeat. It can also pass for part of a repeat that turns. `inspect` may not
  show either, so draw more of the ground.
- **A corner's finial or rosette can be taken for a repeat,** if it lies a quarter of the way across the
  field or more. That usually gets the warning. State both `field` and `repeat`.
- **Half flowers that you left out can be added,** if the field is stated and its corner pieces hide
  nearly all the places where they'd be. Leave `field` and `repeat` out.
- **A prayer arch that reaches below the middle row can be stretched,** if it has only one step above
  that row, if it's too narrow there to show the ground's repeat twice, or if a `field` line leaves it
  outside the field. Weave such a chart only at its own size.
- **An arch with no outline that ends above the middle row gets a flat top** in a wider carpet, since
  it's taken for two corner pieces. Change only its length.
- **`--cut` cuts through whatever motif is at a border's middle.** Look over that joint, or give the
  border a centerpiece.
- **`--cut` moves any knot that was taken for ground,** and doesn't notice a small or bare hollow in a
  corner piece. Draw corner pieces solid, with an outline that differs from the ground, and state the
  field if a border is the ground's color.
- **In a chart with no `ı` or `İ`, a medallion's `I` is counted as `i`.** In any other it's counted as
  `ı`. If you use that wool only in the medallion, give it another letter.
- **`-o` can replace a chart that came by a pipe,** though never any other. Give the chart by name.

### A size or a chart can be refused
- **A chart only comes in its own size if `inspect` finds no field.** Check that the whole medallion is
  in capitals, and that it doesn't hide part of every copy of the ground's repeat.
- **An ordinary rug with corner pieces and no plain line round its field can be refused that way,**
  because it's taken for a deep arch. Stating its field cures that.
- **A prayer arch that reaches below the middle row only comes in its own size.** To lengthen it, draw
  more ground below it, so that it ends above the middle.
- **A border line or a field that doesn't repeat fixes the width or the length** that it runs along,
  and the offer says which. Look for a slip there. If it's a signature or a cartouche, mark it with
  `centerpiece`.
- **A smaller carpet needs room** for its corners, its medallion and a repeat of each part, even with
  `--cut`. Ask `sizes` for the nearest that has it.
- **The ground has to run right up to a stated field's sides.** If you leave out the half flowers there,
  a `repeat` line is called a mistake, and with only `field` the chart keeps its own size, unless its
  ground repeats just one way. A corner piece with a bare margin can be refused too, if it comes within
  a repeat of the middle. Leave both lines out, or state the field that `inspect` finds without them.
- **Some grounds only change by whole repeats, even with `--cut`,** though their borders can still be cut.
  That's so if the ground repeats only one way, if its motifs run on into a border line, or if it shows
  behind a corner piece, as beside a finial or one stray knot. A patterned line beside the field can
  match its motifs by chance, too. Put a plain line round the field and make the corner pieces solid, or
  use `--edge`.
- **`--edge` won't put a medallion, a mirror line or a centerpiece off center,** so a medallion rug of
  odd width can't be made up to an even one. Order it a knot wider or narrower.

NOTES.md has the exact rules.

## What's proved
The proofs are about the parts that `inspect` finds. **That those are the ones that the designer meant
is only tested,** even if the chart states its field and repeat. Whenever it takes a chart apart, the
program checks that they agree with it knot by knot, and have its mirror lines and any stated
centerpiece. It also checks that no corner piece widens toward the middle rows, reaches them, or touches
the medallion in a row. It stops if one of those is false.

**The carpet** keeps these promises at every size that fits (src/guarantees.stet, and a file for each
part, such as src/border_guarantees.stet):
- The chart's own size always fits, and gives back every knot as it was.
- The medallion and each centerpiece keep every knot, and each side of them gains or loses the same
  amount. The corners and corner pieces keep every knot, as far from their edges as before.
- Each border meets its corners at the same points in its repeat, and follows it from there to the
  middle or the centerpiece. Without `--cut`, that makes no new joint.
- The ground follows its repeat knot for knot, and meets the medallion as drawn. It changes by whole
  repeats and the even remainder that's nearest zero, with half at each edge. That remainder is zero
  without `--cut`, or if the ground was found to be one that can't be cut.
- Every knot is in one of those parts, and the carpet has the chart's mirror lines.
- A size that fits without `--cut` fits with it, and has the same knots.

**A stated field and repeat** are the only ones used, or else the chart is refused. If only the field
is stated, it's the one that's used, or the chart only comes in its own size (src/design.stet).

**A size** fits just when it keeps NOTES.md's rules on whole repeats, cuts and room, and then so does
any that's larger by whole repeats of every part (src/allowed_sizes.stet). The search finds at least
one. All that it finds fit, and come once each, nearest first, and no nearer one is passed over
(src/sizes.stet). Searching for sizes and building a row never crash, unless memory runs out.

**A plain edge** goes round the nearest size that fits, is within the order and leaves equal margins
where they're needed, if there is one. An order that fits gets no edge. Inside it is the very carpet of
that size, and the rest is the edge's wool, with any odd knot at the right or the bottom. The finished
carpet has the chart's mirror lines. The medallion keeps every knot, and each side of it gains or loses
the same amount, and so does a centerpiece along its border (src/plain_edge_guarantees.stet).

**The counts** for each row, and the totals, are the knots of each color, up to the point where they're
turned into text. Every row is written once, from the top down, and the bottom one is number 1
(src/weaving.stet).

## What's only tested
- Finding the parts is only tested. That includes which grounds can't be cut, which arches are refused,
  which repeats get the warning, which repeat is found beside a centerpiece, and that no knot of the
  ground is made up.
- So is accepting or refusing a stated repeat, and that stating the field that's found changes no knot.
- So is reading a chart, an order and an edge's wool, and which wool a capital stands for.
- So are the text of the counts and the offer, and that each command passes on the right chart, size
  and options. Whole outputs are compared with ones made without the program, up to 12 million knots.
- Tests also check that `-o` replaces a file whole or not at all and spares the chart, that the time to
  take a chart apart grows about in step with its knots, and that nothing else crashes.

To run the proofs and the tests, use `stet prove --thorough` and `stet test --thorough --scripts`.

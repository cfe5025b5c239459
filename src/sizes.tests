import ./testing/carpets { design_of }
import ./testing/workshop { Pattern }

const rug: Str = embed "../charts/medallion.txt"

fn offered(text: Str, width: Int, length: Int, cuts: Cuts = :forbidden) -> Text {
  design = design_of(text)
  nearest(design, Dimensions { width, length }, 3, cuts).map(size => "{size}").join(" ")
}

test "offers the nearest sizes first, and the smaller of two that tie" {
  expect offered(rug, 100, 150) == "97x145 97x157 109x145"
  expect offered(rug, 73, 97) == "73x97 73x85 73x109"
}

test "an order that's far too small or large gets the nearest sizes that there are" {
  expect offered(rug, 1, 1) == "49x61 49x73 61x61"
  expect offered(rug, 1_000_000, 1_000_000) == "999997x999997 999985x999997 999997x999985"
}

test "with cuts, a medallion rug comes in every odd size that has room" {
  expect offered(rug, 100, 150, :allowed) == "99x149 99x151 101x149"
  expect offered(rug, 1_000_000, 1_000_000, :allowed) == "999999x999999 999997x999999 999999x999997"
}

test "a chart with no repeats only comes in its own size" {
  expect offered("abc\ndef", 30, 20) == "3x2"
  expect offered("abc\ndef", 30, 20, :allowed) == "3x2"
}

// The designer knows the repeats, so this doesn't rest on `fits`, or on the parts that were found.
test "no size that the designer would draw is passed over" (seed: u64, wanted: (u8, u8)) {
  pattern = Pattern(seed)
  (across, along) = pattern.steps()
  design = design_of(pattern.draw(50 + across, 51 + along))
  order = Dimensions { width: 1 + Int(wanted.0), length: 1 + Int(wanted.1) }
  choices = nearest(design, order, 5, :forbidden)
  for width in 50..400 by across {
    for length in 51..400 by along {
      size = Dimensions { width, length }
      expect choices.has(size) or miss(choices[4], order) <= miss(size, order)
    }
  }
}

test "agrees with trying every size" (seed: u64, wanted: (u8, u8), more_choices: u8, cuts: Cuts) {
  pattern = Pattern(seed)
  extent = 2 * pattern.border_depth() + 25
  design = design_of(pattern.draw(extent, extent + 1))
  order = Dimensions { width: 1 + Int(wanted.0) % 70, length: 1 + Int(wanted.1) % 70 }
  choices = nearest(design, order, 1 + Int(more_choices) % 4, cuts)

  var all = copy choices
  for width in 1..100 {
    for length in 1..100 {
      if fits(design, Dimensions { width, length }, cuts) {
        all.push_unique(Dimensions { width, length })
      }
    }
  }

  all.sort_by(size => {
    off_across = (size.width * order.length - order.width * order.length).abs()
    off_along = (order.width * size.length - order.width * order.length).abs()
    (off_across + off_along, size.width, size.length)
  })

  expect choices == all.first_items(1 + Int(more_choices) % 4)
}

test largest_extent {
  14, 3, 18, false   => 17
  14, 3, 18, true    => 14
  14, 3, 17, true    => 17
  14, 3, 1, false    => none
  14, 3, 3, true     => none
  21, 8, 30, false   => 29
  21, 8, 30, true    => none
  7, none, 10, false => 7
  7, none, 10, true  => none
  7, none, 11, true  => 7
  7, none, 5, false  => none
}

test "the largest size within an order is the nearest of all that are" (
  seed: u64,
  wanted: (u8, u8),
  centering: Centering,
  cuts: Cuts,
) {
  pattern = Pattern(seed)
  extent = 2 * pattern.border_depth() + 25
  design = design_of(pattern.draw(extent, extent + 1))
  order = Dimensions { width: 10 + Int(wanted.0) % 70, length: 10 + Int(wanted.1) % 70 }

  var all = List<Dimensions>()
  for width in 1..=order.width {
    for length in 1..=order.length {
      if centering.across and width % 2 != order.width % 2 { continue }
      if centering.along and length % 2 != order.length % 2 { continue }
      size = Dimensions { width, length }
      if fits(design, size, cuts) { all.push(size) }
    }
  }

  expect largest_within(design, order, centering, cuts) == all.min_by(size => miss(size, order))
}

// Words what a customer is told: the choices on offer, a refusal, or the size that was used.
import ./design { Design, Stripe }
import ./fit { fits }
import ./geometry { Dimensions }
import ./order { measured }
import ./repeat { Repeat }
import ./request { Request }
import ./sizes { Centering, ChoiceCount, largest_within, nearest }

pub const usual_choices = 5

pub fn lines(design: Design, request: Request, count: ChoiceCount) -> List<Text> {
  Request { size: wanted, density, cuts, .. } = request
  verdict = if fits(design, wanted, cuts) { "fits" } else { "doesn't fit" }
  var offer: List<Text> = ["{measured(wanted, density)} {verdict}. The nearest sizes are:"]
  for size in nearest(design, wanted, count, cuts) {
    mark = if cuts is :allowed and not fits(design, size, :forbidden) { " (cut)" } else { "" }
    offer.push("  {measured(size, density)}: {difference(size, wanted)}{mark}")
  }

  offer += obstacles(design)
  if cuts is :allowed and design.ground_cutting is :would_leave(seam) {
    offer.push("The ground only changes by whole repeats, because {seam.reason}.")
  }

  offer
}

// The offer for a request that has no carpet, and then any advice.
pub fn refusal(design: Design, request: Request) -> List<Text> {
  lines(design, request, usual_choices)
    + cut_advice(design, request)
    + plain_edge_advice(design, request)
}

// Names the size that the design is woven at, if that isn't the one that was asked for.
pub fn notice(request: Request, woven: Dimensions) -> Text? {
  if woven == request.size { return none }
  used = measured(woven, request.density)
  match request.fallback {
    :refuse => panic("only a fallback changes the size")
    :use_nearest => "using the nearest size, {used}"
    :add_edge(_) => "using {used} inside a plain edge"
  }
}

fn cut_advice(design: Design, request: Request) -> List<Text> {
  if not fits(design, request.size, :allowed) { return [] }
  ["It fits with --cut, which cuts motifs at the borders' middles and the ground's edge."]
}

// Says why no edge could make up an order, if a smaller size does fit.
fn plain_edge_advice(design: Design, request: Request) -> List<Text> {
  if request.fallback is not :add_edge(_) { return [] }
  if largest_within(design, request.size, Centering {}, request.cuts) is none { return [] }
  [
    "A plain edge would have an odd knot, and put a medallion, mirror line or centerpiece off center.",
  ]
}

fn difference(size: Dimensions, wanted: Dimensions) -> Text {
  if size == wanted { return "as ordered" }
  changes = [
    change(size.width - wanted.width, "narrower", "wider"),
    change(size.length - wanted.length, "shorter", "longer"),
  ]
  changes.filter_map(each => each).join(", ")
}

fn change(knots: Int, less: Str, more: Str) -> Text? {
  if knots == 0 { none } else { "{knots.abs()} {if knots < 0 { less } else { more }}" }
}

// Says why a width or a length is fixed, since the cause is often a slip in the chart.
fn obstacles(design: Design) -> List<Text> {
  ground = design.field.ground
  if ground.is_rigid() {
    return [
      "The size can't change, because no repeating field was found. Check that the whole",
      "medallion is in capitals, and that the field and its innermost border repeat twice.",
    ]
  }

  var notes = List<Text>()
  if obstacle(ground.across, design.row_stripes, "row", "top") is some(cause) {
    notes.push("The width can't change, because {cause}.")
  }

  if obstacle(ground.along, design.column_stripes, "column", "left") is some(cause) {
    notes.push("The length can't change, because {cause}.")
  }

  notes
}

fn obstacle(ground: Repeat, stripes: [Stripe?], line: Str, edge: Str) -> Text? {
  // The line comes first, since one that's next to the field also keeps the field from repeating.
  if stripes.find_where(stripe => stripe?.repeat == :once) is some(at) {
    return "{line} {at + 1} from the {edge} doesn't repeat"
  }

  if ground is :once { "the field doesn't repeat that way" } else { none }
}

// Where a cut carpet differs from one of whole repeats, and where it doesn't.
part of resize

pub proof fn ground_changes_by_whole_repeats(design: Design, size: Dimensions, cuts: Cuts) {
  require fits(design, size, cuts)

  spec drawn = design.chart.size
  spec ground = design.field.ground
  spec edges = ground_edges(design, size)
  claim is_cut_least(design, ground.across, size.width - drawn.width, edges.across)
  claim is_cut_least(design, ground.along, size.length - drawn.length, edges.along)
  claim if cuts is :forbidden or ground.across is :once or ground.along is :once {
    edges.across == 0 and edges.along == 0
  }
}

// The two edges share the remainder that's nearest zero, once the ground has changed by whole
// repeats.
pub spec fn is_cut_least(design: Design, ground: Repeat, growth: Int, edge: Int) -> Bool {
  match ground {
    :once => growth == 0 and edge == 0
    :running(period) if not design.chart.has_medallion =>
      is_nearest_remainder(2 * edge, growth, period)
    :running(period) | :mirrored(period) => is_nearest_remainder(2 * edge, growth, 2 * period)
  }
}

// Measures one outline by itself, for its area and for what later comparisons need to know of it.
part of geometry

// No row holds much more of a shape's area than this.
const row_share = 1.0 / 64.0

// `columns` has a bit for each column in which the shape touches the band. The height and the area
// are those of the rows whose middles are in it.
data Band { columns: u64 = 0, height: F64 = 0.0, area: F64 = 0.0 }

// Adds another piece's part of the same band.
fn Band.add(edit self, other: Band) {
  @columns |= other.columns
  @height = max(@height, other.height)
  @area += other.area
}

fn total_area(bands: [Band]) -> F64 { bands.sum(band => band.area) }

// Where an outline's rows have to end, besides at its corners and bands, and what each band holds.
data Profile { row_ends: List<F64>, bands: List<Band> }

// The outline has to lie within the bounds.
fn Profile.of(edges: [Edge], bounds: Bounds) -> Profile {
  var row_ends = knots_in(edges)
  rows = bounds.rows_of(edges, row_ends)
  bands = bounds.bands_of(rows, edges)
  row_ends.append(finer_ends(rows, total_area(bands)))
  Profile { row_ends, bands }
}

fn Profile.of_pieces(pieces: [List<Edge>], bounds: Bounds) -> Profile {
  var whole = Profile { row_ends: [], bands: List.filled(band_count, Band {}) }
  for edges in pieces {
    piece = Profile.of(edges, bounds)
    whole.row_ends.extend(piece.row_ends)
    for at, band in piece.bands { whole.bands[at].add(band) }
  }

  whole
}

// The heights at which edges cross each other. They have to be in order of their low ends.
fn knots_in(edges: [Edge]) -> List<F64> {
  var heights = List<F64>()
  for at, edge in edges {
    for other in edges[at + 1..] {
      if other.low.y >= edge.high.y { break }
      (start, end) = (other.side_of(edge.low), other.side_of(edge.high))
      if start * end < 0.0 and edge.side_of(other.low) * edge.side_of(other.high) < 0.0 {
        heights.push(edge.low.y + edge.rise() * start / (start - end))
      }
    }
  }

  heights
}

// `columns` has a bit for each column in which the outline covers the row's middle.
data Row { middle: F64, height: F64, area: F64, columns: u64 }

// No edge begins, ends or crosses another inside one of these rows, so their areas are exact.
fn Bounds.rows_of(self, edges: [Edge], knots: [F64]) -> List<Row> {
  var rows = List<Row>(), sweep = Sweep { reach: 0.0 }
  rows.reserve(edges.size + knots.size + band_count)
  @each_row(edges, knots, (middle, height) => {
    sweep.move_to(edges, middle)
    var columns: u64 = 0
    for span in sweep.spans { columns |= @columns(span) }
    rows.push(Row { middle, height, area: height * total_length(sweep.spans), columns })
  })

  rows
}

fn Bounds.bands_of(self, rows: [Row], edges: [Edge]) -> List<Band> {
  var bands = List.filled(band_count, Band {})
  for row in rows {
    edit band = bands[@band_at(row.middle)]
    band.height += row.height
    band.area += row.area
    band.columns |= row.columns
  }

  // The outline also passes between the middles of rows.
  for edge in edges {
    for at in @band_at(edge.low.y)..=@band_at(edge.high.y) {
      span = edge.between(@y_of(at) - slack, @y_of(at + 1) + slack)
      bands[at].columns |= @columns(span)
    }
  }

  bands
}

// The heights that divide the fuller rows, which are too coarse to compare with another shape.
fn finer_ends(rows: [Row], area: F64) -> List<F64> {
  var heights = List<F64>()
  for row in rows {
    if row.area <= area * row_share { continue }
    steps = (row.area / area / row_share).round().to_int() else panic("a row is a part of the area")
    bottom = row.middle - row.height / 2.0
    for step in 1..steps { heights.push(bottom + row.height * F64(step) / F64(steps)) }
  }

  heights
}

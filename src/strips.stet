// Cuts outlines into upright strips, and turns those, where that makes them quicker to measure.
//
// A row takes time for each edge that it meets, and every corner makes a row. So a finely traced
// outline that runs level takes the square of its points. In a narrow strip, or with the axes
// swapped, it has only a few edges in each row. None of this changes an area.
part of geometry

// Outlines with no more edges than this between them are measured whole.
const few_edges = 512

// So are those whose average edge shares its rows with no more than this many distant edges, beyond
// the close ones. A pair costs more to divide, since each of its pieces has to be made into a
// shape.
const max_crowd = 16
const max_pair_crowd = 96

// An edge that rises by less than this share of the reach is lost in the margin around it.
const least_rise = 1.0 / 16.0

// Cuts one outline into pieces, and turns none. Returns none if it's best measured whole.
fn pieces_of(edges: [Edge]) -> List<List<Edge>>? {
  if edges.size <= few_edges { none } else { divide_outline(edges) }
}

// Cuts a crowded outline through the middle of its crowds, and then each piece likewise.
fn divide_outline(edges: [Edge]) -> List<List<Edge>>? {
  crowds = crowds_in(edges)
  if not is_crowded(crowds, max_crowd * edges.size) { return none }

  x = middle_of(crowds)
  (left, right) = (cut(edges, x, :left), cut(edges, x, :right))
  if max(left.size, right.size) >= edges.size { return none }
  (divide_outline(left) else [left]) + (divide_outline(right) else [right])
}

// The part of one outline that's in a strip, and the part of another that's within reach of that.
// Each is a closed outline, with its edges in order of their low ends.
data Strip { own: List<Edge>, others: List<Edge> }

fn Strip.size(self) -> Int { @own.size + @others.size }

// Divides two shapes together, and leaves out the strips that only one is in. Returns none if
// they're best compared whole.
fn Shape.strips_with(self, other: Shape, reach: F64) -> List<Strip>? {
  if @edges.size + other.edges.size <= few_edges { return none }
  window = @padded_bounds(reach).common(other.padded_bounds(reach))
  Cutter { reach, window }.divide(@edges, other.edges)
}

// The strips' small errors could add up to more than the quick estimate, which is then closer.
fn Shape.area_near_in(self, take strips: List<Strip>, other: Shape, reach: F64) -> F64 {
  var near = 0.0
  for strip in take strips { near += strip.area_near(reach) }
  min(near, @most_near_by_band(other, reach).sum())
}

fn Strip.area_near(take self, reach: F64) -> F64 {
  var piece = Shape.piece(take @own)
  other = Shape.piece(take @others)

  // A crowded outline has very fine rows. Its pieces have fewer corners, so these make up for that.
  for edge in other.edges {
    if edge.rise() < least_rise * reach { continue }
    for y in [edge.low.y, edge.low.y + edge.rise() / 2.0, edge.high.y] {
      for height in [y - reach, y + reach] {
        if piece.bounds.low < height < piece.bounds.high { piece.row_ends.push(height) }
      }
    }
  }

  piece.area_near(other, reach)
}

// A piece may be only a spike, with no area and no width or height.
fn Shape.piece(take edges: List<Edge>) -> Shape {
  bounds = Bounds.of(edges)
  Shape.measure(edges, bounds)
}

// Divides a pair of outlines. They can only be near each other inside the window.
data Cutter { reach: F64, window: Bounds }

// Turns a crowded strip if that halves its crowds, and otherwise cuts it through their middle.
fn Cutter.divide(self, own: [Edge], others: [Edge]) -> List<Strip>? {
  size = own.size + others.size
  crowds = crowds_in_pair(own, others, @reach, @window)
  if not is_crowded(crowds, max_pair_crowd * size) { return none }

  cutter = Cutter { ..self, window: @window.transposed() }
  turned = Strip { own: transposed(own), others: transposed(others) }
  turned_crowds = crowds_in_pair(turned.own, turned.others, @reach, cutter.window)
  if 2 * distant_in(turned_crowds) < distant_in(crowds) { return cutter.strips_in(turned) }

  x = middle_of(crowds)
  left = Strip { own: cut(own, x, :left), others: cut(others, x + @reach, :left) }
  right = Strip { own: cut(own, x, :right), others: cut(others, x - @reach, :right) }
  if max(left.size(), right.size()) >= size { return none }
  @strips_in(left) + @strips_in(right)
}

fn Cutter.strips_in(self, take strip: Strip) -> List<Strip> {
  if strip.own.is_empty() or strip.others.is_empty() { return [] }
  @divide(strip.own, strip.others) else [strip]
}

fn Bounds.common(self, other: Bounds) -> Bounds {
  Bounds {
    left: max(@left, other.left),
    right: min(@right, other.right),
    low: max(@low, other.low),
    high: min(@high, other.high),
  }
}

fn Bounds.transposed(self) -> Bounds {
  Bounds { left: @low, right: @high, low: @left, high: @right }
}

// The same outline, with the two axes swapped.
fn transposed(edges: [Edge]) -> List<Edge> {
  var swapped = edges.map(edge => {
    Edge.of(
      Point { x: edge.low.y, y: edge.low.x },
      Point { x: edge.high.y, y: edge.high.x },
      edge.winding,
    )
  })

  swapped.sort_by(edge => edge.low.y)
  swapped
}

type Side = left | right

// The part of an outline that's on one side of an upright line. It winds around each point there
// just as the whole outline does.
fn cut(edges: [Edge], x: F64, side: Side) -> List<Edge> {
  var kept = List<Edge>(), ends = List<(F64, Int)>()
  for edge in edges {
    keeps_low = (edge.low.x < x) == (side == :left)
    keeps_high = (edge.high.x < x) == (side == :left)
    if keeps_low == keeps_high {
      if keeps_low { kept.push(edge) }
      continue
    }

    // Rounding mustn't put this beyond the edge's high end.
    y = min(edge.low.y + edge.rise() * ((x - edge.low.x) / edge.run()), edge.high.y)
    end = Point { x, y }
    kept.push(if keeps_low { Edge { ..edge, high: end } } else { Edge { ..edge, low: end } })
    ends.push((y, if keeps_low { edge.winding } else { -edge.winding }))
  }

  // Seams join the loose ends, and run only where the line is inside the outline.
  ends.sort_by(((y, _)) => y)
  var winding = 0
  for at in 1..ends.size {
    winding += ends[at - 1].1
    if winding == 0 { continue }
    kept.push(Edge {
      low: Point { x, y: ends[at - 1].0 },
      high: Point { x, y: ends[at].0 },
      winding,
    })
  }

  kept.sort_by(edge => edge.low.y)
  kept
}

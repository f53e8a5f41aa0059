// Cuts outlines into upright strips, and turns those, where that makes them quicker to measure.
//
// A row takes time for each edge that it meets, and every corner makes a row. So a finely traced
// outline that runs level takes the square of its points. In a narrow strip, or with the axes
// swapped, it has only a few edges in each row. None of this changes an area.
part of geometry

// Outlines with no more edges than this between them are measured whole.
const few_edges = 512

// So are those whose average edge shares its rows with no more than this many distant edges, beyond
// the close ones. A pair costs more to divide, since each of its pieces has to be made into a
// shape.
const max_crowd = 16
const max_pair_crowd = 96

// Two edges are distant if they're this many times further apart than the margin that a cut leaves
// between them. That's the reach, unless both are of the outline that's being measured.
const distant_ratio = 2.0

// An edge that rises by less than this share of the reach is lost in the margin around it.
const least_rise = 1.0 / 16.0

// Crowds are estimated from one edge in this many.
const stride = 16

// Multiplying by a large prime scatters the edges that are picked from one crowd after another, so
// that they don't all lie in the same part of their crowds. Any such prime would do.
const scatter = 7919

// The part of one outline that's in a strip, and the part of another that's within reach of that.
// Each is a closed outline, with its edges in order of their low ends.
data Strip { own: List<Edge>, others: List<Edge> }

fn Strip.size(self) -> Int { @own.size + @others.size }

// Divides one outline, and turns no strip. Returns none if it's best measured whole.
fn strips_of(edges: [Edge], bounds: Bounds) -> List<Strip>? {
  if edges.size <= few_edges { return none }
  Cutter { reach: 0.0, window: bounds, is_pair: false }.divide(edges, [])
}

// Divides two shapes likewise, but may turn a strip, and leaves out those that only one is in.
fn Shape.strips_with(self, other: Shape, reach: F64) -> List<Strip>? {
  if @edges.size + other.edges.size <= few_edges { return none }
  window = @padded_bounds(reach).common(other.padded_bounds(reach))
  Cutter { reach, window, is_pair: true }.divide(@edges, other.edges)
}

// The strips' small errors could add up to more than the quick estimate, which is then closer.
fn Shape.area_near_in(self, take strips: List<Strip>, other: Shape, reach: F64) -> F64 {
  var near = 0.0
  for strip in take strips { near += strip.area_near(reach) }
  min(near, @most_near_by_band(other, reach).sum())
}

fn Strip.area_near(take self, reach: F64) -> F64 {
  var piece = Shape.piece(take @own)
  other = Shape.piece(take @others)

  // A crowded outline has very fine rows. Its pieces have fewer corners, so these make up for that.
  for edge in other.edges {
    if edge.rise() < least_rise * reach { continue }
    for y in [edge.low.y, edge.low.y + edge.rise() / 2.0, edge.high.y] {
      for height in [y - reach, y + reach] {
        if piece.bounds.low < height < piece.bounds.high { piece.row_ends.push(height) }
      }
    }
  }

  piece.area_near(other, reach)
}

// A piece may be only a spike, with no area and no width or height.
fn Shape.piece(take edges: List<Edge>) -> Shape {
  bounds = Bounds.of(edges)
  Shape.measure(edges, bounds)
}

// Rows that miss the window take next to no time.
data Cutter { reach: F64, window: Bounds, is_pair: Bool }

// Turns a crowded strip if that halves its crowds, and otherwise cuts it through their middle.
fn Cutter.divide(self, own: [Edge], others: [Edge]) -> List<Strip>? {
  size = own.size + others.size
  crowds = @crowds_in(own, others)
  (distant, close) = (distant_in(crowds), crowds.sum(crowd => crowd.close))
  limit = if @is_pair { max_pair_crowd } else { max_crowd }
  if distant <= close + limit * size { return none }

  if @is_pair {
    cutter = Cutter { ..self, window: @window.transposed() }
    strip = Strip { own: transposed(own), others: transposed(others) }
    if 2 * distant_in(cutter.crowds_in(strip.own, strip.others)) < distant {
      return cutter.strips_in(strip)
    }
  }

  x = middle_of(crowds)
  left = Strip { own: cut(own, x, :left), others: cut(others, x + @reach, :left) }
  right = Strip { own: cut(own, x, :right), others: cut(others, x - @reach, :right) }
  if max(left.size(), right.size()) >= size { return none }
  @strips_in(left) + @strips_in(right)
}

fn Cutter.strips_in(self, take strip: Strip) -> List<Strip> {
  if strip.own.is_empty() or (@is_pair and strip.others.is_empty()) { return [] }
  @divide(strip.own, strip.others) else [strip]
}

// Some edges at `x` share their rows with this many others in all.
data Crowd { x: F64, close: Int = 0, distant: Int = 0 }

fn distant_in(crowds: [Crowd]) -> Int { crowds.sum(crowd => crowd.distant) }

// The place that divides the crowds evenly.
fn middle_of(crowds: [Crowd]) -> F64 {
  var rest = distant_in(crowds) / 2
  for crowd in crowds.sorted_by(crowd => crowd.x) {
    rest -= crowd.distant
    if rest <= 0 { return crowd.x }
  }

  panic("half of the sum is reached")
}

fn Cutter.crowds_in(self, own: [Edge], others: [Edge]) -> List<Crowd> {
  var crowds = List<Crowd>()
  for at in 0..own.size + others.size by stride {
    (edge, margin) = if at < own.size { (own[at], 0.0) } else { (others[at - own.size], @reach) }
    if edge.high.y < @window.low or edge.low.y > @window.high { continue }
    crowds.extend([@crowd_of(edge, own, margin, at), @crowd_of(edge, others, @reach, at)])
  }

  crowds
}

// Counts the edges that begin within `margin` of this one's heights. One of them, which the seed
// picks, says whether they're all close or distant.
fn Cutter.crowd_of(self, edge: Edge, edges: [Edge], margin: F64, seed: Int) -> Crowd {
  x = edge.low.x
  first = edges.partition_point(other => other.low.y < edge.low.y - margin)
  count = edges[first..].partition_point(other => other.low.y <= edge.high.y + margin)
  if count == 0 { return Crowd { x } }
  picked = edges[first + seed * scatter % count]
  apart = (picked.low.x + picked.high.x - edge.low.x - edge.high.x).abs()
  gap = (apart - picked.run().abs() - edge.run().abs()) / 2.0
  if gap > distant_ratio * margin {
    Crowd { x, distant: stride * count }
  } else {
    Crowd { x, close: stride * count }
  }
}

fn Bounds.common(self, other: Bounds) -> Bounds {
  Bounds {
    left: max(@left, other.left),
    right: min(@right, other.right),
    low: max(@low, other.low),
    high: min(@high, other.high),
  }
}

fn Bounds.transposed(self) -> Bounds {
  Bounds { left: @low, right: @high, low: @left, high: @right }
}

// The same outline, with the two axes swapped.
fn transposed(edges: [Edge]) -> List<Edge> {
  var swapped = edges.map(edge => {
    Edge.of(
      Point { x: edge.low.y, y: edge.low.x },
      Point { x: edge.high.y, y: edge.high.x },
      edge.winding,
    )
  })

  swapped.sort_by(edge => edge.low.y)
  swapped
}

type Side = left | right

// The part of an outline that's on one side of an upright line. It winds around each point there
// just as the whole outline does.
fn cut(edges: [Edge], x: F64, side: Side) -> List<Edge> {
  var kept = List<Edge>(), ends = List<(F64, Int)>()
  for edge in edges {
    keeps_low = (edge.low.x < x) == (side == :left)
    keeps_high = (edge.high.x < x) == (side == :left)
    if keeps_low == keeps_high {
      if keeps_low { kept.push(edge) }
      continue
    }

    // Rounding mustn't put this beyond the edge's high end.
    y = min(edge.low.y + edge.rise() * ((x - edge.low.x) / edge.run()), edge.high.y)
    end = Point { x, y }
    kept.push(if keeps_low { Edge { ..edge, high: end } } else { Edge { ..edge, low: end } })
    ends.push((y, if keeps_low { edge.winding } else { -edge.winding }))
  }

  // Seams join the loose ends, and run only where the line is inside the outline.
  ends.sort_by(((y, _)) => y)
  var winding = 0
  for at in 1..ends.size {
    winding += ends[at - 1].1
    if winding == 0 { continue }
    kept.push(Edge {
      low: Point { x, y: ends[at - 1].0 },
      high: Point { x, y: ends[at].0 },
      winding,
    })
  }

  kept.sort_by(edge => edge.low.y)
  kept
}

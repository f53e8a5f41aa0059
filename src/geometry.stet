// Outlines in a plane, and how much of one lies on or near another.
//
// An outline is a closed polygon that may be concave or cross itself, as freehand ones do. Whatever
// it winds around is inside it. Areas are measured in horizontal rows, so one outline never has to
// be clipped to another.
//
// Each shape is measured once by itself, which gives its profile. Crowded outlines, whose rows
// would each meet many edges, are first cut into strips.
part profile, strips, crowds

// These are far beyond any image or object, and keep every area finite and above zero.
const max_coordinate = 1e9
const min_extent = 1e-9

// A shape's bounds are cut into this many bands, and each band into a u64's worth of columns.
const band_count = 32
const column_count = 64

// An edge is nearly level if it's this many times flatter than the diagonal of a shape's bounds.
const level_ratio = 8.0

// Another shape is too fine for a shape's rows if it's this many times smaller, or if its edges go
// across the shape this many times.
const fine_ratio = 4.0

// Rounding never moves a coordinate this far.
const slack = max_coordinate * 1e-14

pub data Point { x: F64, y: F64 }

// In JSON, a point is [x, y].
pub Point is StandIn {
  fn stand_in(self) -> (F64, F64) { (@x, @y) }
  fn from_stand_in(take pair: (F64, F64)) -> Point? { Point { x: pair.0, y: pair.1 } }
}

pub fn Point.is_in_range(self) -> Bool { @x.abs() <= max_coordinate and @y.abs() <= max_coordinate }

// Points have the same key if they're equal. Adding 0 turns -0 into 0.
pub fn Point.key(self) -> (u64, u64) { ((@x + 0.0).bits(), (@y + 0.0).bits()) }

pub fn Point.plus(self, other: Point) -> Point { Point { x: @x + other.x, y: @y + other.y } }
pub fn Point.minus(self, other: Point) -> Point { Point { x: @x - other.x, y: @y - other.y } }
pub fn Point.times(self, factor: F64) -> Point { Point { x: @x * factor, y: @y * factor } }
pub fn Point.dot(self, other: Point) -> F64 { @x * other.x + @y * other.y }
pub fn Point.length(self) -> F64 { @dot(self).sqrt() }
pub fn Point.distance_to(self, other: Point) -> F64 { @minus(other).length() }

pub data Bounds { left: F64, right: F64, low: F64, high: F64 }

fn Bounds.width(self) -> F64 { @right - @left }
fn Bounds.height(self) -> F64 { @high - @low }

// Where a band or a column begins.
fn Bounds.y_of(self, band: Int) -> F64 { @low + @height() * F64(band) / F64(band_count) }
fn Bounds.x_of(self, column: Int) -> F64 { @left + @width() * F64(column) / F64(column_count) }

// The nearest band or column.
fn Bounds.band_at(self, y: F64) -> Int {
  ((y - @low) / @height() * F64(band_count)).to_int_clamped(0, band_count - 1)
}

fn Bounds.column_at(self, x: F64) -> Int {
  ((x - @left) / @width() * F64(column_count)).to_int_clamped(0, column_count - 1)
}

// A bit for each column that the span touches.
fn Bounds.columns(self, span: Span) -> u64 {
  if span.right < @left - slack or span.left > @right + slack { return 0 }
  (u64.max_value() <<% @column_at(span.left)) & (u64.max_value() >> (63 - @column_at(span.right)))
}

// `winding` is 1 if the edge was drawn from its low end to its high end, and otherwise -1. A
// strip's seam may stand for several edges.
data Edge { low: Point, high: Point, winding: Int }

// A stretch of one row, or of an edge.
data Span { left: F64, right: F64 }

const whole_edge = Span { left: 0.0, right: 1.0 }

pub type Shape {
  edges: List<Edge>,  // These are in order of their low ends.
  bounds: Bounds,
  row_ends: List<F64> = [],  // Rows end at these heights, and at every corner and band.
  bands: List<Band> = [],
  pub readonly area: F64 = 0.0,
}

// Returns none if the points enclose nothing, or one is out of range.
pub fn Shape.of(points: [Point]) -> Shape? {
  if points.is_empty() or not points.all(point => point.is_in_range()) { return none }

  var edges =
    List.filled_by(points.size, at => Edge.of(points[at], points[(at + 1) % points.size], 1))
  edges.sort_by(edge => edge.low.y)
  bounds = Bounds.of(edges)
  if min(bounds.width(), bounds.height()) < min_extent { return none }
  shape = Shape.measure(edges, bounds)

  // Rounding can give points on one line a trace of an area.
  if shape.area > 1e-9 * max(bounds.width(), bounds.height()).powi(2) { shape } else { none }
}

fn Bounds.of(edges: [Edge]) -> Bounds {
  first = edges[0].low
  var bounds = Bounds { left: first.x, right: first.x, low: first.y, high: first.y }
  for edge in edges {
    bounds = Bounds {
      left: min(bounds.left, min(edge.low.x, edge.high.x)),
      right: max(bounds.right, max(edge.low.x, edge.high.x)),
      low: min(bounds.low, edge.low.y),
      high: max(bounds.high, edge.high.y),
    }
  }

  bounds
}

fn Shape.measure(take edges: List<Edge>, bounds: Bounds) -> Shape {
  profile = if pieces_of(edges) is some(pieces) {
    Profile.of_pieces(pieces, bounds)
  } else {
    Profile.of(edges, bounds)
  }

  Profile { row_ends, bands } = take profile
  Shape { edges, bounds, row_ends, area: total_area(bands), bands }
}

// A quick test, which is false only if no part of this shape is within `reach` of the other.
pub fn Shape.may_touch(self, other: Shape, reach: F64) -> Bool {
  @bounds.left <= other.bounds.right + reach
    and other.bounds.left <= @bounds.right + reach
    and @bounds.low <= other.bounds.high + reach
    and other.bounds.low <= @bounds.high + reach
}

// Holds everything within `reach` of this shape.
pub fn Shape.padded_bounds(self, reach: F64) -> Bounds {
  margin = reach + slack
  Bounds {
    left: @bounds.left - margin,
    right: @bounds.right + margin,
    low: @bounds.low - margin,
    high: @bounds.high + margin,
  }
}

// The share of this shape's area, from 0 to 1, that's inside the other or within `reach` of it.
// Here and below, reach is measured along each axis.
pub fn Shape.share_near(self, other: Shape, reach: F64) -> F64 {
  strips = @strips_with(other, reach) else return @area_near(other, reach) / @area
  @area_near_in(strips, other, reach) / @area
}

fn Shape.area_near(self, other: Shape, reach: F64) -> F64 {
  var own = Sweep { reach: 0.0 }, theirs = Sweep { reach }, near = [0.0; band_count]
  most = @most_near_by_band(other, reach)
  edges = @edges.filter(edge => {
    most[@bounds.band_at(edge.low.y)..@bounds.band_at(edge.high.y) + 1].any(area => area > 0.0)
  })

  @bounds.each_row(edges, @sudden_changes(edges, other, reach) + @row_ends, (y, height) => {
    band = @bounds.band_at(y)
    if most[band] == 0.0 { return }
    theirs.move_to(other.edges, y)
    if theirs.spans.all(span => (@bounds.columns(span) & @bands[band].columns) == 0) { return }
    own.move_to(@edges, y)

    // Rounding can give these finer rows a trace more area than the band has.
    near[band] =
      min(near[band] + height * common_length(own.spans, theirs.spans), @bands[band].area)
  })

  near.sum()
}

// The heights at which the part of a row that's near the other shape may change all at once. The
// middle of a row that ran past one wouldn't speak for the rest of it.
fn Shape.sudden_changes(self, edges: [Edge], other: Shape, reach: F64) -> List<F64> {
  (left, right) = (@bounds.left - reach - slack, @bounds.right + reach + slack)
  others = other.edges.filter(edge => {
    (edge.low.x >= left or edge.high.x >= left) and (edge.low.x <= right or edge.high.x <= right)
  })

  var heights = meetings(edges, others, reach)
  heights.extend([other.bounds.low - reach, other.bounds.high + reach])
  is_fine = fine_ratio * other.area < @area
    or others.sum(edge => edge.run().abs()) > fine_ratio * @bounds.width()
  if is_fine {
    heights.extend(other.row_ends)
    for band in 1..band_count { heights.push(other.padded_bounds(reach).y_of(band)) }
  }

  for edge in others {
    is_level = edge.run().abs() * @bounds.height() > level_ratio * edge.rise() * @bounds.width()
    if not is_fine and not is_level { continue }
    for y in [edge.low.y, edge.high.y] { heights.extend([y - reach, y + reach]) }
  }

  heights.retain(y => @bounds.low < y < @bounds.high)
  heights
}

// The heights at which the edges come within `reach` of the others, or leave it. Both have to be in
// order of their low ends.
fn meetings(edges: [Edge], others: [Edge], reach: F64) -> List<F64> {
  var heights = List<F64>(), nearby = List<Edge>(), next = 0, parts = List<Span>()
  margin = reach + slack
  for edge in edges {
    while others.get(next) is some(theirs) and theirs.low.y <= edge.high.y + margin {
      nearby.push(theirs)
      next += 1
    }

    nearby.retain(theirs => theirs.high.y >= edge.low.y - margin)
    parts.clear()
    for theirs in nearby {
      if edge.part_near(theirs, margin) is some(part) { add_span(edit parts, part) }
      if parts.first() == whole_edge { break }
    }

    join_overlaps(edit parts)
    for part in parts {
      for along in [part.left, part.right] {
        if 0.0 < along < 1.0 { heights.push(edge.low.y + edge.rise() * along) }
      }
    }
  }

  heights
}

// A quick estimate of `share_near`, which is never too low.
pub fn Shape.most_share_near(self, other: Shape, reach: F64) -> F64 {
  @most_near_by_band(other, reach).sum() / @area + 1e-9  // The two sums are rounded differently.
}

// For each band, the most of its area that can be inside the other shape or within `reach` of it.
fn Shape.most_near_by_band(self, other: Shape, reach: F64) -> [F64; band_count] {
  margin = reach + slack
  var near = [0.0; band_count]
  for at, band in @bands {
    (bottom, top) = (@bounds.y_of(at) - margin, @bounds.y_of(at + 1) + margin)
    if top < other.bounds.low or bottom > other.bounds.high { continue }
    var theirs: u64 = 0, reached: u64 = 0
    for across in other.bounds.band_at(bottom)..=other.bounds.band_at(top) {
      theirs |= other.bands[across].columns
    }

    // Each unbroken run of their columns reaches some of this shape's.
    var starts = theirs & ~(theirs <<% 1), ends = theirs & ~(theirs >> 1)
    while starts != 0 {
      reached |= @bounds.columns(Span {
        left: other.bounds.x_of(starts.trailing_zeros()) - margin,
        right: other.bounds.x_of(ends.trailing_zeros() + 1) + margin,
      })

      starts &= starts - 1
      ends &= ends - 1
    }

    width = @bounds.width() * F64((band.columns & reached).count_ones()) / F64(column_count)
    near[at] = min(band.area, band.height * width)
  }

  near
}

// Whether the point is inside this shape, on its outline or within `reach` of it.
pub fn Shape.is_near(self, point: Point, reach: F64) -> Bool {
  var sweep = Sweep { reach }
  sweep.move_to(@edges, point.y)
  sweep.spans.any(span => span.left <= point.x <= span.right)
}

// Passes on the middle and the height of each row, from the lowest. Rows end at the given heights,
// at every band, and at both ends of each edge.
fn Bounds.each_row(self, edges: [Edge], take row_ends: List<F64>, visit: fn(F64, F64)) {
  for band in 1..band_count { row_ends.push(@y_of(band)) }
  for edge in edges { row_ends.extend([edge.low.y, edge.high.y]) }
  row_ends.sort_by(y => y)
  for at in 1..row_ends.size {
    height = row_ends[at] - row_ends[at - 1]
    if height > 0.0 { visit(row_ends[at - 1] + height / 2.0, height) }
  }
}

// Moves up through a shape, and finds the parts of each row that are within `reach` of it.
data Sweep {
  reach: F64,
  next_edge: Size = 0,
  nearby: List<Edge> = [],
  crossings: List<(F64, Int)> = [],
  spans: List<Span> = [],  // These are in order, and don't overlap.
}

fn Sweep.move_to(edit self, edges: [Edge], y: F64) {
  (bottom, top) = (y - @reach, y + @reach)
  while edges.get(@next_edge) is some(edge) and edge.low.y <= top {
    @nearby.push(edge)
    @next_edge += 1
  }

  @nearby.retain(edge => edge.high.y >= bottom)
  @crossings.clear()
  @spans.clear()
  for edge in @nearby {
    if edge.low.y <= y < edge.high.y { @crossings.push((edge.x_at(y), edge.winding)) }
    span = edge.between(bottom, top)
    add_span(edit @spans, Span { left: span.left - @reach, right: span.right + @reach })
  }

  @crossings.sort_by(((x, _)) => x)
  var winding = 0
  for at in 1..@crossings.size {
    winding += @crossings[at - 1].1
    if winding != 0 {
      add_span(edit @spans, Span { left: @crossings[at - 1].0, right: @crossings[at].0 })
    }
  }

  join_overlaps(edit @spans)
}

fn Edge.of(from: Point, to: Point, winding: Int) -> Edge {
  if from.y <= to.y {
    Edge { low: from, high: to, winding }
  } else {
    Edge { low: to, high: from, winding: -winding }
  }
}

fn Edge.run(self) -> F64 { @high.x - @low.x }
fn Edge.rise(self) -> F64 { @high.y - @low.y }

// The sign says which side of the edge's line the point is on.
fn Edge.side_of(self, point: Point) -> F64 {
  @run() * (point.y - @low.y) - @rise() * (point.x - @low.x)
}

// The part of this edge that's within `reach` of the other, from 0 at its low end to 1 at its high.
fn Edge.part_near(self, other: Edge, reach: F64) -> Span? {
  offset = @low.minus(other.low.plus(other.high).times(0.5))
  above = try whole_edge.narrowed(offset.x, @run(), other.run().abs() / 2.0 + reach)
  boxed = try above.narrowed(offset.y, @rise(), other.rise() / 2.0 + reach)
  (start, end) = (other.side_of(@low), other.side_of(@high))
  boxed.narrowed(start, end - start, reach * (other.rise() + other.run().abs()))
}

// The part of the span in which `start + slope * it` is no further than `limit` from 0.
fn Span.narrowed(self, start: F64, slope: F64, limit: F64) -> Span? {
  (first, last) = (start + slope * @left, start + slope * @right)
  if (first > limit and last > limit) or (first < -limit and last < -limit) { return none }
  if slope == 0.0 { return self }
  (from, to) = ((-limit - start) / slope, (limit - start) / slope)
  Span { left: max(@left, min(from, to)), right: min(@right, max(from, to)) }
}

// How far left and right the edge goes between two heights. Some of it has to lie there.
fn Edge.between(self, bottom: F64, top: F64) -> Span {
  from = if @low.y < bottom { @x_at(bottom) } else { @low.x }
  to = if @high.y > top { @x_at(top) } else { @high.x }
  Span { left: min(from, to), right: max(from, to) }
}

// The edge mustn't be level.
fn Edge.x_at(self, y: F64) -> F64 {
  @low.x + (@high.x - @low.x) * ((y - @low.y) / (@high.y - @low.y))
}

// Most spans overlap one of the last few, and joining those at once leaves much less to sort.
fn add_span(edit spans: List<Span>, span: Span) {
  for edit known in spans[max(spans.size - 6, 0)..] {
    if span.left > known.right or span.right < known.left { continue }
    if span.left < known.left { known.left = span.left }
    if span.right > known.right { known.right = span.right }
    return
  }

  spans.push(span)
}

fn join_overlaps(edit spans: List<Span>) {
  spans.sort_by(span => span.left)
  var kept = 0
  for at in 0..spans.size {
    span = spans[at]
    if kept > 0 and span.left <= spans[kept - 1].right {
      spans[kept - 1].right = max(spans[kept - 1].right, span.right)
    } else {
      spans[kept] = span
      kept += 1
    }
  }

  spans.truncate(kept)
}

fn total_length(spans: [Span]) -> F64 { spans.sum(span => span.right - span.left) }

fn common_length(first: [Span], second: [Span]) -> F64 {
  var in_first = 0, in_second = 0, length = 0.0
  while first.get(in_first) is some(a) and second.get(in_second) is some(b) {
    length += max(min(a.right, b.right) - max(a.left, b.left), 0.0)
    if a.right < b.right { in_first += 1 } else { in_second += 1 }
  }

  length
}

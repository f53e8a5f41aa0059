// Works out areas and shares exactly, and slowly, with none of the library's geometry.
//
// The plane is cut into upright strips at every corner and every crossing. Each strip then falls
// into trapezoids that no boundary passes through, so the middle of one speaks for all of it.
import ./geometry { Point }

data Segment { from: Point, to: Point }

fn sides(outline: [Point]) -> List<Segment> {
  List.filled_by(outline.size, at => {
    Segment { from: outline[at], to: outline[(at + 1) % outline.size] }
  })
}

fn Segment.run(self) -> F64 { @to.x - @from.x }
fn Segment.rise(self) -> F64 { @to.y - @from.y }

// This is above 0 if the point is on the segment's left, and below 0 if it's on its right.
fn Segment.side_of(self, point: Point) -> F64 {
  @run() * (point.y - @from.y) - @rise() * (point.x - @from.x)
}

fn Segment.passes(self, x: F64) -> Bool { (@from.x <= x) != (@to.x <= x) }

fn Segment.crossing_x(self, other: Segment) -> F64? {
  (start, end) = (other.side_of(@from), other.side_of(@to))
  if start * end >= 0.0 or @side_of(other.from) * @side_of(other.to) >= 0.0 { return none }
  @from.x + @run() * start / (start - end)
}

// Whether the segment meets the square that extends by `reach` on each side of the point.
fn Segment.is_within(self, reach: F64, point: Point) -> Bool {
  min(@from.x, @to.x) - reach <= point.x <= max(@from.x, @to.x) + reach
    and min(@from.y, @to.y) - reach <= point.y <= max(@from.y, @to.y) + reach
    and @side_of(point).abs() <= reach * (@run().abs() + @rise().abs())
}

// The boundary of all that's within `reach` of the segment, less its upright parts.
fn Segment.margins(self, reach: F64) -> List<Segment> {
  var margins = List<Segment>()
  for up in [reach, -reach] {
    aside = Point { x: if @run() * @rise() > 0.0 { -up } else { up }, y: up }
    margins.push(Segment { from: @from.plus(aside), to: @to.plus(aside) })

    // The next side of the outline supplies these for the other end.
    margins.push(Segment {
      from: @from.plus(Point { x: -reach, y: up }),
      to: @from.plus(Point { x: reach, y: up }),
    })
  }

  margins
}

fn winds_around(outline: [Segment], point: Point) -> Bool {
  var turns = 0
  for side in outline {
    is_below = side.passes(point.x) and side.side_of(point) * side.run() > 0.0
    if is_below {
      turns += if side.run() > 0.0 { 1 } else { -1 }
    }
  }

  turns != 0
}

fn covers(outline: [Segment], reach: F64, point: Point) -> Bool {
  winds_around(outline, point) or outline.any(side => side.is_within(reach, point))
}

// The area of the points that pass a test, whose answer may only change at the boundaries.
fn area_where(boundaries: [Segment], passes: fn(Point) -> Bool) -> F64 {
  var cuts = List<F64>(), total = 0.0
  for at, boundary in boundaries {
    cuts.extend([boundary.from.x, boundary.to.x])
    cuts.append(boundaries[..at].filter_map(other => boundary.crossing_x(other)))
  }

  cuts.sort_by(x => x)
  cuts.dedup()
  for strip in 1..cuts.size {
    (x, width) = ((cuts[strip - 1] + cuts[strip]) / 2.0, cuts[strip] - cuts[strip - 1])
    heights = boundaries
      .filter(line => line.passes(x))
      .map(line => line.from.y + line.rise() * (x - line.from.x) / line.run())
      .sorted_by(y => y)
    for at in 1..heights.size {
      middle = Point { x, y: (heights[at - 1] + heights[at]) / 2.0 }
      if passes(middle) { total += width * (heights[at] - heights[at - 1]) }
    }
  }

  total
}

pub fn area(outline: [Point]) -> F64 {
  own = sides(outline)
  area_where(own, point => winds_around(own, point))
}

pub fn is_near(outline: [Point], point: Point, reach: F64) -> Bool {
  covers(sides(outline), reach, point)
}

// The share of an outline's area that's inside the other, or within `reach` of it along each axis.
pub fn share(outline: [Point], other: [Point], reach: F64) -> F64 {
  (own, theirs) = (sides(outline), sides(other))
  boundaries = own + theirs.flat_map(side => side.margins(reach))
  area_where(boundaries, point => winds_around(own, point) and covers(theirs, reach, point))
    / area(outline)
}

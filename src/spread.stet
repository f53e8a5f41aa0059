// How points are spread over a plane, and how firmly that holds an affine fit to them.
import ./geometry { Point }

// The sums of products of points' offsets from their center.
pub data Spread { count: F64, center: Point, xx: F64, xy: F64, yy: F64 }

pub fn Spread.of(points: [Point]) -> Spread {
  count = F64(points.size)
  center = Point { x: points.sum(p => p.x) / count, y: points.sum(p => p.y) / count }
  offsets = points.map(p => p.minus(center))
  Spread {
    count,
    center,
    xx: offsets.sum(p => p.x * p.x),
    xy: offsets.sum(p => p.x * p.y),
    yy: offsets.sum(p => p.y * p.y),
  }
}

fn Spread.determinant(self) -> F64 { @xx * @yy - @xy * @xy }

// Whether the points lie along one line or at one place, give or take rounding.
pub fn Spread.is_flat(self) -> Bool {
  @xx + @yy < 1e-12 or @determinant() <= 1e-9 * (@xx + @yy).powi(2)
}

// Multiplies an offset by the inverse of the spread.
pub fn Spread.solve(self, offset: Point) -> Point {
  Point { x: @yy * offset.x - @xy * offset.y, y: @xx * offset.y - @xy * offset.x }.times(
    1.0 / @determinant()
  )
}

// How much an error in the landmarks is magnified at a point, squared. It's below 1 among them.
pub fn Spread.leverage(self, point: Point) -> F64 { @pull(point, point) }

// How far a fit moves at one point for an error of 1 at another.
pub fn Spread.pull(self, from: Point, at: Point) -> F64 {
  1.0 / @count + at.minus(@center).dot(@solve(from.minus(@center)))
}

// How much of the fit at one of the points is due to the others. It's none if they lie in a line.
pub fn Spread.support(self, point: Point) -> F64? {
  support = 1.0 - @leverage(point)
  if support < 1e-6 { none } else { support }
}

// Takes out one of the points. Returns none if the others lie in a line.
pub fn Spread.without(self, point: Point) -> Spread? {
  _ = try @support(point)
  (offset, count) = (point.minus(@center), @count - 1.0)
  weighted = offset.times(@count / count)
  Spread {
    count,
    center: @center.minus(offset.times(1.0 / count)),
    xx: @xx - weighted.x * offset.x,
    xy: @xy - weighted.x * offset.y,
    yy: @yy - weighted.y * offset.y,
  }
}

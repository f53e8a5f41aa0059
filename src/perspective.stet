// The mapping for a flat object that's seen from any angle, fitted to landmarks by least squares.
//
// Each shared coordinate is an affine function of the image point, divided by the point's distance
// from the horizon. Once the horizon is chosen, the best such functions follow by linear least
// squares. So only the horizon is searched for, by Gauss-Newton steps.
import vectors { vec3 }
import ./geometry { Point }
import ./matrix { Inverse, Matrix, Vector }
import ./registration { Landmark, Unfit }
import ./spread { Spread }

// Rounding can put a point that's on the horizon to either side, so this close counts as on it.
const least_clearance = 1e-6

// A search ends when a step would remove less than this share of the squared misses, or when they
// are only rounding.
const least_gain = 1e-13
const negligible = 1e-26

// Landmarks that are near some view take just a few trials. This ends the search for any others.
const max_trials = 60

// The fit works in coordinates of about 1 around the landmarks' centers, which keeps its digits.
// The image is also sheared to be as wide as it's long. Shearing the object would alter misses.
data Frame { image_center: Point, along: Point, across: Point, shared_center: Point, unit: F64 }

// A landmark in the frame.
data Pair { image: Vector, shared: Point }

// The best mapping that has a given horizon. A point's ray is the point over `horizon.dot(point)`.
data Trial {
  horizon: Vector,
  to_x: Vector,
  to_y: Vector,
  squares: F64,      // This is the sum of the squared misses.
  downhill: Vector,  // Moving the horizon this way lessens that sum fastest.
  sums: Sums,
  rays: Inverse,     // This undoes the sum of the rays' products.
  freedom: Inverse,  // This is how loosely the landmarks hold the horizon.
}

// The sums of the rays' products, weighted by their places' x, y and squared length.
data Sums { by_x: Matrix, by_y: Matrix, by_square: Matrix }

pub type Perspective { frame: Frame, best: Trial }

pub fn Perspective.fit(landmarks: [Landmark]) -> Perspective {
  claim if succeeds { 4 <= landmarks.size <= 100 }
  claim if succeeds {
    every mark in landmarks { result.shows(mark.image) }
  }

  if not 4 <= landmarks.size <= 100 { fail Unfit.perspective_count }
  if not landmarks.all(mark => mark.is_in_range()) { fail Unfit.out_of_range }
  (image, shared) = (landmarks.map(mark => mark.image), landmarks.map(mark => mark.shared))
  if not has_quadrangle(image) or not has_quadrangle(shared) { fail Unfit.no_single_mapping }

  frame = Frame.of(Spread.of(image), Spread.of(shared))
  best = search(landmarks.map(mark => frame.pair(mark))) else fail Unfit.no_single_mapping
  fit = Perspective { frame, best }
  if not landmarks.all(mark => fit.shows(mark.image)) { fail Unfit.beyond_horizon }
  if Spread.of(landmarks.map(mark => fit.to_shared(mark.image))).is_flat() {
    fail Unfit.no_single_mapping
  }

  fit
}

// Whether some four of the points have no three in a line. Otherwise one line holds all the
// different points, or all but one.
fn has_quadrangle(points: [Point]) -> Bool {
  distinct = Map.of(points, point => (point.key(), point)).values()
  spread = Spread.of(distinct)
  not spread.is_flat() and distinct.all(point => spread.support(point) is not none)
}

// Whether a point of the image is on the landmarks' side of the horizon, and not on it.
pub fn Perspective.shows(self, point: Point) -> Bool {
  claim if result { @clearance(point) > 0.0 }

  @clearance(point) > least_clearance
}

// A point's distance from the horizon, as a share of the landmarks' center's. Beyond, it's
// negative.
fn Perspective.clearance(self, point: Point) -> F64 {
  @best.horizon.dot(@frame.lift(point)) / @best.horizon.z
}

pub fn Perspective.to_shared(self, point: Point) -> Point {
  proved require @shows(point)

  place = @best.place(ray_of(@frame.lift(point), @best.horizon))
  @frame.shared_center.plus(place.times(@frame.unit))
}

// The sum of the fitted landmarks' squared misses, in shared units.
pub fn Perspective.squared_misses(self) -> F64 { @best.squares * @frame.unit.powi(2) }

// How much a small error in the landmarks is magnified at a point, squared. The first term is what
// it would be with a fixed horizon. The second is for the horizon's own error, over the two axes.
pub fn Perspective.leverage(self, point: Point) -> F64 {
  ray = ray_of(@frame.lift(point), @best.horizon)
  (place, pull) = (@best.place(ray), @best.rays.times(ray))
  (x, y) =
    (ray * place.x - @best.sums.by_x.times(pull), ray * place.y - @best.sums.by_y.times(pull))
  ray.dot(pull) + (x.dot(@best.freedom.times(x)) + y.dot(@best.freedom.times(y))) / 2.0
}

fn Frame.of(image: Spread, shared: Spread) -> Frame {
  slope = image.xy / image.xx
  Frame {
    image_center: image.center,
    along: Point { x: (image.count / image.xx).sqrt(), y: 0.0 },
    across: Point { x: -slope, y: 1.0 }.times((image.count / (image.yy - slope * image.xy)).sqrt()),
    shared_center: shared.center,
    unit: ((shared.xx + shared.yy) / shared.count).sqrt(),
  }
}

fn Frame.lift(self, point: Point) -> Vector {
  offset = point.minus(@image_center)
  vec3(offset.dot(@along), offset.dot(@across), 1.0)
}

fn Frame.pair(self, mark: Landmark) -> Pair {
  Pair { image: @lift(mark.image), shared: mark.shared.minus(@shared_center).times(1.0 / @unit) }
}

fn ray_of(point: Vector, horizon: Vector) -> Vector { point * (1.0 / horizon.dot(point)) }

// Searches from an estimate of the horizon, and from the affine fit, which has none. A badly
// misplaced landmark can mislead the first, and a steep view the second.
fn search(pairs: [Pair]) -> Trial? {
  starts = [try estimate_horizon(pairs), vec3(0.0, 0.0, 1.0)]
  starts.filter_map(start => descend(pairs, start)).min_by(trial => trial.squares)
}

// The horizon that's best if each miss is multiplied by its landmark's distance from it. That's an
// eigenvector, found by inverse iteration, and it's exact if the landmarks are.
fn estimate_horizon(pairs: [Pair]) -> Vector? {
  var rays = Matrix.diagonal(0.0), sums = Sums.new()
  sums.by_square = Matrix.diagonal(1e-10)  // Exact landmarks would leave nothing to invert.
  for pair in pairs {
    rays.add_product(pair.image, pair.image)
    sums.add(pair.image, pair.shared)
  }

  freedom = try sums.stiffness(try rays.inverse()).inverse()
  var horizon = pairs[0].image
  for _ in 0..12 { horizon = try freedom.times(horizon).normalize() }
  horizon
}

fn descend(pairs: [Pair], start: Vector) -> Trial? {
  var best = try Trial.of(pairs, start), stride = 1.0
  for _ in 0..max_trials {
    step = best.freedom.times(best.downhill) * stride
    if step.dot(best.downhill) <= least_gain * best.squares + negligible { break }
    if Trial.of(pairs, best.horizon + step) is some(trial) and trial.squares < best.squares {
      (best, stride) = (trial, min(2.0 * stride, 1.0))
    } else {
      stride /= 4.0
    }
  }

  best
}

// Returns none if the horizon runs through a landmark, or the landmarks don't hold it.
fn Trial.of(pairs: [Pair], line: Vector) -> Trial? {
  horizon = try line.normalize()
  var products = Matrix.diagonal(0.0), xs: Vector = vec3(0.0, 0.0, 0.0), ys = xs
  for pair in pairs {
    ray = ray_of(pair.image, horizon)
    products.add_product(ray, ray)
    xs += ray * pair.shared.x
    ys += ray * pair.shared.y
  }

  rays = try products.inverse()
  (to_x, to_y) = (rays.times(xs), rays.times(ys))
  var squares = 0.0, downhill: Vector = vec3(0.0, 0.0, 0.0), sums = Sums.new()
  for pair in pairs {
    ray = ray_of(pair.image, horizon)
    place = Point { x: to_x.dot(ray), y: to_y.dot(ray) }
    miss = place.minus(pair.shared)
    squares += miss.dot(miss)
    downhill += ray * miss.dot(place)
    sums.add(ray, place)
  }

  // A multiple of the horizon is the same line, so nothing else holds its length.
  var stiffness = sums.stiffness(rays)
  stiffness.add_product(horizon, horizon)
  Trial { horizon, to_x, to_y, squares, downhill, sums, rays, freedom: try stiffness.inverse() }
}

fn Trial.place(self, ray: Vector) -> Point { Point { x: @to_x.dot(ray), y: @to_y.dot(ray) } }

fn Sums.new() -> Sums {
  zero = Matrix.diagonal(0.0)
  Sums { by_x: zero, by_y: zero, by_square: zero }
}

fn Sums.add(edit self, ray: Vector, place: Point) {
  @by_x.add_product(ray, ray * place.x)
  @by_y.add_product(ray, ray * place.y)
  @by_square.add_product(ray, ray * place.dot(place))
}

// How fast the squared misses grow as the horizon moves, with the rest of the mapping following it.
fn Sums.stiffness(self, rays: Inverse) -> Matrix {
  var stiffness = @by_square
  stiffness.subtract_product(@by_x, rays)
  stiffness.subtract_product(@by_y, rays)
  stiffness
}

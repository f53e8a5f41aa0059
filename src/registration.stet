// Fits the mapping from a survey's image onto the shared coordinates, and judges how good it is.
//
// The mapping is affine, so it can shift, turn, scale, shear and mirror. It's fitted by least
// squares, and checked by how far each landmark would be missed by a fit to all the others.
import json { Json }
import ./geometry { Point }

// No landmark is placed perfectly, so the error counts as at least this share of the tolerance.
const least_error = 0.1

// Under a hopeless fit, looking further than this many tolerances would pair every two regions.
const longest_reach = 5.0

// One feature of the object: where it is in the image, and in the shared coordinates.
pub data Landmark { name: Text? = none, image: Point, shared: Point }

pub data Registration {
  landmarks: List<Landmark>,
  tolerance: F64 = 2.0,  // This is the largest error that isn't poor, in shared units.
}

pub Registration is Json

pub table Unfit     | message: Str {
  too_few_landmarks | "a registration needs at least 3 landmarks"
  out_of_range      | "a landmark is more than a billion from the origin"
  landmarks_in_line | "the landmarks lie along one line, or map the image onto one"
  bad_tolerance     | "the tolerance must be above 0, and at most a billion"
}

pub Unfit is Shown {
  fn text(self) -> Text { @message }
}

// How far to look around a place to allow for misalignment, and whether to trust what's found.
pub data Accuracy { reach: F64, is_poor: Bool }

// The sums of products of points' offsets from their center.
data Spread { count: F64, center: Point, xx: F64, xy: F64, yy: F64 }

pub type Alignment {
  image: Spread,
  shared_center: Point,
  per_x: Point,  // This is how far a shared point moves for one step along the image's x axis.
  per_y: Point,
  pub readonly tolerance: F64,
  // The typical error near the landmarks, in shared units. It's none if some landmark can't be
  // checked against the others, as when there are just three.
  pub readonly error: F64?,
}

pub fn Alignment.fit(registration: Registration) -> Alignment {
  claim if succeeds { identical(result.tolerance, registration.tolerance) }

  Registration { landmarks, tolerance } = registration
  var fit = least_squares(landmarks, tolerance)
  error = fit.error else return fit

  // A landmark that's listed twice would vouch for itself, so they're also checked without repeats.
  strict_error = least_squares(without_repeats(landmarks), tolerance).error catch Unfit(_) { none }
  fit.error = strict_error.map(strict => max(error, strict))
  fit
}

// A landmark repeats an earlier one if they have the same position, in the image or shared.
fn without_repeats(landmarks: [Landmark]) -> List<Landmark> {
  var in_image = Set<(u64, u64)>(), in_shared = Set<(u64, u64)>(), kept = List<Landmark>()
  for mark in landmarks {
    is_new_in_image = in_image.add(key_of(mark.image))
    is_new_in_shared = in_shared.add(key_of(mark.shared))
    if is_new_in_image and is_new_in_shared { kept.push(mark) }
  }

  kept
}

// Adding 0 turns -0 into 0.
fn key_of(point: Point) -> (u64, u64) { ((point.x + 0.0).bits(), (point.y + 0.0).bits()) }

fn least_squares(landmarks: [Landmark], tolerance: F64) -> Alignment {
  if not 0.0 < tolerance <= 1e9 { fail Unfit.bad_tolerance }
  if landmarks.size < 3 { fail Unfit.too_few_landmarks }
  if not landmarks.all(mark => mark.image.is_in_range() and mark.shared.is_in_range()) {
    fail Unfit.out_of_range
  }

  image = Spread.of(landmarks.map(mark => mark.image))
  shared = Spread.of(landmarks.map(mark => mark.shared))
  if image.is_flat() or shared.is_flat() { fail Unfit.landmarks_in_line }

  var per_x = Point { x: 0.0, y: 0.0 }, per_y = per_x
  for mark in landmarks {
    weight = image.solve(mark.image.minus(image.center))
    offset = mark.shared.minus(shared.center)
    per_x = per_x.plus(offset.times(weight.x))
    per_y = per_y.plus(offset.times(weight.y))
  }

  var fit = Alignment { image, shared_center: shared.center, per_x, per_y, tolerance, error: none }
  if Spread.of(landmarks.map(mark => fit.to_shared(mark.image))).is_flat() {
    fail Unfit.landmarks_in_line
  }

  fit.error = fit.leave_one_out_error(landmarks)
  fit
}

pub fn Alignment.to_shared(self, point: Point) -> Point {
  offset = point.minus(@image.center)
  @shared_center.plus(@per_x.times(offset.x)).plus(@per_y.times(offset.y))
}

// The accuracy at the worst of some points of the image. It falls off away from the landmarks.
pub fn Alignment.accuracy(self, points: [Point]) -> Accuracy {
  // An alignment that couldn't be checked, or that misses by more than its tolerance, is poor.
  claim if not result.is_poor { @error is some(error) and error <= @tolerance }

  // So is one that's in doubt at any of the points, for being too far from the landmarks.
  claim if not result.is_poor and @error is some(error) {
    every point in points {
      max(error, 0.1 * @tolerance) * @image.leverage(point).sqrt() <= @tolerance
    }
  }

  // Where a link may hold by itself, no more than the tolerance is allowed for misalignment.
  claim if not result.is_poor { result.reach <= @tolerance }

  error = @error else return Accuracy { reach: @tolerance, is_poor: true }
  typical = max(error, least_error * @tolerance)
  var local_error = typical
  for point in points {
    local_error = max(local_error, typical * @image.leverage(point).sqrt())
  }

  Accuracy {
    reach: min(local_error, longest_reach * @tolerance),
    is_poor: not (error <= @tolerance and local_error <= @tolerance),
  }
}

// Dividing a residual by 1 - leverage gives the miss of a fit without that landmark, exactly.
fn Alignment.leave_one_out_error(self, landmarks: [Landmark]) -> F64? {
  var squares = 0.0
  for mark in landmarks {
    support = 1.0 - @image.leverage(mark.image)
    if support < 1e-6 { return none }
    miss = @to_shared(mark.image).minus(mark.shared).times(1.0 / support)
    squares += miss.dot(miss)
  }

  (squares / @image.count).sqrt()
}

fn Spread.of(points: [Point]) -> Spread {
  count = F64(points.size)
  center = Point { x: points.sum(p => p.x) / count, y: points.sum(p => p.y) / count }
  offsets = points.map(p => p.minus(center))
  Spread {
    count,
    center,
    xx: offsets.sum(p => p.x * p.x),
    xy: offsets.sum(p => p.x * p.y),
    yy: offsets.sum(p => p.y * p.y),
  }
}

fn Spread.determinant(self) -> F64 { @xx * @yy - @xy * @xy }

// Whether the points lie along one line or at one place, give or take rounding.
fn Spread.is_flat(self) -> Bool {
  @xx + @yy < 1e-12 or @determinant() <= 1e-9 * (@xx + @yy).powi(2)
}

// Multiplies an offset by the inverse of the spread.
fn Spread.solve(self, offset: Point) -> Point {
  Point { x: @yy * offset.x - @xy * offset.y, y: @xx * offset.y - @xy * offset.x }.times(
    1.0 / @determinant()
  )
}

// How much an error in the landmarks is magnified at a point, squared. It's below 1 among them.
fn Spread.leverage(self, point: Point) -> F64 {
  offset = point.minus(@center)
  1.0 / @count + offset.dot(@solve(offset))
}

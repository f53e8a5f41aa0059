// Fits the mapping from a survey's image onto the shared coordinates, and judges how good it is.
//
// The mapping is affine, so it can shift, turn, scale, shear and mirror. It's fitted by least
// squares, and checked by how far each landmark would be missed by a fit to all the others.
import json { Json }
import ./geometry { Point }

// No landmark is placed perfectly, so the error counts as at least this share of the tolerance.
const least_error = 0.1

// Under a hopeless fit, looking further than this many tolerances would pair every two regions.
const longest_reach = 5.0

// A landmark is stray if a fit to the others misses it by more than this many tolerances.
const stray_miss = 2.0

// Two figures that differ by less than this share are equal, but for rounding.
const rounding = 1e-9

// One feature of the object: where it is in the image, and in the shared coordinates.
pub data Landmark { name: Text? = none, image: Point, shared: Point }

pub data Registration {
  landmarks: List<Landmark>,
  tolerance: F64 = 2.0,  // This is the largest error that isn't poor, in shared units.
}

pub Registration is Json

pub table Unfit     | message: Str {
  too_few_landmarks | "a registration needs at least 3 landmarks"
  out_of_range      | "a landmark is more than a billion from the origin"
  landmarks_in_line | "the landmarks lie along one line, or map the image onto one"
  bad_tolerance     | "the tolerance must be above 0, and at most a billion"
}

pub Unfit is Shown {
  fn text(self) -> Text { @message }
}

// How far to look around a place to allow for misalignment, and whether to trust what's found.
pub data Accuracy { reach: F64, is_poor: Bool }

// A stray landmark. They're numbered from 1, as the registration lists them.
pub data Stray { number: Int, image: Point, miss: F64 }

// The sums of products of points' offsets from their center.
data Spread { count: F64, center: Point, xx: F64, xy: F64, yy: F64 }

pub type Alignment {
  image: Spread,
  shared_center: Point,
  per_x: Point,  // This is how far a shared point moves for one step along the image's x axis.
  per_y: Point,
  pub readonly tolerance: F64,
  // The typical error near the landmarks, in shared units. It's none if some landmark can't be
  // checked against the others, as when there are just three.
  pub readonly error: F64?,
  pub readonly strays: List<Stray> = [],
  landmarks: List<Landmark>,
}

pub fn Alignment.fit(registration: Registration) -> Alignment {
  claim if succeeds { identical(result.tolerance, registration.tolerance) }

  Registration { landmarks, tolerance } = registration
  var fit = least_squares(landmarks, tolerance)

  // A landmark that's listed twice would vouch for itself, so they're also checked without repeats.
  strict: Alignment? = least_squares(without_repeats(landmarks), tolerance) catch Unfit(_) { none }
  if fit.error is some(error) { fit.error = (strict?.error).map(other => max(error, other)) }

  (misses, strict_misses) = (fit.misses(landmarks), (strict else fit).misses(landmarks))
  for at, mark in landmarks {
    miss = larger(misses[at], strict_misses[at]) else continue
    if not is_at_most(miss, stray_miss * tolerance) {
      fit.strays.push(Stray { number: at + 1, image: mark.image, miss })
    }
  }

  fit
}

fn is_at_most(length: F64, limit: F64) -> Bool {
  length <= limit or length - limit <= rounding * limit
}

fn larger(first: F64?, second: F64?) -> F64? {
  if first is some(a) and second is some(b) { max(a, b) } else { first else second }
}

// A landmark repeats an earlier one if they have the same position, in the image or shared.
fn without_repeats(landmarks: [Landmark]) -> List<Landmark> {
  var in_image = Set<(u64, u64)>(), in_shared = Set<(u64, u64)>(), kept = List<Landmark>()
  for mark in landmarks {
    is_new_in_image = in_image.add(key_of(mark.image))
    is_new_in_shared = in_shared.add(key_of(mark.shared))
    if is_new_in_image and is_new_in_shared { kept.push(mark) }
  }

  kept
}

// Adding 0 turns -0 into 0.
fn key_of(point: Point) -> (u64, u64) { ((point.x + 0.0).bits(), (point.y + 0.0).bits()) }

fn least_squares(landmarks: [Landmark], tolerance: F64) -> Alignment {
  if not 0.0 < tolerance <= 1e9 { fail Unfit.bad_tolerance }
  if landmarks.size < 3 { fail Unfit.too_few_landmarks }
  if not landmarks.all(mark => mark.image.is_in_range() and mark.shared.is_in_range()) {
    fail Unfit.out_of_range
  }

  image = Spread.of(landmarks.map(mark => mark.image))
  shared = Spread.of(landmarks.map(mark => mark.shared))
  if image.is_flat() or shared.is_flat() { fail Unfit.landmarks_in_line }

  var per_x = Point { x: 0.0, y: 0.0 }, per_y = per_x
  for mark in landmarks {
    weight = image.solve(mark.image.minus(image.center))
    offset = mark.shared.minus(shared.center)
    per_x = per_x.plus(offset.times(weight.x))
    per_y = per_y.plus(offset.times(weight.y))
  }

  var fit = Alignment {
    image,
    shared_center: shared.center,
    per_x,
    per_y,
    tolerance,
    error: none,
    landmarks,
  }

  if Spread.of(landmarks.map(mark => fit.to_shared(mark.image))).is_flat() {
    fail Unfit.landmarks_in_line
  }

  fit.error = fit.leave_one_out_error()
  fit
}

pub fn Alignment.to_shared(self, point: Point) -> Point {
  offset = point.minus(@image.center)
  @shared_center.plus(@per_x.times(offset.x)).plus(@per_y.times(offset.y))
}

// The accuracy at the worst of some points of the image. It falls off away from the landmarks, and
// beside a stray one.
pub fn Alignment.accuracy(self, points: [Point]) -> Accuracy {
  // An alignment that couldn't be checked, or that misses by more than its tolerance, is poor.
  claim if not result.is_poor { @error is some(error) and error <= @tolerance }

  // So is one that's in doubt at any of the points, for being too far from the landmarks.
  claim if not result.is_poor and @error is some(error) {
    every point in points {
      max(error, 0.1 * @tolerance) * @image.leverage(point).sqrt() <= @tolerance
    }
  }

  // So is one that's beside a stray landmark.
  claim if any point in points { @has_stray_nearest(point) } { result.is_poor }

  // Where a link may hold by itself, no more than the tolerance is allowed for misalignment.
  claim if not result.is_poor { result.reach <= @tolerance }

  overall = @overall_accuracy(points)
  miss = points.filter_map(point => @stray_miss_at(point)).max_by(miss => miss) else return overall
  Accuracy { reach: max(overall.reach, min(miss, longest_reach * @tolerance)), is_poor: true }
}

spec fn Alignment.has_stray_nearest(self, point: Point) -> Bool {
  any stray in @strays {
    every mark in @landmarks {
      point.distance_to(stray.image) <= point.distance_to(mark.image)
    }
  }
}

// The largest miss of the stray landmarks that are as near to a point of the image as any landmark.
fn Alignment.stray_miss_at(self, point: Point) -> F64? {
  claim if @has_stray_nearest(point) { result is not none }

  if @strays.is_empty() { return none }
  nearest =
    @landmarks.min_by(mark => point.distance_to(mark.image)) else panic("a fit has landmarks")
  least = point.distance_to(nearest.image)
  tied = @strays.filter(stray => is_at_most(point.distance_to(stray.image), least))
  tied.max_by(stray => stray.miss)?.miss
}

// The accuracy that follows from the error of all the landmarks together.
fn Alignment.overall_accuracy(self, points: [Point]) -> Accuracy {
  error = @error else return Accuracy { reach: @tolerance, is_poor: true }
  typical = max(error, least_error * @tolerance)
  var local_error = typical
  for point in points {
    local_error = max(local_error, typical * @image.leverage(point).sqrt())
  }

  Accuracy {
    reach: min(local_error, longest_reach * @tolerance),
    is_poor: not (error <= @tolerance and local_error <= @tolerance),
  }
}

// Dividing a residual by 1 - leverage gives the miss of a fit without that landmark, exactly.
fn Alignment.leave_one_out_error(self) -> F64? {
  var squares = 0.0
  for mark in @landmarks {
    support = try @image.support(mark.image)
    miss = @residual(mark).times(1.0 / support)
    squares += miss.dot(miss)
  }

  (squares / @image.count).sqrt()
}

fn Alignment.residual(self, mark: Landmark) -> Point { @to_shared(mark.image).minus(mark.shared) }

// How far each of these is missed by a fit to the landmarks that have neither of its positions.
fn Alignment.misses(self, marks: [Landmark]) -> List<F64?> {
  positions = List.filled_by(@landmarks.size, at => Size(at))
  in_image = positions.group_by(at => key_of(@landmarks[at].image))
  in_shared = positions.group_by(at => key_of(@landmarks[at].shared))
  marks.map(mark => {
    same_image = in_image.get(key_of(mark.image)) else []
    same_shared = in_shared.get(key_of(mark.shared)) else []
    @miss_without(mark, same_image + same_shared.filter(at => @landmarks[at].image != mark.image))
  })
}

// Fitting again isn't needed. The residuals balance, so the other landmarks move the fit just as
// far as those left out were holding it back. Returns none if the others define no fit.
fn Alignment.miss_without(self, mark: Landmark, left_out: [Size]) -> F64? {
  var others = @image, miss = @residual(mark)
  for at in left_out { others = try others.without(@landmarks[at].image) }
  for at in left_out {
    gone = @landmarks[at]
    miss = miss.plus(@residual(gone).times(others.pull(gone.image, mark.image)))
  }

  miss.length()
}

fn Spread.of(points: [Point]) -> Spread {
  count = F64(points.size)
  center = Point { x: points.sum(p => p.x) / count, y: points.sum(p => p.y) / count }
  offsets = points.map(p => p.minus(center))
  Spread {
    count,
    center,
    xx: offsets.sum(p => p.x * p.x),
    xy: offsets.sum(p => p.x * p.y),
    yy: offsets.sum(p => p.y * p.y),
  }
}

fn Spread.determinant(self) -> F64 { @xx * @yy - @xy * @xy }

// Whether the points lie along one line or at one place, give or take rounding.
fn Spread.is_flat(self) -> Bool {
  @xx + @yy < 1e-12 or @determinant() <= 1e-9 * (@xx + @yy).powi(2)
}

// Multiplies an offset by the inverse of the spread.
fn Spread.solve(self, offset: Point) -> Point {
  Point { x: @yy * offset.x - @xy * offset.y, y: @xx * offset.y - @xy * offset.x }.times(
    1.0 / @determinant()
  )
}

// How much an error in the landmarks is magnified at a point, squared. It's below 1 among them.
fn Spread.leverage(self, point: Point) -> F64 { @pull(point, point) }

// How far a fit moves at one point for an error of 1 at another.
fn Spread.pull(self, from: Point, at: Point) -> F64 {
  1.0 / @count + at.minus(@center).dot(@solve(from.minus(@center)))
}

// How much of the fit at one of the points is due to the others. It's none if they lie in a line.
fn Spread.support(self, point: Point) -> F64? {
  support = 1.0 - @leverage(point)
  if support < 1e-6 { none } else { support }
}

// Takes out one of the points. Returns none if the others lie in a line.
fn Spread.without(self, point: Point) -> Spread? {
  _ = try @support(point)
  (offset, count) = (point.minus(@center), @count - 1.0)
  weighted = offset.times(@count / count)
  Spread {
    count,
    center: @center.minus(offset.times(1.0 / count)),
    xx: @xx - weighted.x * offset.x,
    xy: @xy - weighted.x * offset.y,
    yy: @yy - weighted.y * offset.y,
  }
}

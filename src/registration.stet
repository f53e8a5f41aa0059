// Fits the mapping from a survey's image onto the shared coordinates, and judges how good it is.
//
// The mapping is affine or perspective. It's fitted by least squares, and checked by how far each
// landmark would be missed by a fit to all the others.
import json { Json }
import ./cross_check { CrossCheck }
import ./geometry { Point }
import ./transform { Transform }

// No landmark is placed perfectly, so the error counts as at least this share of the tolerance.
const least_error = 0.1

// Under a hopeless fit, looking further than this many tolerances would pair every two regions.
const longest_reach = 5.0

// A landmark is stray if a fit to the others misses it by more than this many tolerances.
const stray_miss = 2.0

// Two figures that differ by less than this share are equal, but for rounding.
const rounding = 1e-9

// One feature of the object: where it is in the image, and in the shared coordinates.
pub data Landmark { name: Text? = none, image: Point, shared: Point }

pub fn Landmark.is_in_range(self) -> Bool { @image.is_in_range() and @shared.is_in_range() }

// It takes `to_check` landmarks for each to be checked by the others.
pub table Mapping | to_check: Int {
  affine          | 4
  perspective     | 5
}

pub data Registration {
  landmarks: List<Landmark>,
  tolerance: F64 = 2.0,      // This is the largest error that isn't poor, in shared units.
  mapping: Mapping? = none,  // If this isn't given, the mapping is affine.
}

pub Registration is Json { null_is_none = false }

// What a conservator gives to correct a registration. With no tolerance, the survey keeps its own.
pub data Revision { landmarks: List<Landmark>, tolerance: F64? = none, mapping: Mapping? = none }

pub Revision is Json { null_is_none = false }

pub table Unfit     | message: Str {
  too_few_landmarks | "a registration needs at least 3 landmarks"
  out_of_range      | "a landmark is more than a billion from the origin"
  landmarks_in_line | "the landmarks lie along one line, or map the image onto one"
  bad_tolerance     | "the tolerance must be above 0, and at most a billion"
  perspective_count | "a perspective mapping takes 4 to 100 landmarks"
  no_single_mapping | "the landmarks fix no single mapping: that takes 4 with no 3 in a line"
  beyond_horizon    | "the best perspective mapping puts a landmark on or beyond the horizon"
}

pub Unfit is Shown {
  fn text(self) -> Text { @message }
}

// How far to look around a place for the alignment's error, and whether to trust what's found.
pub data Accuracy { reach: F64, is_poor: Bool }

// A stray landmark. They're numbered from 1, as the registration lists them.
pub data Stray { number: Int, image: Point, miss: F64 }

pub type Alignment {
  transform: Transform,
  pub readonly mapping: Mapping,
  pub readonly tolerance: F64,
  // The typical error near the landmarks, in shared units. It's none if some landmark can't be
  // checked against the others, as when there are just three.
  pub readonly error: F64?,
  // Each landmark's own miss, in the registration's order. It's none if that can't be checked.
  pub readonly misses: List<F64?>,
  pub readonly strays: List<Stray>,
  landmarks: List<Landmark>,
}

pub fn Alignment.fit(registration: Registration) -> Alignment {
  claim if succeeds { identical(result.tolerance, registration.tolerance) }
  claim if succeeds {
    every mark in registration.landmarks { result.shows(mark.image) }
  }

  Registration { landmarks, tolerance, .. } = registration
  mapping = registration.mapping else Mapping.affine
  if not 0.0 < tolerance <= 1e9 { fail Unfit.bad_tolerance }
  transform = Transform.fit(mapping, landmarks)
  CrossCheck { error, misses } = CrossCheck.of(transform, mapping, landmarks)
  strays = strays_among(landmarks, misses, tolerance)
  Alignment { transform, mapping, tolerance, error, misses, strays, landmarks }
}

fn strays_among(landmarks: [Landmark], misses: [F64?], tolerance: F64) -> List<Stray> {
  var strays = List<Stray>()
  for at, mark in landmarks {
    miss = misses[at] else continue
    if not is_at_most(miss, stray_miss * tolerance) {
      strays.push(Stray { number: at + 1, image: mark.image, miss })
    }
  }

  strays
}

fn is_at_most(length: F64, limit: F64) -> Bool {
  length <= limit or length - limit <= rounding * limit
}

// Whether a point of the image has a place on the object. Nothing on or beyond the horizon does.
pub fn Alignment.shows(self, point: Point) -> Bool { @transform.shows(point) }

pub fn Alignment.to_shared(self, point: Point) -> Point {
  proved require @shows(point)

  @transform.to_shared(point)
}

// The accuracy at the worst of some points of the image. It falls off away from the landmarks, and
// beside a stray one.
pub fn Alignment.accuracy(self, points: [Point]) -> Accuracy {
  // An alignment that couldn't be checked, or that misses by more than its tolerance, is poor.
  claim if not result.is_poor { @error is some(error) and error <= @tolerance }

  // So is one that's in doubt at any of the points, for being too far from the landmarks.
  claim if not result.is_poor and @error is some(error) {
    every point in points {
      max(error, 0.1 * @tolerance) * @transform.leverage(point).sqrt() <= @tolerance
    }
  }

  // So is one that's beside a stray landmark.
  claim if any point in points { @has_stray_nearest(point) } { result.is_poor }

  // Where a link may hold by itself, no more than the tolerance is allowed for the error.
  claim if not result.is_poor { result.reach <= @tolerance }

  overall = @overall_accuracy(points)
  miss = points.filter_map(point => @stray_miss_at(point)).max_by(miss => miss) else return overall
  Accuracy { reach: max(overall.reach, min(miss, longest_reach * @tolerance)), is_poor: true }
}

spec fn Alignment.has_stray_nearest(self, point: Point) -> Bool {
  any stray in @strays {
    every mark in @landmarks {
      point.distance_to(stray.image) <= point.distance_to(mark.image)
    }
  }
}

// The largest miss of the stray landmarks that are as near to a point of the image as any landmark.
fn Alignment.stray_miss_at(self, point: Point) -> F64? {
  claim if @has_stray_nearest(point) { result is not none }

  if @strays.is_empty() { return none }
  nearest =
    @landmarks.min_by(mark => point.distance_to(mark.image)) else panic("a fit has landmarks")
  least = point.distance_to(nearest.image)
  tied = @strays.filter(stray => is_at_most(point.distance_to(stray.image), least))
  tied.max_by(stray => stray.miss)?.miss
}

// The accuracy that follows from the error of all the landmarks together.
fn Alignment.overall_accuracy(self, points: [Point]) -> Accuracy {
  error = @error else return Accuracy { reach: @tolerance, is_poor: true }
  typical = max(error, least_error * @tolerance)
  var local_error = typical
  for point in points {
    local_error = max(local_error, typical * @transform.leverage(point).sqrt())
  }

  Accuracy {
    reach: min(local_error, longest_reach * @tolerance),
    is_poor: not (error <= @tolerance and local_error <= @tolerance),
  }
}

// A mapping that can shift, turn, scale, shear and mirror, fitted to landmarks by least squares.
import ./geometry { Point }
import ./registration { Landmark, Unfit }
import ./spread { Spread }

pub type Affine {
  image: Spread,
  shared_center: Point,
  per_x: Point,  // This is how far a shared point moves for one step along the image's x axis.
  per_y: Point,
}

pub fn Affine.fit(landmarks: [Landmark]) -> Affine {
  if landmarks.size < 3 { fail Unfit.too_few_landmarks }
  if not landmarks.all(mark => mark.is_in_range()) { fail Unfit.out_of_range }

  image = Spread.of(landmarks.map(mark => mark.image))
  shared = Spread.of(landmarks.map(mark => mark.shared))
  if image.is_flat() or shared.is_flat() { fail Unfit.landmarks_in_line }

  var per_x = Point { x: 0.0, y: 0.0 }, per_y = per_x
  for mark in landmarks {
    weight = image.solve(mark.image.minus(image.center))
    offset = mark.shared.minus(shared.center)
    per_x = per_x.plus(offset.times(weight.x))
    per_y = per_y.plus(offset.times(weight.y))
  }

  fit = Affine { image, shared_center: shared.center, per_x, per_y }
  if Spread.of(landmarks.map(mark => fit.to_shared(mark.image))).is_flat() {
    fail Unfit.landmarks_in_line
  }

  fit
}

pub fn Affine.to_shared(self, point: Point) -> Point {
  offset = point.minus(@image.center)
  @shared_center.plus(@per_x.times(offset.x)).plus(@per_y.times(offset.y))
}

pub fn Affine.leverage(self, point: Point) -> F64 { @image.leverage(point) }

// How far one of the fit's own landmarks is missed by a fit to all the others, which is exactly its
// residual over 1 - leverage. Returns none if the others define no fit.
pub fn Affine.leave_one_out(self, mark: Landmark) -> Point? {
  support = try @image.support(mark.image)
  @residual(mark).times(1.0 / support)
}

// Fitting again isn't needed. The residuals balance, so the other landmarks move the fit just as
// far as those left out were holding it back. Returns none if the others define no fit.
pub fn Affine.miss_without(self, mark: Landmark, fitted: [Landmark], left_out: [Size]) -> Point? {
  var others = @image, miss = @residual(mark)
  for at in left_out { others = try others.without(fitted[at].image) }
  for at in left_out {
    gone = fitted[at]
    miss = miss.plus(@residual(gone).times(others.pull(gone.image, mark.image)))
  }

  miss
}

fn Affine.residual(self, mark: Landmark) -> Point { @to_shared(mark.image).minus(mark.shared) }

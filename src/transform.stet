// A fitted mapping of either kind, and what fits to just some of its landmarks make of the others.
import ./affine { Affine }
import ./geometry { Point }
import ./perspective { Perspective }
import ./registration { Landmark, Mapping, Unfit }

// `refits` has the fit that leaves out each landmark in turn. They're slow, and needed twice.
pub type Transform = affine(Affine) | perspective(fit: Perspective, refits: List<Perspective?>)

pub fn Transform.fit(mapping: Mapping, landmarks: [Landmark]) -> Transform {
  claim if succeeds {
    every mark in landmarks { result.shows(mark.image) }
  }

  match mapping {
    :affine => :affine(Affine.fit(landmarks))
    :perspective => {
      fit = Perspective.fit(landmarks)
      :perspective(fit, List.filled_by(landmarks.size, at => refit(landmarks, [Size(at)])))
    }
  }
}

fn refit(landmarks: [Landmark], left_out: [Size]) -> Perspective? {
  var others = List<Landmark>()
  for at, mark in landmarks {
    if not left_out.has(at) {
      others.push(Landmark { image: mark.image, shared: mark.shared })
    }
  }

  Perspective.fit(others) catch Unfit(_) { none }
}

// Whether a point of the image is short of the horizon. An affine mapping has none.
pub fn Transform.shows(self, point: Point) -> Bool {
  match self {
    :affine(_) => true
    :perspective(fit, _) => fit.shows(point)
  }
}

pub fn Transform.to_shared(self, point: Point) -> Point {
  proved require @shows(point)

  match self {
    :affine(fit) => fit.to_shared(point)
    :perspective(fit, _) => fit.to_shared(point)
  }
}

// How much an error in the landmarks is magnified at a point, squared.
pub fn Transform.leverage(self, point: Point) -> F64 {
  match self {
    :affine(fit) => fit.leverage(point)
    :perspective(fit, _) => fit.leverage(point)
  }
}

// The fit's overall error: the root mean square of each landmark's miss by a fit to all the others,
// its own repeats included. It's none if any of those misses is.
pub fn Transform.error(self, fitted: [Landmark]) -> F64? {
  var squares = 0.0
  for at, mark in fitted {
    // An affine fit has a shorter formula for leaving out just one. It rounds differently from the
    // general one, which could tip an error that's just at the tolerance.
    miss = try match self {
      :affine(fit) => fit.leave_one_out(mark)
      :perspective(_, _) => @miss_without(mark, fitted, [at])
    }

    squares += miss.dot(miss)
  }

  (squares / F64(fitted.size)).sqrt()
}

// How far a landmark, which needn't be a fitted one, is missed by a fit that leaves out some of the
// fitted ones. It's none if the rest fix no mapping, or put a landmark on or beyond their horizon.
pub fn Transform.miss_without(
  self,
  mark: Landmark,
  fitted: [Landmark],
  left_out: [Size],
) -> Point? {
  match self {
    :affine(fit) => fit.miss_without(mark, fitted, left_out)
    :perspective(_, refits) => {
      others = try if left_out is [at] { refits[at] } else { refit(fitted, left_out) }
      if others.shows(mark.image) { others.to_shared(mark.image).minus(mark.shared) } else { none }
    }
  }
}

import random
import ./samples { is_close, outline, pairing, point, rectangle }
import ./views { PlainFit, View, jitter }

test "any view is found again, and so is its horizon" (seed: u32) {
  var rng = random.new(seed)
  view = View.draw(edit rng)
  fit = Perspective.fit(view.landmarks(edit rng, each(4, 5, 9), 0.0))
  for _ in 0..20 {
    spot = jitter(edit rng, 2000.0)
    expect fit.shows(view.shows(spot)) == (view.depth(spot) > 0.0)
    if view.depth(spot) > 0.0 {
      expect fit.to_shared(view.shows(spot)).distance_to(spot) < 1e-6
    }
  }

  vanishing_point = view.camera.shows(view.tilt.times(1.0 / view.tilt.dot(view.tilt)))
  expect not fit.shows(vanishing_point)
}

test "misplaced landmarks get the plain least-squares fit" (seed: u32) {
  var rng = random.new(seed)
  view = View.draw(edit rng)
  landmarks = view.landmarks(edit rng, each(5, 9), each(0.5, 10.0))
  (fit, plain) = (Perspective.fit(landmarks), PlainFit.of(landmarks))
  for mark in landmarks {
    expect fit.to_shared(mark.image).distance_to(plain.to_shared(mark.image)) < 1e-4
  }
}

test "leverage is how far a point moves when the landmarks are nudged" (seed: u32) {
  var rng = random.new(seed)
  view = View.draw(edit rng)
  (landmarks, spot) = (view.landmarks(edit rng, each(4, 8), 0.0), jitter(edit rng, 2000.0))
  if view.depth(spot) < 0.01 { return }
  var squares = 0.0
  for at in 0..landmarks.size {
    for nudge in [point(1, 0), point(0, 1)] {
      var nudged = copy landmarks
      nudged[at].shared = nudged[at].shared.plus(nudge.times(1e-4))
      moved = PlainFit.of(nudged).to_shared(view.shows(spot)).minus(spot).times(1e4)
      squares += moved.dot(moved) / 2.0
    }
  }

  expect is_close(Perspective.fit(landmarks).leverage(view.shows(spot)) / squares, 1.0, 1e-4)
}

test "a long, thin strip far from the origin is fitted as well" (seed: u32) {
  var rng = random.new(seed)
  (view, far) = (View.draw(edit rng), point(900_000_000, -900_000_000))
  spots = outline([(0, 0), (400, 0), (400, 1), (0, 1), (100, 0), (250, 1), (300, 0)])
  landmarks = pairing(spots.map(spot => view.shows(spot).times(1000.0).plus(far)), spots).landmarks
  fit = Perspective.fit(landmarks[..6])
  expect fit.to_shared(landmarks[6].image).distance_to(spots[6]) < 1e-6
}

test "it takes 4 to 100 landmarks" {
  curve = List.filled_by(each(0, 3, 4, 100, 101), at => point(at * 50, at * at))
  if curve.size is 4 | 100 {
    _ = Perspective.fit(pairing(curve, curve).landmarks)
  } else {
    expect Perspective.fit(pairing(curve, curve).landmarks) fails :perspective_count
  }
}

test "landmarks that fix no single mapping are refused" {
  good = outline([(0, 0), (9, 0), (9, 9), (0, 9), (3, 5)])
  bad = each(
    outline([(0, 0), (1, 1), (2, 2), (5, 5)]),
    outline([(0, 0), (4, 0), (9, 0), (0, 9)]),
    outline([(0, 0), (9, 0), (9, 9), (9, 0)]),
    outline([(0, 0), (2, 0), (4, 0), (9, 0), (0, 9)]),
    outline([(0, 0), (4, 0), (9, 0), (0, 9), (0, 9)]),
    outline([(7, 7), (7, 7), (7, 7), (7, 7)]),
  )
  expect Perspective.fit(pairing(bad, bad).landmarks) fails :no_single_mapping
  expect Perspective.fit(pairing(bad, good).landmarks) fails :no_single_mapping
  expect Perspective.fit(pairing(good[..bad.size], bad).landmarks) fails :no_single_mapping
}

test "a landmark that's out of range is refused" {
  far = rectangle(0, 0, 2_000_000_000, 2_000_000_000)
  expect Perspective.fit(pairing(far, rectangle(0, 0, 9, 9)).landmarks) fails :out_of_range
}

test "swapped corners, or one inside the others, put the horizon among the landmarks" {
  square = rectangle(0, 0, 9, 9)
  odd = outline(each([(9, 0), (0, 0), (9, 9), (0, 9)], [(0, 0), (9, 0), (2, 3), (0, 9)]))
  expect Perspective.fit(pairing(square, odd).landmarks) fails :beyond_horizon
  expect Perspective.fit(pairing(odd, square).landmarks) fails :beyond_horizon
}

test "a landmark from behind the lens is beyond the horizon" (seed: u32) {
  var rng = random.new(seed)
  view = View { ..View.draw(edit rng), tilt: Point { x: 0.002, y: 0.001 } }
  behind = point(-900, -300).plus(jitter(edit rng, 300.0))
  landmarks =
    view.landmarks(edit rng, each(4, 9), 0.0) + pairing([view.shows(behind)], [behind]).landmarks
  expect Perspective.fit(landmarks) fails :beyond_horizon
}

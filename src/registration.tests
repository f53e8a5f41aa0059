import random
import ./samples { grid, is_close, outline, pairing, point, rectangle, shifted, sloppy }
import ./sketches { Camera, Marking, Sketch }

type Factor = Int where -5 <= it <= 5

test "any affine mapping is found again" (a: Factor, b: Factor, c: Factor, d: Factor, shift: i16) {
  image = outline([(0, 0), (90, 5), (100, 80), (10, 70), (40, 30), (500, -300)])
  shared = image.map(p => point(a, c).times(p.x).plus(point(b, d).times(p.y)).plus(point(shift, 7)))
  registration = pairing(image[..5], shared[..5])
  if a * d == b * c {
    expect Alignment.fit(registration) fails :landmarks_in_line
    return
  }

  fit = Alignment.fit(registration)
  found = fit.to_shared(image[5])
  expect is_close(found.x, shared[5].x) and is_close(found.y, shared[5].y)
  expect fit.error is some(error) and is_close(error, 0.0)
}

test "the error is the miss of fits that each leave out a landmark" (noise: [(Factor, Factor); 5]) {
  image = outline([(0, 0), (900, 50), (1000, 800), (100, 700), (400, 300)])
  registration =
    pairing(image, List.filled_by(5, at => image[at].plus(point(noise[at].0, noise[at].1))))
  var squares = 0.0
  for at, mark in registration.landmarks {
    var others = copy registration
    _ = others.landmarks.remove(at)
    miss = Alignment.fit(others).to_shared(mark.image).minus(mark.shared)
    squares += miss.dot(miss)
  }

  expect Alignment.fit(registration).error is some(error)
    and is_close(error, (squares / 5.0).sqrt())
}

test "a misplaced landmark makes the alignment poor, unless the tolerance allows for it" {
  middle = [point(500, 500)]
  expect Alignment.fit(shifted(30)).accuracy(middle) == Accuracy { reach: 0.2, is_poor: false }
  expect Alignment.fit(sloppy()).accuracy(middle).is_poor
  expect not Alignment.fit(Registration { ..sloppy(), tolerance: 5.0 }).accuracy(middle).is_poor
}

test "landmarks that can't check each other are poor, however well they fit" {
  image = outline([(0, 0), (100, 0), (0, 100), (50, 0)])[..each(3, 4)].map(p => p)
  fit = Alignment.fit(pairing(image, image))
  expect fit.error is none
  expect fit.accuracy([point(10, 10)]) == Accuracy { reach: 2.0, is_poor: true }
}

// A landmark is listed again, perhaps with one of its two positions measured afresh.
type Repeat = same(u8) | new_image(u8, Factor) | new_shared(u8, Factor)

fn Repeat.among(self, landmarks: [Landmark]) -> Landmark {
  (choice, image, shared) = match self {
    :same(at) => (at, 0, 0)
    :new_image(at, by) => (at, by, 0)
    :new_shared(at, by) => (at, 0, by)
  }

  mark = landmarks[Int(choice) % landmarks.size]
  Landmark {
    name: "again",
    image: mark.image.plus(point(image, 0)),
    shared: mark.shared.plus(point(0, shared)),
  }
}

test "listing landmarks again never makes an alignment look better" (
  noise: [(Factor, Factor); 5],
  repeats: List<Repeat>,
) {
  image = outline([(0, 0), (900, 50), (1000, 800), (100, 700), (400, 300)])
  shared = List.filled_by(5, at => image[at].plus(point(noise[at].0, noise[at].1)))
  once = pairing(image[..each(3, 4, 5)], shared)
  landmarks = once.landmarks + repeats.map(repeat => repeat.among(once.landmarks))
  (plain, padded) = (Alignment.fit(once).error, Alignment.fit(Registration { landmarks }).error)
  expect (padded is none) == (plain is none)
  if plain is some(least) and padded is some(error) { expect error >= least }
}

test "a position of -0 repeats one of 0" {
  three = outline([(0, 0), (100, 0), (0, 100)])
  signed = [Point { x: -0.0, y: -0.0 }, Point { x: 100.0, y: -0.0 }, Point { x: -0.0, y: 100.0 }]
  expect Alignment.fit(pairing(three + signed, three + signed)).error is none
}

test "a landmark that's missed by just twice the tolerance isn't stray" {
  var registration = grid(0)
  at = each(0..35)
  registration.landmarks[at].shared.x += 4.0
  expect Alignment.fit(registration).strays == []
  registration.landmarks[at].shared.x += 0.001
  expect Alignment.fit(registration).strays.map(stray => stray.number) == [at + 1]
}

test "a stray landmark is missed as far however often it's listed" {
  var registration = grid(8)
  repeats = each(1, 100)
  registration.landmarks.grow_by(repeats, registration.landmarks[17])

  // A hundred of them drag the fit away from the other landmarks, which are then stray too.
  strays = Alignment.fit(registration).strays.filter(stray => stray.image == point(180, 120))
  expect strays.size == 1 + repeats and strays.all(stray => is_close(stray.miss, 8.0))
}

test "rounding doesn't break a tie with a stray landmark" {
  var registration = grid(8)
  for edit mark in registration.landmarks { mark.image = mark.image.times(0.01) }
  halfway = Point { x: each(1.5, 2.1), y: each(0.9, 1.5) }
  expect Alignment.fit(registration).accuracy([halfway]).is_poor
}

test "a stray landmark widens the search though another can't be checked" {
  image = outline([(0, 0), (100, 0), (200, 0), (300, 0), (400, 0), (200, 100)])
  var registration = pairing(image, image)
  registration.landmarks[2].shared.x += 7.0
  fit = Alignment.fit(registration)
  expect fit.error is none and is_close(fit.accuracy([point(200, 10)]).reach, 7.0)
  expect fit.accuracy([point(200, 90)]) == Accuracy { reach: 2.0, is_poor: true }
}

test "landmarks in one corner say little about the far side" {
  fit = Alignment.fit(pairing(rectangle(0, 0, 20, 20), rectangle(0, 0, 20, 20)))
  expect not fit.accuracy([point(30, 30)]).is_poor
  expect fit.accuracy([point(30, 30), point(9000, 9000)]) == Accuracy { reach: 10.0, is_poor: true }
}

// How far a point moves for errors of 1 in the landmarks, found by moving each one and fitting
// again.
fn sway(registration: Registration, spot: Point) -> F64 {
  var squares = 0.0
  for at in 0..registration.landmarks.size {
    var nudged = copy registration
    nudged.landmarks[at].shared.x += 1.0
    moved = Alignment.fit(nudged).to_shared(spot).minus(Alignment.fit(registration).to_shared(spot))
    squares += moved.dot(moved)
  }

  squares.sqrt()
}

test "an outline is as poorly aligned as the corner that the landmarks hold least" (
  noise: [(Factor, Factor); 5],
  corners: [(i8, i8); 3],
) {
  image = outline([(0, 0), (90, 35), (100, 80), (10, 30), (40, 30)])
  shared = List.filled_by(5, at => image[at].plus(point(noise[at].0, noise[at].1).times(0.1)))
  registration = pairing(image, shared)
  points = corners.map(((x, y)) => point(x, y).times(8.0))
  fit = Alignment.fit(registration)
  var worst = 1.0
  for spot in points { worst = max(worst, sway(registration, spot)) }
  error = max(fit.error else panic("five landmarks check each other"), 0.2) * worst
  expect fit.accuracy(points).is_poor == (error > 2.0)
  expect is_close(fit.accuracy(points).reach, min(error, 10.0))
}

test "registrations that define no mapping are refused" {
  square = rectangle(0, 0, 9, 9)
  line = outline([(0, 0), (1, 1), (2, 2), (5, 5)])
  expect Alignment.fit(pairing(square[..2], square)) fails :too_few_landmarks
  expect Alignment.fit(pairing(line, square)) fails :landmarks_in_line
  expect Alignment.fit(pairing(square, line)) fails :landmarks_in_line
  expect Alignment.fit(pairing(square, [
    square[1],
    square[0],
    square[2],
    square[3],
  ])) fails :landmarks_in_line
  expect Alignment.fit(shifted(2_000_000_000)) fails :out_of_range
  expect Alignment.fit(Registration {
    ..shifted(0),
    tolerance: each(0.0, -1.0, F64.infinity()),
  }) fails :bad_tolerance
}

test "any view of a square of landmarks is fitted as its formulas say" (seed: u32) {
  var rng = random.new(seed)
  (camera, marking) = (Camera.draw(edit rng), Marking.draw(edit rng))
  spots = Sketch.draw(edit rng).outline
  fit = Alignment.fit(marking.registration(camera))
  for spot in spots {
    miss = fit.to_shared(camera.shows(spot)).minus(marking.places(spot))
    expect is_close(miss.x, 0.0) and is_close(miss.y, 0.0)
  }

  (found, expected) = (fit.accuracy(spots.map(spot => camera.shows(spot))), marking.accuracy(spots))
  expect found.is_poor == expected.is_poor and is_close(found.reach, expected.reach)
}

import ./samples { is_close, outline, point, rectangle, shifted, sloppy }

fn pairing(image: [Point], shared: [Point]) -> Registration {
  Registration {
    landmarks: List.filled_by(image.size, at => Landmark { image: image[at], shared: shared[at] }),
  }
}

type Factor = Int where -5 <= it <= 5

test "any affine mapping is found again" (a: Factor, b: Factor, c: Factor, d: Factor, shift: i16) {
  image = outline([(0, 0), (90, 5), (100, 80), (10, 70), (40, 30), (500, -300)])
  shared = image.map(p => point(a, c).times(p.x).plus(point(b, d).times(p.y)).plus(point(shift, 7)))
  registration = pairing(image[..5], shared[..5])
  if a * d == b * c {
    expect Alignment.fit(registration) fails :landmarks_in_line
    return
  }

  fit = Alignment.fit(registration)
  found = fit.to_shared(image[5])
  expect is_close(found.x, shared[5].x) and is_close(found.y, shared[5].y)
  expect fit.error is some(error) and is_close(error, 0.0)
}

test "the error is the miss of fits that each leave out a landmark" (noise: [(Factor, Factor); 5]) {
  image = outline([(0, 0), (900, 50), (1000, 800), (100, 700), (400, 300)])
  registration =
    pairing(image, List.filled_by(5, at => image[at].plus(point(noise[at].0, noise[at].1))))
  var squares = 0.0
  for at, mark in registration.landmarks {
    var others = copy registration
    _ = others.landmarks.remove(at)
    miss = Alignment.fit(others).to_shared(mark.image).minus(mark.shared)
    squares += miss.dot(miss)
  }

  expect Alignment.fit(registration).error is some(error)
    and is_close(error, (squares / 5.0).sqrt())
}

test "a misplaced landmark makes the alignment poor, unless the tolerance allows for it" {
  middle = [point(500, 500)]
  expect Alignment.fit(shifted(30)).accuracy(middle) == Accuracy { reach: 0.2, is_poor: false }
  expect Alignment.fit(sloppy()).accuracy(middle).is_poor
  expect not Alignment.fit(Registration { ..sloppy(), tolerance: 5.0 }).accuracy(middle).is_poor
}

test "landmarks that can't check each other are poor, however well they fit" {
  image = outline([(0, 0), (100, 0), (0, 100), (50, 0)])[..each(3, 4)].map(p => p)
  fit = Alignment.fit(pairing(image, image))
  expect fit.error is none
  expect fit.accuracy([point(10, 10)]) == Accuracy { reach: 2.0, is_poor: true }
}

test "landmarks in one corner say little about the far side" {
  fit = Alignment.fit(pairing(rectangle(0, 0, 20, 20), rectangle(0, 0, 20, 20)))
  expect not fit.accuracy([point(30, 30)]).is_poor
  expect fit.accuracy([point(30, 30), point(9000, 9000)]) == Accuracy { reach: 10.0, is_poor: true }
}

test "registrations that define no mapping are refused" {
  square = rectangle(0, 0, 9, 9)
  line = outline([(0, 0), (1, 1), (2, 2), (5, 5)])
  expect Alignment.fit(pairing(square[..2], square)) fails :too_few_landmarks
  expect Alignment.fit(pairing(line, square)) fails :landmarks_in_line
  expect Alignment.fit(pairing(square, line)) fails :landmarks_in_line
  expect Alignment.fit(pairing(square, [
    square[1],
    square[0],
    square[2],
    square[3],
  ])) fails :landmarks_in_line
  expect Alignment.fit(shifted(2_000_000_000)) fails :out_of_range
  expect Alignment.fit(Registration {
    ..shifted(0),
    tolerance: each(0.0, -1.0, F64.infinity()),
  }) fails :bad_tolerance
}

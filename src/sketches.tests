// Draws surveys of slanted, concave and knotted outlines, in turned, sheared and mirrored images.
//
// The landmarks are the corners of a square about the origin, so where a fit puts each point, and
// how sure that is, have short formulas that don't need the library.
import random { Rng }
import ./geometry { Point }
import ./registration { Accuracy, Landmark, Registration }
import ./samples { outline, point }

// Each of these fills a square of 20: a box, a wedge, an arch, a bow tie and a hairline.
const forms: List<List<(Int, Int)>> = [
  [(0, 0), (20, 0), (20, 20), (0, 20)],
  [(0, 0), (20, 3), (18, 20), (1, 14)],
  [(0, 0), (7, 0), (10, 9), (13, 0), (20, 0), (17, 20), (3, 20)],
  [(0, 0), (20, 20), (20, 0), (0, 20)],
  [(0, 0), (1, 0), (20, 20), (19, 20)],
]

pub fn pick<T: Copy>(edit rng: Rng, choices: [T]) -> T { choices[rng.below(choices.size)] }

// The outline is where the damage really is.
pub data Sketch { kind: Text, outline: List<Point> }

// These lie along one short strip, so that most overlap some others.
pub fn Sketch.draw(edit rng: Rng) -> Sketch {
  corner = point(rng.below(6) * 45, rng.below(2) * 15)
  (wide, tall) = (pick(edit rng, [1, 3, 5, 8, 12]), pick(edit rng, [4, 5]))
  form = pick(edit rng, forms).map(((x, y)) => point(x * wide, y * tall).plus(corner))
  Sketch { kind: ["stain", "stain", "Stain", "STAIN", "crack"][rng.below(5)], outline: form }
}

// How an image shows the object.
pub data Camera { per_x: Point, per_y: Point, origin: Point }

pub fn Camera.draw(edit rng: Rng) -> Camera {
  turn = rng.float() * 7.0
  slant = turn + pick(edit rng, [1.57, 1.2, -1.57])
  Camera {
    per_x: Point { x: turn.cos(), y: turn.sin() }.times(1.0 + rng.float() * 4.0),
    per_y: Point { x: slant.cos(), y: slant.sin() }.times(1.0 + rng.float() * 4.0),
    origin: point(rng.below(5000), rng.below(5000)),
  }
}

pub fn Camera.shows(self, spot: Point) -> Point {
  @origin.plus(@per_x.times(spot.x)).plus(@per_y.times(spot.y))
}

// All the landmarks are misplaced by `shift`, and the fourth by a further `slip`.
pub data Marking { side: F64, shift: Point, slip: F64, has_fourth: Bool }

pub fn Marking.draw(edit rng: Rng) -> Marking {
  good = Marking { side: 2000.0, shift: point(0, 0), slip: 0.0, has_fourth: true }
  match rng.below(12) {
    0 => Marking { ..good, shift: point(70, 10) }
    1 => Marking { ..good, slip: 1.5 }
    2 => Marking { ..good, slip: 4.0 }
    3 => Marking { ..good, side: 23.45 }
    4 => Marking { ..good, has_fourth: false }
    else => good
  }
}

pub fn Marking.registration(self, camera: Camera) -> Registration {
  var landmarks = outline([(-1, -1), (1, -1), (-1, 1), (1, 1)]).map(direction => {
    corner = direction.times(@side / 2.0)
    Landmark { image: camera.shows(corner), shared: corner.plus(@shift) }
  })

  if @has_fourth { landmarks[3].shared.x += @slip } else { landmarks.truncate(3) }
  Registration { landmarks }
}

pub fn Marking.places(self, spot: Point) -> Point {
  pull = 0.25 + (spot.x + spot.y) / (2.0 * @side)
  spot.plus(@shift).plus(Point { x: @slip * pull, y: 0.0 })
}

pub fn Marking.accuracy(self, spots: [Point]) -> Accuracy {
  if not @has_fourth { return Accuracy { reach: 2.0, is_poor: true } }
  var growth = 1.0
  for spot in spots {
    growth = max(growth, (0.25 + spot.dot(spot) / (@side * @side)).sqrt())
  }

  error = max(@slip, 0.2) * growth
  Accuracy { reach: min(error, 10.0), is_poor: error > 2.0 }
}

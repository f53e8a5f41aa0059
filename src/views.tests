// Draws slanted views of a panel of 400 by 300, and has a slow, plain perspective fit for them.
import random { Rng }
import ./geometry { Point }
import ./registration { Landmark }
import ./samples { outline, point }
import ./sketches { Camera }

pub data View { camera: Camera, tilt: Point }

// In the steepest of these, one corner is nine times as far from the lens as another.
pub fn View.draw(edit rng: Rng) -> View {
  turn = rng.float() * 7.0
  tilt = Point { x: turn.cos(), y: turn.sin() }.times(rng.float() * 0.8 / 250.0)
  View { camera: Camera.draw(edit rng), tilt }
}

// This is 1 at the panel's center. What's behind the lens would show beyond the horizon.
pub fn View.depth(self, spot: Point) -> F64 { 1.0 + @tilt.dot(spot.minus(point(200, 150))) }

pub fn View.shows(self, spot: Point) -> Point {
  @camera.shows(spot.minus(point(200, 150)).times(1.0 / @depth(spot)))
}

pub fn jitter(edit rng: Rng, most: F64) -> Point {
  Point { x: rng.float() - 0.5, y: rng.float() - 0.5 }.times(2.0 * most)
}

// Up to nine landmarks, with no three in a line. Each is misplaced by up to `noise` along each
// axis.
pub fn View.landmarks(self, edit rng: Rng, count: Int, noise: F64) -> List<Landmark> {
  corners = outline([(0, 0), (400, 0), (400, 300), (0, 300)])
  inner = outline([(190, 40), (230, 270), (30, 130), (360, 180), (160, 160)])
  (corners + inner)[..count].map(spot => {
    Landmark { image: @shows(spot), shared: spot.plus(jitter(edit rng, noise)) }
  })
}

// The textbook's eight numbers, for image points that are counted in thousands from `origin`.
pub data PlainFit { origin: Point, terms: [F64; 8] }

pub fn PlainFit.to_shared(self, image: Point) -> Point {
  (p, t) = (image.minus(@origin).times(0.001), @terms)
  Point { x: t[0] * p.x + t[1] * p.y + t[2], y: t[3] * p.x + t[4] * p.y + t[5] }.times(
    100.0 / (t[6] * p.x + t[7] * p.y + 1.0)
  )
}

// Solves the equations with their denominators multiplied out, and then takes Gauss-Newton steps in
// all eight numbers, with slopes found by nudging each one.
pub fn PlainFit.of(landmarks: [Landmark]) -> PlainFit {
  origin = landmarks[0].image
  var rows = List<[F64; 9]>()
  for mark in landmarks {
    (p, s) = (mark.image.minus(origin).times(0.001), mark.shared.times(0.01))
    rows.push([p.x, p.y, 1.0, 0.0, 0.0, 0.0, -s.x * p.x, -s.x * p.y, s.x])
    rows.push([0.0, 0.0, 0.0, p.x, p.y, 1.0, -s.y * p.x, -s.y * p.y, s.y])
  }

  var fit = PlainFit { origin, terms: solve(rows) }
  for _ in 0..20 {
    for at, miss in fit.misses(landmarks) { rows[at][8] = miss }
    for term in 0..8 {
      var more = copy fit, less = copy fit
      more.terms[term] += 1e-6
      less.terms[term] -= 1e-6
      below = less.misses(landmarks)
      for at, above in more.misses(landmarks) { rows[at][term] = (above - below[at]) / 2e-6 }
    }

    for term, step in solve(rows) { fit.terms[term] -= step }
  }

  fit
}

fn PlainFit.misses(self, landmarks: [Landmark]) -> List<F64> {
  misses = landmarks.map(mark => @to_shared(mark.image).minus(mark.shared))
  misses.map(miss => miss.x) + misses.map(miss => miss.y)
}

// The least-squares solution of some equations, each of which ends with its right side.
fn solve(rows: [[F64; 9]]) -> [F64; 8] {
  var normal = [[0.0; 9]; 8], solution = [0.0; 8]
  for i in 0..8 {
    for j in 0..9 { normal[i][j] = rows.sum(row => row[i] * row[j]) }
  }

  for pivot in 0..8 {
    for i in 0..8 {
      if i == pivot { continue }
      factor = normal[i][pivot] / normal[pivot][pivot]
      for j in 0..9 { normal[i][j] -= factor * normal[pivot][j] }
    }
  }

  for i in 0..8 { solution[i] = normal[i][8] / normal[i][i] }
  solution
}

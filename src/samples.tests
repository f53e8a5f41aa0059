// Sample values that several modules' tests share.
import ./geometry { Point }
import ./registration { Landmark, Registration }

pub fn point(x: Int, y: Int) -> Point { Point { x: F64(x), y: F64(y) } }

pub fn outline(corners: [(Int, Int)]) -> List<Point> { corners.map(((x, y)) => point(x, y)) }

pub fn rectangle(left: Int, low: Int, right: Int, high: Int) -> List<Point> {
  outline([(left, low), (right, low), (right, high), (left, high)])
}

pub fn is_close(a: F64, b: F64, within: F64 = 1e-6) -> Bool { (a - b).abs() <= within }

// Four landmarks, for an image in which everything is `shift` to the right of its shared place.
pub fn shifted(shift: Int) -> Registration {
  Registration {
    landmarks: rectangle(0, 0, 1000, 1000)
      .map(corner => Landmark { image: corner.plus(point(shift, 0)), shared: corner }),
  }
}

// One landmark is misplaced by 4, which is twice the tolerance.
pub fn sloppy() -> Registration {
  var registration = shifted(0)
  registration.landmarks[2].image.x += 4.0
  registration
}

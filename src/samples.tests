// Sample values that several modules' tests share.
import ./geometry { Point }

pub fn point(x: Int, y: Int) -> Point { Point { x: F64(x), y: F64(y) } }

pub fn outline(corners: [(Int, Int)]) -> List<Point> { corners.map(((x, y)) => point(x, y)) }

pub fn rectangle(left: Int, low: Int, right: Int, high: Int) -> List<Point> {
  outline([(left, low), (right, low), (right, high), (left, high)])
}

pub fn is_close(a: F64, b: F64, within: F64 = 1e-6) -> Bool { (a - b).abs() <= within }

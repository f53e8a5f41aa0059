import math { tau }
import random
import ./exact
import ./samples { is_close, outline, point, rectangle }

fn shape(points: [Point]) -> Shape { Shape.of(points) else panic("the sample encloses something") }

test "a concave outline has its exact area, whichever way it's drawn" {
  corner = outline([(0, 0), (10, 0), (10, 2), (2, 2), (2, 10), (0, 10)])
  expect is_close(shape(corner).area, 36.0)
  expect is_close(shape(corner.reversed()).area, 36.0)
  expect is_close(shape(corner + [corner[0]]).area, 36.0)
}

test "an outline that crosses itself holds all that it winds around" {
  expect is_close(shape(outline([(0, 0), (10, 10), (0, 10), (10, 0)])).area, 50.0)
  expect is_close(shape(rectangle(0, 0, 4, 4) + rectangle(0, 0, 4, 4)).area, 16.0)
}

test "points that enclose nothing, or are out of range, make no shape" {
  expect Shape.of([]) is none
  expect Shape.of(outline([(1, 1), (1, 1), (1, 1)])) is none
  expect Shape.of(outline([(0, 0), (5, 5)])) is none
  expect Shape.of(outline([(0, 0), (1, 3), (7, 21)])) is none
  expect Shape.of(outline([(0, 0), (1, 0), (0, 2_000_000_000)])) is none
  expect Shape.of(rectangle(0, 0, 1, 1) + [Point { x: F64.infinity(), y: 0.0 }]) is none
}

test "reach joins hairlines that just miss each other" {
  (first, second) = (shape(rectangle(0, 0, 500, 1)), shape(rectangle(0, 2, 500, 3)))
  expect first.share_near(second, 0.0) == 0.0
  expect is_close(first.share_near(second, 2.0), 1.0)
}

test "the nearly level arm of a tall crack is measured along its length" {
  crack = shape(outline([(0, 0), (1000, 9), (1000, 10), (1, 1), (1, 1000), (0, 1000)]))
  expect is_close(crack.share_near(shape(rectangle(750, 0, 1000, 20)), 0.0), 0.125, within: 0.005)
}

test "a flat shape is measured as finely as a tall one" {
  share = shape(rectangle(0, 0, 14, 3)).share_near(shape(rectangle(0, 0, 11, 1)), 1.0)
  expect is_close(share, 24.0 / 42.0, within: 0.01)
}

type Place = Int where 0 <= it <= 20
type Length = Int where 1 <= it <= 20
type Reach = Int where 0 <= it <= 3
data Patch { x: Place, y: Place, width: Length, height: Length }

fn turned(points: [Point], angle: F64) -> List<Point> {
  points.map(p => Point {
    x: p.x * angle.cos() - p.y * angle.sin(),
    y: p.x * angle.sin() + p.y * angle.cos(),
  })
}

fn Patch.outline(self) -> List<Point> { rectangle(@x, @y, @x + @width, @y + @height) }

fn Patch.turned(self, angle: F64) -> Shape { shape(turned(@outline(), angle)) }

fn exact_share(a: Patch, b: Patch, reach: Int) -> F64 {
  width = min(a.x + a.width, b.x + b.width + reach) - max(a.x, b.x - reach)
  height = min(a.y + a.height, b.y + b.height + reach) - max(a.y, b.y - reach)
  F64(max(width, 0) * max(height, 0)) / F64(a.width * a.height)
}

test "a share is within 2% of the exact one" (a: Patch, b: Patch, reach: Reach) {
  (first, second) = (a.turned(0.0), b.turned(0.0))
  share = exact_share(a, b, reach)
  expect is_close(first.share_near(second, F64(reach)), share, within: 0.02)
  expect share == 0.0 or first.may_touch(second, F64(reach))
}

test "turning both shapes doesn't change their share" (a: Patch, b: Patch, turn: u8) {
  angle = tau * F64(turn) / 256.0
  share = a.turned(angle).share_near(b.turned(angle), 0.0)
  expect is_close(share, exact_share(a, b, 0), within: 0.02)
}

test "a point is near if it's inside or in reach" (a: Patch, x: Place, y: Place, reach: Reach) {
  expect a.turned(0.0).is_near(point(x, y), F64(reach))
    == (a.x - reach <= x <= a.x + a.width + reach and a.y - reach <= y <= a.y + a.height + reach)
}

// These may cross themselves, and have level edges and spikes that enclose nothing.
type Corners = List<(Place, Place)> where 3 <= it.size <= 8
type Turn = Int where 0 <= it <= 7

fn drawn(corners: Corners, turn: Turn) -> List<Point> {
  turned(corners.map(((x, y)) => point(x, y)), tau * F64(turn) / 16.0)
}

fn placed(corners: Corners, turn: Turn, origin: Point) -> Shape? {
  Shape.of(drawn(corners, turn).map(p => p.plus(origin)))
}

// Measures every row, with no help from the quick estimate.
fn plain_share(own: Shape, other: Shape, reach: F64) -> F64 {
  var inside = Sweep { reach: 0.0 }, around = Sweep { reach }, near = [0.0; band_count]
  row_ends = own.sudden_changes(own.edges, other, reach) + own.row_ends
  own.bounds.each_row(own.edges, row_ends, (y, height) => {
    inside.move_to(own.edges, y)
    around.move_to(other.edges, y)
    near[own.bounds.band_at(y)] += height * common_length(inside.spans, around.spans)
  })

  List.filled_by(band_count, at => min(near[at], own.bands[at].area)).sum() / own.area
}

test "the quick estimate is never too low, and skipping rows changes no share" (
  a: Corners,
  b: Corners,
  reach: Reach,
  turn: Turn,
) {
  origin = point(each(0, 900_000_000), 0)
  own = placed(a, turn, origin) else return
  other = placed(b, turn, origin) else return
  share = plain_share(own, other, F64(reach) / 2.0)
  expect own.most_share_near(other, F64(reach) / 2.0) >= share
  expect own.share_near(other, F64(reach) / 2.0) == share
}

test "the quick estimate counts a spike, and sees through the bounds of neighbors" {
  spiked = shape(outline([(0, 0), (9, 0), (9, 5), (90, 5), (9, 5), (9, 99), (0, 99)]))
  expect shape(rectangle(50, 4, 60, 6)).most_share_near(spiked, 1.0) >= 1.0

  crack = outline([(0, 0), (50, 50), (100, 0), (100, 1), (50, 51), (0, 1)])
  beside = shape(crack.map(p => p.plus(point(0, 10))))
  expect shape(crack).may_touch(beside, 0.4) and shape(crack).most_share_near(beside, 0.4) < 0.01
  expect shape(rectangle(0, 0, 20, 20)).most_share_near(shape(rectangle(20, 0, 40, 20)), 0.4) < 0.05
}

test "the exact figures agree with those for rectangles" (a: Patch, b: Patch, reach: Reach) {
  expect is_close(exact.area(a.outline()), F64(a.width * a.height))
  expect is_close(exact.share(a.outline(), b.outline(), F64(reach)), exact_share(a, b, reach))
  expect is_close(
    exact.share(turned(a.outline(), 1.0), turned(b.outline(), 1.0), 0.0),
    exact_share(a, b, 0),
  )
}

test "any outline's area and share are close to the exact ones" (
  a: Corners,
  b: Corners,
  reach: Reach,
  turn: Turn,
) {
  (first, second) = (drawn(a, turn), drawn(b, turn))
  area = exact.area(first)
  expect (Shape.of(first) is none) == is_close(area, 0.0)
  own = Shape.of(first) else return
  other = Shape.of(second) else return
  share = exact.share(first, second, F64(reach) / 2.0)
  expect is_close(own.area, area)
  expect is_close(own.share_near(other, F64(reach) / 2.0), share, within: 0.02)
  expect is_close(share, 0.0) or own.may_touch(other, F64(reach) / 2.0)
}

test "a point is near any outline just where it exactly is" (corners: Corners, reach: Reach) {
  points = drawn(corners, 0)
  own = Shape.of(points) else return
  for x in -2..22 {
    for y in -2..22 {
      // No boundary passes through such a point, so rounding can't put it on either side.
      spot = point(x, y).plus(Point { x: 0.5, y: 0.5123 })
      expect own.is_near(spot, F64(reach) / 2.0) == exact.is_near(points, spot, F64(reach) / 2.0)
    }
  }
}

fn expect_exact_share(own: [Point], other: [Point], reach: F64) {
  expect is_close(
    shape(own).share_near(shape(other), reach),
    exact.share(own, other, reach),
    within: 0.005,
  )
}

test "a bar across a triangle's base is measured to its very edges" {
  expect_exact_share(outline([(0, 0), (640, 0), (0, 640)]), rectangle(0, 6, 640, 24), 0.4)
}

test "a small shape with a long spike is measured where it meets the other" {
  spiked = drawn([(1, 0), (0, 0), (0, 7), (0, 1)], 6)
  expect_exact_share(spiked, drawn([(9, 10), (1, 0), (0, 0)], 6), 0.0)
}

test "a comb's teeth can't slip between the rows" {
  (root, tip) = each((-5, 650), (15, 620))
  var comb: List<(Int, Int)> = [(root - 5, 0)]
  for y in 0..640 by 10 {
    comb.extend([(root, y - 4), (tip, y - 4), (tip, y + 4), (root, y + 4)])
  }

  comb.push((root - 5, 640))
  teeth = outline(each(comb, comb.map(((x, y)) => (y, x))))
  hairline = outline([(0, 0), (1, 0), (640, 640), (639, 640)])
  expect_exact_share(each(rectangle(0, 0, 640, 640), hairline), teeth, each(0.0, 0.4))
}

test "a small knot has its exact area" {
  knot = each(
    drawn([(2, 1), (2, 2), (19, 0), (1, 2)], 2),
    outline([(0, 0), (1, 1), (1, 64), (1, 1), (0, 1), (1, 0)]),
  )
  expect is_close(shape(knot).area, exact.area(knot))
}

// Shares are added up, so an error that's small beside the whole needn't be harmless.
test "any crumb's share of a large shape is right to a fiftieth of itself" (
  corners: Corners,
  reach: Reach,
  turn: Turn,
  height: u8,
) {
  large = rectangle(-40, -40, 40, 40 + 5 * Int(height))
  crumb = Shape.of(drawn(corners, turn)) else return
  share = exact.share(large, drawn(corners, turn), F64(reach) / 2.0)
  expect is_close(shape(large).share_near(crumb, F64(reach) / 2.0), share, within: share / 50.0)
}

test "the margin around a thin crumb is measured finely too" {
  (large, crumb) = (rectangle(-40, -40, 40, 40), drawn([(20, 7), (17, 4), (17, 0), (14, 0)], 5))
  share = exact.share(large, crumb, 1.0)
  expect is_close(shape(large).share_near(shape(crumb), 1.0), share, within: share / 50.0)
}

type Strings = Int where 1 <= it <= 60
type BeadSize = Int where 1 <= it <= 10

test "a pattern is measured rightly, however it falls among the rows" (
  strings: Strings,
  size: BeadSize,
  offset: Place,
) {
  // One outline goes out along the top of each string of beads, and back along the bottom.
  (half_width, count) = (7 * size, 90 / size)
  var corners = List<(Int, Int)>()
  for string in 0..strings {
    y = 20 * string + 10 + offset
    for step in 0..2 * count { corners.push((step * half_width, y + step % 2 * size)) }
    for step in reverse 0..=2 * count { corners.push((step * half_width, y - step % 2 * size)) }
  }

  share = F64(strings * count * 2 * half_width * size) / F64(1280 * 1280)
  measured = shape(rectangle(0, 0, 1280, 1280)).share_near(shape(outline(corners)), 0.0)
  expect is_close(measured, share, within: 0.02)
}

type Steps = Int where 100 <= it <= 600
type Width = Int where 1 <= it <= 8

// A finely traced crack, which runs level and may then bend upright. If it's narrow, its sides
// cross.
data Crack { steps: Steps, width: Width, offset: Place, is_bent: Bool, seed: u8 }

fn Crack.outline(self) -> List<Point> {
  var rng = random.new(@seed), sides = [List<Point>(), List<Point>()]
  for step in 0..@steps {
    for at, edit side in sides {
      aside = F64(@offset) / 2.0 + F64(at * @width) + 3.0 * rng.float()
      side.push(
        if @is_bent and step > @steps / 2 {
          Point { x: F64(@steps + 20) - aside, y: F64(2 * step - @steps + 20) }
        } else {
          Point { x: F64(2 * step), y: aside }
        }
      )
    }
  }

  sides[0] + sides[1].reversed()
}

fn with_axes_swapped(points: [Point]) -> List<Point> { points.map(p => Point { x: p.y, y: p.x }) }

test "a finely traced crack has the same area and shares, whichever way it runs" (
  a: Crack,
  b: Crack,
  reach: Reach,
) {
  set_time_limit(120s)
  (own, other) = (shape(a.outline()), shape(b.outline()))
  (upright, other_upright) =
    (shape(with_axes_swapped(a.outline())), shape(with_axes_swapped(b.outline())))
  share = own.share_near(other, F64(reach))
  expect is_close(own.area, upright.area)
  expect is_close(share, upright.share_near(other_upright, F64(reach)), within: 0.02)
  expect_as_accurate(own, other, F64(reach))
}

test "a crack's share holds up under a reach that's far longer than its edges" (
  a: Crack,
  b: Crack,
) {
  set_time_limit(120s)
  beside = b.outline().map(p => p.plus(point(0, 36)))
  expect_as_accurate(shape(a.outline()), shape(beside), 35.0)
}

// Strips may lose half a point against the whole outline. A thousand more rows say what's right.
fn expect_as_accurate(own: Shape, other: Shape, reach: F64) {
  var fine = copy own
  for at in 1..1000 {
    fine.row_ends.push(own.bounds.low + own.bounds.height() * F64(at) / 1000.0)
  }

  right = fine.area_near(other, reach) / own.area
  (share, whole) = (own.share_near(other, reach), own.area_near(other, reach) / own.area)
  expect is_close(share, right, within: (whole - right).abs() + 0.005)
  expect share <= own.most_share_near(other, reach)
}

test "a bent crack can be measured more closely in strips than whole" {
  crack = Crack { steps: 512, width: 1, offset: 0, is_bent: true, seed: 0 }
  expect_as_accurate(shape(crack.outline()), shape(Crack { ..crack, steps: 513 }.outline()), 0.0)
}

// Whole numbers put many cuts right through a corner, or along an edge.
test "any two outlines keep their area and share when they're cut and turned" (
  a: Corners,
  b: Corners,
  reach: Reach,
  turn: Turn,
  line: Place,
) {
  (first, second, margin) = (drawn(a, turn), drawn(b, turn), F64(reach) / 2.0)
  own = Shape.of(first) else return
  other = Shape.of(second) else return
  var strips = List<Strip>(), area = 0.0
  for (side, beyond) in [(Side.left, margin), (Side.right, -margin)] {
    piece = cut(own.edges, F64(line), side)
    others = cut(other.edges, F64(line) + beyond, side)
    if piece.is_empty() { continue }
    area += Shape.piece(piece).area
    if not others.is_empty() { strips.push(Strip { own: piece, others }) }
  }

  if each(false, true) {
    strips =
      strips.map(strip => Strip { own: transposed(strip.own), others: transposed(strip.others) })
  }

  expect is_close(area, exact.area(first))
  expect is_close(
    own.area_near_in(strips, other, margin) / own.area,
    exact.share(first, second, margin),
    within: 0.02,
  )
}

// Goes right by whole steps, with many spikes and knots, and then comes back the same way or
// another.
fn scribble(edit rng: random.Rng, is_spike: Bool) -> List<Point> {
  var there = List<Point>(), back = List<Point>(), x = 0
  for _ in 0..500 {
    x += rng.below(5) - 1
    there.push(point(x, rng.below(4)))
    back.push(if is_spike and x > 100 { there[there.size - 1] } else { point(x, rng.below(7)) })
  }

  there + back.reversed()
}

fn check_scribbles(seed: u32, reach: Reach, lift: Reach) {
  var rng = random.new(seed)
  crowded = shape(scribble(edit rng, rng.below(2) == 0))
  partner = shape(match rng.below(3) {
    0 => rectangle(rng.below(200), 2 * lift, 400, 9)
    else => scribble(edit rng, rng.below(2) == 0).map(p => p.plus(point(0, 2 * lift)))
  })

  expect pieces_of(crowded.edges) is not none
  expect is_close(crowded.area, total_area(Profile.of(crowded.edges, crowded.bounds).bands))
  expect_as_accurate(crowded, partner, F64(reach) / 2.0)
  expect_as_accurate(partner, crowded, F64(reach) / 2.0)
}

test "a crowded outline's share is as accurate in strips as whole" (
  seed: u32,
  reach: Reach,
  lift: Reach,
) {
  set_time_limit(120s)
  check_scribbles(seed, reach, lift)
}

test "a turned piece needs rows between its corners" { check_scribbles(5, 2, 1) }

test "a level crack is turned whole, a bent one is cut, and an upright one is left alone" {
  level = Crack { steps: 600, width: 4, offset: 0, is_bent: false, seed: 0 }.outline()
  upright = with_axes_swapped(level)
  bent = upright[..600].reversed() + level + upright[600..].reversed()
  counts =
    [level, upright, bent].map(points => { shape(points).strips_with(shape(points), 1.0)?.size })

  expect counts[0] == 1 and counts[1] is none and counts[2] is some(count) and count > 1
}

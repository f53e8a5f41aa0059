import ./geometry { Shape }
import ./registration { Accuracy }
import ./samples { rectangle }
import ./survey { Placement }

type Place = Int where 0 <= it <= 12
type Length = Int where 1 <= it <= 6
type Reach = Int where 0 <= it <= 2
data Drawn { x: Place, y: Place, width: Length, height: Length, reach: Reach }
type Sheet = List<Drawn> where it.size <= 8

fn Drawn.patch(self) -> Patch {
  shape = Shape.of(rectangle(@x, @y, @x + @width, @y + @height)) else panic("it has an area")
  accuracy = Accuracy { reach: F64(@reach), is_poor: false }
  Patch { kind: "stain", placement: Placement { shape, accuracy } }
}

fn Drawn.touches(self, other: Drawn) -> Bool {
  across = max(@x - other.x - other.width, other.x - @x - @width)
  up = max(@y - other.y - other.height, other.y - @y - @height)
  max(across, up) <= @reach + other.reach
}

test "each two regions that touch are found once, and no others" (first: Sheet, second: Sheet) {
  drawn = first + second
  patches = drawn.map(region => region.patch())
  own = List.filled_by(first.size, at => Size(at))
  others = List.filled_by(second.size, at => Size(first.size + at))
  var found = List<(Size, Size)>()
  Layout.of(patches, own).each_touching(Layout.of(patches, others), (a, b) => found.push((a, b)))
  every_pair = own.flat_map(a => others.map(b => (a, b)))
  expect found.sorted() == every_pair.filter(((a, b)) => drawn[a].touches(drawn[b]))
}

import ./geometry { Shape }
import ./registration { Accuracy }
import ./samples { outline, rectangle }

fn patch(
  left: Int,
  right: Int,
  kind: Str = "stain",
  reach: F64 = 0.0,
  is_poor: Bool = false,
) -> Patch {
  shape = Shape.of(rectangle(left, 0, right, 100)) else panic("a rectangle has an area")
  Patch { kind, placement: Placement { shape, accuracy: Accuracy { reach, is_poor } } }
}

fn patch_of(corners: [(Int, Int)]) -> Patch {
  var drawn = patch(0, 1)
  drawn.placement.shape = Shape.of(outline(corners)) else panic("the sample has an area")
  drawn
}

fn matches(earlier: [Patch], later: [Patch]) -> List<Match> {
  compare(
    earlier + later,
    List.filled_by(earlier.size, at => Size(at)),
    List.filled_by(later.size, at => Size(earlier.size + at)),
  )
}

// Writes the earlier patches as a, b, c, and the later ones as 0, 1, 2.
fn verdicts(earlier: [Patch], later: [Patch]) -> Text {
  matches(earlier, later)
    .map(found => {
      verdict = found.doubt.map(doubt => doubt.name) else "linked"
      "{Char("abc"[found.pair.earlier])}{found.pair.later - earlier.size} {verdict}"
    })
    .join(", ")
}

test "a continuation, a split and a merge are linked" {
  expect verdicts([patch(0, 100)], [patch(10, 150)]) == "a0 linked"
  expect verdicts([patch(0, 300)], [patch(0, 100), patch(200, 300)]) == "a0 linked, a1 linked"
  expect verdicts([patch(0, 90), patch(100, 190), patch(200, 290)], [patch(0, 300)])
    == "a0 linked, b0 linked, c0 linked"
}

test "each threshold divides the cases on either side of it" {
  expect verdicts([patch(0, 100)], [patch(91, 191)]) == ""
  expect verdicts([patch(0, 100)], [patch(89, 189)]) == "a0 partial_overlap"
  expect verdicts([patch(0, 100)], [patch(41, 141)]) == "a0 partial_overlap"
  expect verdicts([patch(0, 100)], [patch(39, 139)]) == "a0 linked"
  expect verdicts([patch(0, 100)], [patch(0, 21)]) == "a0 linked"
  expect verdicts([patch(0, 100)], [patch(0, 19)]) == "a0 size_change"
  expect verdicts([patch(0, 100)], [patch(0, 89), patch(95, 99)]) == "a0 linked, a1 linked"
  expect verdicts([patch(0, 100)], [patch(0, 91), patch(95, 99)]) == "a0 linked, a1 rival"
  expect verdicts([patch(0, 100)], [patch(0, 74), patch(26, 100)]) == "a0 linked, a1 linked"
  expect verdicts([patch(0, 100)], [patch(0, 76), patch(24, 100)]) == "a0 rival, a1 rival"
}

test "many crumbs can account for a region, though none would alone" {
  crumbs = List.filled_by(30, at => patch(at * 10, at * 10 + 5))
  found = matches([patch(0, 300)], crumbs)
  expect found.size == 30 and found.all(each_match => each_match.doubt is none)
}

test "crumbs that cover a tenth of a region don't account for it" {
  crumbs = List.filled_by(360, at => {
    (x, y) = (45 + at % 15 * 84, 10 + at / 15 * 40)
    patch_of([(x - 40, y), (x, y - 6), (x + 40, y), (x, y + 6)])
  })

  found = matches([patch_of([(0, 0), (1280, 0), (1280, 1280), (0, 1280)])], crumbs)
  expect found.count(each_match => each_match.doubt is some(:size_change)) == 360
}

test "regions that regroup all wait" {
  expect verdicts([patch(0, 200), patch(210, 260)], [patch(0, 50), patch(60, 260)])
    == "a0 tangle, a1 tangle, b1 tangle"
}

test "a hairline is followed within the alignment's error, unless two fit" {
  before = [patch(10, 11, reach: 1.0)]
  expect verdicts(before, [patch(12, 13, reach: 1.0)]) == "a0 linked"
  expect verdicts(before, [patch(8, 9, reach: 1.0), patch(12, 13, reach: 1.0)])
    == "a0 rival, a1 rival"
  expect verdicts(before, [patch(14, 15, reach: 1.0)]) == ""
}

test "even a perfect overlap waits if either alignment is poor" {
  expect verdicts([patch(0, 100, is_poor: true)], [patch(0, 100)]) == "a0 poor_alignment"
  expect verdicts([patch(0, 100)], [patch(0, 100, is_poor: true)]) == "a0 poor_alignment"
}

test "another kind of damage is asked about only if neither region is explained" {
  expect verdicts([patch(0, 100, "flaking")], [patch(0, 100, "loss")]) == "a0 different_kind"
  expect verdicts([patch(0, 100)], [patch(0, 100), patch(50, 52, "crack")]) == "a0 linked"
  expect verdicts([patch(0, 100)], [patch(70, 170, "loss")]) == ""
}

type Place = Int where 0 <= it <= 12
type Length = Int where 1 <= it <= 12
type Stains = List<(Place, Length)> where it.size <= 5

// No share of such small whole numbers comes close to a threshold once this reach is added.
fn patches_for(stains: Stains) -> List<Patch> {
  stains.map(((left, length)) => patch(left, left + length, reach: 0.0013))
}

test "no link is both a split and a merge, and time can run either way" (a: Stains, b: Stains) {
  forward = matches(patches_for(a), patches_for(b))
  linked = forward.filter(found => found.doubt is none).map(found => found.pair)
  for pair in linked {
    expect linked.count(other => other.earlier == pair.earlier) == 1
      or linked.count(other => other.later == pair.later) == 1
  }

  backward = matches(patches_for(b), patches_for(a))
  expect forward.size == backward.size
  for found in forward {
    expect backward.any(mirror => {
      mirror.pair.later == found.pair.earlier + b.size
        and mirror.pair.earlier == found.pair.later - a.size
        and mirror.doubt == found.doubt
    })
  }
}

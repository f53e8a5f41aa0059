// Estimates, from a sample of the edges, how many others each shares its rows with. Strips only
// help where those are far apart, since a cut can't separate close ones.
part of geometry

// Two edges are distant if they're this many times further apart than the margin that a cut leaves
// between them. That's the reach, unless both are of the outline that's being measured.
const distant_ratio = 2.0

// Crowds are estimated from one edge in this many.
const stride = 16

// Multiplying by a large prime scatters the edges that are picked from one crowd after another, so
// that they don't all lie in the same part of their crowds. Any such prime would do.
const scatter = 7919

// Some edges at `x` share their rows with this many others in all.
data Crowd { x: F64, close: Int = 0, distant: Int = 0 }

fn distant_in(crowds: [Crowd]) -> Int { crowds.sum(crowd => crowd.distant) }

// Whether the distant edges outnumber the close ones by more than the limit.
fn is_crowded(crowds: [Crowd], limit: Int) -> Bool {
  distant_in(crowds) > crowds.sum(crowd => crowd.close) + limit
}

// The place that divides the crowds evenly.
fn middle_of(crowds: [Crowd]) -> F64 {
  var rest = distant_in(crowds) / 2
  for crowd in crowds.sorted_by(crowd => crowd.x) {
    rest -= crowd.distant
    if rest <= 0 { return crowd.x }
  }

  panic("half of the sum is reached")
}

fn crowds_in(edges: [Edge]) -> List<Crowd> {
  var crowds = List<Crowd>()
  for at in 0..edges.size by stride { crowds.push(Crowd.of(edges[at], edges, 0.0, at)) }
  crowds
}

// Rows that miss the window take next to no time, so their edges aren't counted.
fn crowds_in_pair(own: [Edge], others: [Edge], reach: F64, window: Bounds) -> List<Crowd> {
  var crowds = List<Crowd>()
  for at in 0..own.size + others.size by stride {
    (edge, margin) = if at < own.size { (own[at], 0.0) } else { (others[at - own.size], reach) }
    if edge.high.y < window.low or edge.low.y > window.high { continue }
    crowds.extend([Crowd.of(edge, own, margin, at), Crowd.of(edge, others, reach, at)])
  }

  crowds
}

// Counts the edges that begin within `margin` of this one's heights. One of them, which the seed
// picks, says whether they're all close or distant.
fn Crowd.of(edge: Edge, edges: [Edge], margin: F64, seed: Int) -> Crowd {
  x = edge.low.x
  first = edges.partition_point(other => other.low.y < edge.low.y - margin)
  count = edges[first..].partition_point(other => other.low.y <= edge.high.y + margin)
  if count == 0 { return Crowd { x } }
  picked = edges[first + seed * scatter % count]
  apart = (picked.low.x + picked.high.x - edge.low.x - edge.high.x).abs()
  gap = (apart - picked.run().abs() - edge.run().abs()) / 2.0
  if gap > distant_ratio * margin {
    Crowd { x, distant: stride * count }
  } else {
    Crowd { x, close: stride * count }
  }
}

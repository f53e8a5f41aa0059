// Checks a fit's landmarks against each other, without letting one vouch for itself by being listed
// twice.
import ./registration { Landmark, Mapping, Unfit }
import ./transform { Transform }

// The overall error, and each landmark's own miss. Each is none if it can't be checked.
pub data CrossCheck { error: F64?, misses: List<F64?> }

// If any landmark is repeated, each figure is the worse of those with and without the repeats.
pub fn CrossCheck.of(transform: Transform, mapping: Mapping, landmarks: [Landmark]) -> CrossCheck {
  listing = Listing.of(landmarks)
  as_listed = listing.check(transform, landmarks)
  firsts = listing.without_repeats()
  if firsts.size == landmarks.size { return as_listed }

  refit = Transform.fit(mapping, firsts) catch Unfit(_) {
    return CrossCheck { ..as_listed, error: none }
  }

  as_listed.worse(Listing.of(firsts).check(refit, landmarks))
}

// The error has to be checked both ways, but either way is enough to show up a landmark.
fn CrossCheck.worse(self, other: CrossCheck) -> CrossCheck {
  CrossCheck {
    error: if @error is some(a) and other.error is some(b) { max(a, b) } else { none },
    misses: List.filled_by(@misses.size, at => larger(@misses[at], other.misses[at])),
  }
}

fn larger(first: F64?, second: F64?) -> F64? {
  if first is some(a) and second is some(b) { max(a, b) } else { first else second }
}

// Some landmarks, with their indexes grouped by each of their two positions.
type Listing {
  landmarks: [Landmark],
  in_image: Map<(u64, u64), List<Size>>,
  in_shared: Map<(u64, u64), List<Size>>,
}

fn Listing.of(landmarks: [Landmark]) -> Listing {
  indexes = List.filled_by(landmarks.size, at => Size(at))
  Listing {
    landmarks,
    in_image: indexes.group_by(at => landmarks[at].image.key()),
    in_shared: indexes.group_by(at => landmarks[at].shared.key()),
  }
}

// Landmarks repeat each other if they have the same position, in the image or shared. This gives
// the listed ones that match a landmark in each way, in order and including itself.
fn Listing.repeats_of(self, mark: Landmark) -> ([Size], [Size]) {
  (@in_image.get(mark.image.key()) else [], @in_shared.get(mark.shared.key()) else [])
}

// The landmarks that repeat no earlier one.
fn Listing.without_repeats(self) -> List<Landmark> {
  var firsts = List<Landmark>()
  for at, mark in @landmarks {
    (same_image, same_shared) = @repeats_of(mark)
    if same_image[0] == at and same_shared[0] == at { firsts.push(mark) }
  }

  firsts
}

// Checks a fit to the listed landmarks. Each of `marks` is missed by a fit without its repeats.
fn Listing.check(self, transform: Transform, marks: [Landmark]) -> CrossCheck {
  misses = marks.map(mark => {
    (same_image, same_shared) = @repeats_of(mark)

    // One that matches in both ways is only left out once.
    left_out = same_image + same_shared.filter(at => @landmarks[at].image != mark.image)
    transform.miss_without(mark, @landmarks, left_out).map(miss => miss.length())
  })

  CrossCheck { error: transform.error(@landmarks), misses }
}

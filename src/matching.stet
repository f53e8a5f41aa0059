// Compares the aligned regions of two surveys, and says which pairs may be the same damage.
import ./survey { Placement }

// Each threshold is a share of a region that lies on another, allowing for the alignments' errors.
pub const slight = 0.1  // If both shares are below this, the regions are just neighbors.
const clear = 0.6  // If either share reaches this, one region lies mostly on the other.
const whole = 0.9  // One partner that covers this much of a region leaves no room for a second.
const too_much = 1.5  // Partners that cover this much between them are rivals, and not pieces.
const too_little = 0.2  // Partners that cover less than this between them don't account for it.

// A region in the shared coordinates. Kinds are compared exactly, so spell them alike.
pub data Patch { kind: Text, placement: Placement }

// The share of each region that lies on the other, from 0 to 1.
pub data Overlap { of_earlier: F64, of_later: F64 }

pub fn Overlap.is_clear(self) -> Bool { @of_earlier >= clear or @of_later >= clear }

// Why a link has to wait for a conservator.
pub table Doubt   | message: Str {
  different_kind  | "the kind of damage differs"
  poor_alignment  | "the alignment is poor"
  partial_overlap | "the outlines only partly overlap"
  tangle          | "several regions overlap several others"
  rival           | "another region accounts for the same area"
  size_change     | "the size has changed drastically"
  gap             | "it went unseen, and a more recent region fits too"
  recurrence      | "the earlier region was marked repaired"
  older_damage    | "older damage was outlined there"
  bypass          | "it would bypass a rejection"
  ancestor_repair | "an ancestor was marked repaired"
  opposite        | "the opposite link was rejected"
}

// The regions are given by their positions in the list of patches.
pub data Pair { earlier: Size, later: Size, overlap: Overlap }

pub data Match { pair: Pair, doubt: Doubt? }

// Whether these are the shares of the two shapes on each other, allowing for both alignments'
// errors.
pub spec fn is_measured(overlap: Overlap, earlier: Placement, later: Placement) -> Bool {
  reach = earlier.accuracy.reach + later.accuracy.reach
  identical(overlap.of_earlier, earlier.shape.share_near(later.shape, reach))
    and identical(overlap.of_later, later.shape.share_near(earlier.shape, reach))
}

spec fn Pair.is_from(self, patches: [Patch], earlier: [Size], later: [Size]) -> Bool {
  earlier.has(@earlier)
    and later.has(@later)
    and @earlier < patches.size
    and @later < patches.size
    and is_measured(@overlap, patches[@earlier].placement, patches[@later].placement)
}

// What it takes, at the least, for two regions to be linked without asking.
pub spec fn is_convincing(earlier: Patch, later: Patch, overlap: Overlap) -> Bool {
  not earlier.placement.accuracy.is_poor
    and not later.placement.accuracy.is_poor
    and earlier.kind == later.kind
    and (overlap.of_earlier >= 0.6 or overlap.of_later >= 0.6)
}

// Compares each patch at the `earlier` positions with each at the `later` ones.
pub fn compare(patches: [Patch], earlier: [Size], later: [Size]) -> List<Match> {
  claim every found in result { found.pair.is_from(patches, earlier, later) }
  claim every found in result {
    if found.doubt is none {
      found.pair.earlier < patches.size
        and found.pair.later < patches.size
        and is_convincing(
          patches[found.pair.earlier],
          patches[found.pair.later],
          found.pair.overlap,
        )
    }
  }

  pairs = overlapping_pairs(patches, earlier, later)
  partners = tally(pairs.filter(pair => {
    pair.overlap.is_clear() and patches[pair.earlier].kind == patches[pair.later].kind
  }))

  var matches = List<Match>()
  for pair in pairs {
    (from, to) = (patches[pair.earlier], patches[pair.later])
    if from.kind != to.kind {
      // A crack can run through a stain, so only ask if one kind seems to have become the other.
      is_unexplained = not partners.has(pair.earlier) and not partners.has(pair.later)
      if pair.overlap.is_clear() and is_unexplained {
        matches.push(Match { pair, doubt: :different_kind })
      }
    } else if from.placement.accuracy.is_poor or to.placement.accuracy.is_poor {
      matches.push(Match { pair, doubt: :poor_alignment })
    } else if not pair.overlap.is_clear() {
      matches.push(Match { pair, doubt: :partial_overlap })
    } else {
      doubt = ambiguity(pair.overlap, partners[pair.earlier], partners[pair.later])
      matches.push(Match { pair, doubt })
    }
  }

  matches
}

fn overlapping_pairs(patches: [Patch], earlier: [Size], later: [Size]) -> List<Pair> {
  claim every pair in result { pair.is_from(patches, earlier, later) }

  var pairs = List<Pair>()
  for later_at in later {
    to = patches[later_at].placement
    for earlier_at in earlier {
      from = patches[earlier_at].placement
      if not from.shape.may_touch(to.shape, from.accuracy.reach + to.accuracy.reach) { continue }
      overlap = overlap_of(from, to) else continue
      pairs.push(Pair { earlier: earlier_at, later: later_at, overlap })
    }
  }

  pairs
}

// Returns none if the two regions are just neighbors, or further apart.
pub fn overlap_of(earlier: Placement, later: Placement) -> Overlap? {
  claim if result is some(overlap) { is_measured(overlap, earlier, later) }

  _ = try most_overlap_of(earlier, later)
  unless_slight(share_on(earlier, later), share_on(later, earlier))
}

// A quick estimate of `overlap_of`, in which neither share is ever too low.
pub fn most_overlap_of(earlier: Placement, later: Placement) -> Overlap? {
  (from, to, reach) = (earlier.shape, later.shape, earlier.accuracy.reach + later.accuracy.reach)
  unless_slight(from.most_share_near(to, reach), to.most_share_near(from, reach))
}

fn unless_slight(of_earlier: F64, of_later: F64) -> Overlap? {
  if of_earlier >= slight or of_later >= slight { Overlap { of_earlier, of_later } } else { none }
}

// The share of one region that lies on the other, or within their alignments' errors of it.
pub fn share_on(region: Placement, other: Placement) -> F64 {
  region.shape.share_near(other.shape, region.accuracy.reach + other.accuracy.reach)
}

// The regions of its own kind, in the other survey, that a region clearly overlaps.
data Partners {
  count: Int = 0,
  covered: F64 = 0.0,       // This adds up the shares of the region that lie on each.
  whole_count: Int = 0,     // This many of them cover it whole.
  is_shared: Bool = false,  // One of them has another partner too.
}

fn Partners.add(edit self, share: F64) {
  @count += 1
  @covered += share
  if share >= whole { @whole_count += 1 }
}

// Whether the partner that covers `share` of the region competes with the others for it.
fn Partners.has_rival(self, share: F64) -> Bool {
  @covered > too_much or @whole_count > (if share >= whole { 1 } else { 0 })
}

fn tally(clear_pairs: [Pair]) -> Map<Size, Partners> {
  var partners = Map<Size, Partners>()
  for pair in clear_pairs {
    partners.get_or_insert(pair.earlier, Partners {}).add(pair.overlap.of_earlier)
    partners.get_or_insert(pair.later, Partners {}).add(pair.overlap.of_later)
  }

  for pair in clear_pairs {
    if partners[pair.later].count > 1 { partners[pair.earlier].is_shared = true }
    if partners[pair.earlier].count > 1 { partners[pair.later].is_shared = true }
  }

  partners
}

// A clear overlap stands by itself only as part of a plain continuation, split or merge.
fn ambiguity(overlap: Overlap, earlier: Partners, later: Partners) -> Doubt? {
  if earlier.is_shared and later.is_shared { return :tangle }
  if earlier.has_rival(overlap.of_earlier) or later.has_rival(overlap.of_later) { return :rival }
  if earlier.covered < too_little or later.covered < too_little { return :size_change }
  none
}

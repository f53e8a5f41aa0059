// Finds the regions of two surveys that are close together, without trying every pair.
import ./geometry { Bounds }
import ./matching { Patch }

data Plot { region: Size, bounds: Bounds }

// Where one survey's regions may be, allowing for the alignment's error.
pub type Layout { plots: List<Plot> }  // These are in order of their left sides.

pub spec fn Layout.is_within(self, first: Int, end: Int) -> Bool {
  every plot in @plots { first <= plot.region < end }
}

pub fn Layout.of(patches: [Patch], regions: [Size]) -> Layout {
  claim every plot in result.plots { regions.has(plot.region) }

  var plots = regions.map(region => {
    placement = patches[region].placement
    Plot { region, bounds: placement.shape.padded_bounds(placement.accuracy.reach) }
  })

  plots.sort_by(plot => plot.bounds.left)
  Layout { plots }
}

// Passes on, once each, the regions of this layout and of the other whose bounds touch.
pub fn Layout.each_touching(self, other: Layout, visit: fn(Size, Size)) {
  var own_at = 0, other_at = 0
  while @plots.get(own_at) is some(own) and other.plots.get(other_at) is some(theirs) {
    if own.bounds.left <= theirs.bounds.left {
      own.each_touching(other.plots[other_at..], region => visit(own.region, region))
      own_at += 1
    } else {
      theirs.each_touching(@plots[own_at..], region => visit(region, theirs.region))
      other_at += 1
    }
  }
}

// The others have to be in order, and none may begin to the left of this one.
fn Plot.each_touching(self, others: [Plot], visit: fn(Size)) {
  for other in others {
    if other.bounds.left > @bounds.right { return }
    if other.bounds.low <= @bounds.high and @bounds.low <= other.bounds.high { visit(other.region) }
  }
}

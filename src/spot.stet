// Traces one spot of the object through every survey, and so through every treatment.
import ./geometry { Point }
import ./history
import ./lineage { Lineage, Stage }
import ./registration { Accuracy }

// A place in the shared coordinates, and how well it's known.
pub data Spot { point: Point, accuracy: Accuracy }

pub data SpotOutOfRange {}

pub SpotOutOfRange is Shown {
  fn text(self) -> Text { "the spot is more than a billion from the origin" }
}

pub data SpotBeyondHorizon {}

pub SpotBeyondHorizon is Shown {
  fn text(self) -> Text { "the spot is on or beyond the horizon" }
}

pub fn Spot.at(point: Point) -> Spot {
  if not point.is_in_range() { fail SpotOutOfRange {} }
  Spot { point, accuracy: Accuracy { reach: 0.0, is_poor: false } }
}

// The spot that a point of one survey's image shows.
pub fn Spot.in_image(stage: Stage, point: Point) -> Spot {
  claim if not stage.alignment.shows(point) { fails SpotBeyondHorizon }

  if not stage.alignment.shows(point) { fail SpotBeyondHorizon {} }
  Spot { ..Spot.at(stage.alignment.to_shared(point)), accuracy: stage.alignment.accuracy([point]) }
}

pub type Relation =
  | here      // The region covers the spot.
  | near      // It misses by no more than the alignment's error.
  | ancestor  // It lies elsewhere, but is an ancestor of a region that's here or near.

pub data Sighting { region: Size, relation: Relation }

// Returns one list for each survey, oldest first. An empty one doesn't mean that anything was
// repaired.
pub fn trace_back(lineage: Lineage, spot: Spot) -> List<List<Sighting>> {
  var relations = Map<Size, Relation>()
  for region, patch in lineage.patches {
    reach = patch.placement.accuracy.reach + spot.accuracy.reach
    if not patch.placement.shape.is_near(spot.point, reach) { continue }
    relations[region] = if patch.placement.shape.is_near(spot.point, 0.0) { :here } else { :near }
    for ancestor in history.ancestors(lineage, region) {
      if not relations.has(ancestor) { relations[ancestor] = :ancestor }
    }
  }

  lineage.stages.map(stage => {
    stage.regions().filter_map(region => Sighting { region, relation: try relations.get(region) })
  })
}

// A survey as the conservator drew it, and its outlines' places in the shared coordinates.
import json { Json }
import time
import ./geometry { Point, Shape }
import ./registration { Accuracy, Alignment, Registration }

pub type Name = Text where not it.is_blank(), "can't be blank"
pub type SurveyId = Name where not it.contains("/"), "can't contain a slash"

pub data Region {
  id: Name,
  kind: Name,            // This is the conservator's own word, such as "crack".
  outline: List<Point>,  // This is in the image's coordinates.
  note: Text? = none,
}

pub data Survey {
  id: SurveyId,
  date: time.Date,
  image: Text? = none,
  treatment: Text? = none,  // This is what was done to the object since the survey before.
  registration: Registration,
  regions: List<Region>,
}

pub Region is Json
pub Survey is Json

// Names one region of one survey. It's written as SURVEY/REGION.
pub data RegionId { survey: Text, region: Text }

pub RegionId is Shown {
  fn text(self) -> Text { "{@survey}/{@region}" }
}

pub RegionId is FromText {
  misfit = "must be SURVEY/REGION"

  fn read(text: Str) -> RegionId? {
    (survey, region) = text.cut('/')
    RegionId { survey, region: try region }
  }
}

pub data BadOutline { region: Text }

pub BadOutline is Shown {
  fn text(self) -> Text {
    "the outline of {@region} encloses no area, or lies out of range"
  }
}

pub data BeyondHorizon { regions: List<Text> }

pub BeyondHorizon is Shown {
  fn text(self) -> Text {
    "part of an outline is on or beyond the horizon: {@regions.join(", ")}"
  }
}

// Where a region is in the shared coordinates, and how sure that is.
pub data Placement { shape: Shape, accuracy: Accuracy }

// Whether the shape and its accuracy are both those of the whole outline.
pub spec fn Region.lies_at(self, placement: Placement, alignment: Alignment) -> Bool {
  @is_shown_by(alignment)
    and Shape.of(@outline.map(point => alignment.to_shared(point))) is some(shape)
    and identical(placement.shape, shape)
    and identical(placement.accuracy, alignment.accuracy(@outline))
}

// The horizon is straight, so an edge can't reach it unless one of its ends does.
fn Region.is_shown_by(self, alignment: Alignment) -> Bool {
  @outline.all(point => alignment.shows(point))
}

pub fn Region.placed(self, alignment: Alignment) -> Placement {
  claim if succeeds { @lies_at(result, alignment) }
  claim if any point in @outline { not alignment.shows(point) } { fails BeyondHorizon }

  if not @is_shown_by(alignment) { fail BeyondHorizon { regions: [@id] } }
  points = @outline.map(point => alignment.to_shared(point))
  shape = Shape.of(points) else fail BadOutline { region: @id }
  Placement { shape, accuracy: alignment.accuracy(@outline) }
}

pub spec fn Survey.can_take(self, registration: Registration) -> Bool {
  Alignment.fit(registration) returns alignment and @check_placement(alignment) returns _
}

// Fails unless every region can be placed, and returns how many of them are poorly aligned. All
// those that reach the horizon are named at once.
pub fn Survey.check_placement(self, alignment: Alignment) -> Size {
  claim every region in @regions {
    if any point in region.outline { not alignment.shows(point) } { fails BeyondHorizon }
  }

  beyond = @regions.filter(region => not region.is_shown_by(alignment))
  if not beyond.is_empty() {
    fail BeyondHorizon { regions: beyond.map(region => "{region.id}") }
  }

  @regions.count(region => region.placed(alignment).accuracy.is_poor)
}

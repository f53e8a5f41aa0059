// Sample values that several modules' tests share.
import time
import ./geometry { Point }
import ./record { Change, Correction, Decision, Entry, Mark, Record, Redating, Repair }
import ./registration { Landmark, Registration }
import ./survey { Region, RegionId, Survey }

pub fn point(x: Int, y: Int) -> Point { Point { x: F64(x), y: F64(y) } }

pub fn outline(corners: [(Int, Int)]) -> List<Point> { corners.map(((x, y)) => point(x, y)) }

pub fn rectangle(left: Int, low: Int, right: Int, high: Int) -> List<Point> {
  outline([(left, low), (right, low), (right, high), (left, high)])
}

pub fn is_close(a: F64, b: F64, within: F64 = 1e-6) -> Bool { (a - b).abs() <= within }

// A landmark for each point of the image, at the shared point that's in the same place in its list.
pub fn pairing(image: [Point], shared: [Point]) -> Registration {
  Registration {
    landmarks: List.filled_by(image.size, at => Landmark { image: image[at], shared: shared[at] }),
  }
}

// Four landmarks, for an image in which everything is `shift` to the right of its shared place.
pub fn shifted(shift: Int) -> Registration {
  Registration {
    landmarks: rectangle(0, 0, 1000, 1000)
      .map(corner => Landmark { image: corner.plus(point(shift, 0)), shared: corner }),
  }
}

// One landmark is misplaced by 4, which is twice the tolerance.
pub fn sloppy() -> Registration {
  var registration = shifted(0)
  registration.landmarks[2].image.x += 4.0
  registration
}

// 35 landmarks, 60 apart. The object has moved right by `slip` at the 18th, which is at 180, 120.
pub fn grid(slip: Int) -> Registration {
  var landmarks = List.filled_by(35, at => {
    place = point(at % 7 * 60, at / 7 * 60)
    Landmark { image: place, shared: place }
  })

  landmarks[17].shared.x += F64(slip)
  Registration { landmarks }
}

// Where a photograph that's taken from the left shows a place. Its horizon is at x = 14400.
pub fn slanted(place: Point) -> Point { place.times(14400.0 / (1600.0 + place.x)) }

// Eight landmarks in that photograph, of which the first four are the panel's corners.
pub fn slanted_panel() -> Registration {
  places = rectangle(0, 0, 400, 300) + outline([(200, 20), (200, 280), (0, 150), (400, 150)])
  var landmarks = places.map(place => Landmark { image: slanted(place), shared: place })
  landmarks[0].name = "top left nail"
  Registration { landmarks, mapping: :perspective }
}

pub fn boxed(name: Str, kind: Str, left: Int, low: Int, right: Int, high: Int) -> Region {
  Region { id: name, kind, outline: rectangle(left, low, right, high) }
}

// A stain from `left` to `right`. All of these are equally tall, so only that range matters.
pub fn stain(name: Str, left: Int, right: Int) -> Region {
  boxed(name, "stain", left, 0, right, 100)
}

pub fn new_year(year: Int) -> time.Date { time.Date.of(year, 1, 1) else panic("that's a date") }

// A well aligned survey, whose id is its year.
pub fn survey_in(year: Int, take regions: List<Region>) -> Survey {
  Survey { id: "{year}", date: new_year(year), registration: shifted(0), regions }
}

pub fn id(text: Str) -> RegionId { RegionId.read(text) else panic("that's a region's id") }

pub fn entry_for(take change: Change) -> Entry { Entry { at: Moment.epoch(), by: "Ana", change } }

pub fn record_of(surveys: [Survey]) -> Record {
  var record = Record.new()
  for survey in surveys { record.add(entry_for(:survey(survey))) }
  record
}

// Surveys of the years 1, 2, 3 and so on.
pub fn yearly(regions: [List<Region>]) -> Record {
  record_of(List.filled_by(regions.size, at => survey_in(at + 1, regions[at])))
}

pub fn correction(survey: Str, take registration: Registration) -> Entry {
  entry_for(:correction(Correction { survey, registration }))
}

pub fn decision(earlier: Str, later: Str, is_parent: Bool) -> Entry {
  entry_for(:decision(Decision { earlier: id(earlier), later: id(later), is_parent }))
}

pub fn repair(region: Str, date: time.Date? = none) -> Entry {
  entry_for(:repair(Repair { region: id(region), date }))
}

pub fn reopening(region: Str) -> Entry { entry_for(:reopening(Mark { region: id(region) })) }

pub fn redating(survey: Str, date: time.Date) -> Entry {
  entry_for(:redating(Redating { survey, date }))
}

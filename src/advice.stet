// Suggests corrections for a survey whose overall error is too large, or can't be checked.
import parallel
import ./perspective { Perspective }
import ./record { Correction, Record }
import ./registration { Alignment, Mapping, Registration }
import ./survey { Survey }

// The work grows with the cube of the landmarks, so nothing is tried for more than this many.
const max_landmarks = 100

// Landmarks are numbered from 1.
pub type Remedy = other_mapping(Mapping) | without_landmark(Int)

pub data Suggestion { remedy: Remedy, registration: Registration, error: F64 }

pub fn suggestions(record: Record, id: Str) -> List<Suggestion> {
  claim if succeeds {
    every found in result {
      record.can_register(id, found.registration) and found.is_true()
    }
  }

  (survey, present) = (record.survey(id), record.registration(id))
  if present.landmarks.size > max_landmarks { return [] }
  alignment = Alignment.fit(present)
  if alignment.error is some(error) and error <= present.tolerance { return [] }

  var remedies: List<Remedy> = [:other_mapping(other_than(alignment.mapping))]
  for number in 1..=present.landmarks.size { remedies.push(:without_landmark(number)) }
  parallel.map(remedies, remedy => remedy.try_on(survey, present)).filter_map(found => found)
}

// Whether the registration has just the error that's promised, and that's within its tolerance.
pub spec fn Suggestion.is_true(self) -> Bool {
  Alignment.fit(@registration) returns alignment
    and alignment.error == @error
    and @error <= @registration.tolerance
}

table other_than(mapping: Mapping) -> Mapping {
  :affine      => :perspective
  :perspective => :affine
}

// Returns none if the changed registration would be refused, or wouldn't be within its tolerance.
fn Remedy.try_on(self, survey: Survey, take registration: Registration) -> Suggestion? {
  claim if result is some(found) { survey.can_take(found.registration) and found.is_true() }

  match self {
    :other_mapping(mapping) => registration.mapping = mapping
    :without_landmark(number) => _ = registration.landmarks.remove(number - 1)
  }

  if is_hopeless(registration) { return none }
  alignment = Alignment.fit(registration) catch _ { return none }
  error = try alignment.error
  if not error <= registration.tolerance { return none }
  _ = survey.check_placement(alignment) catch _ { return none }
  Suggestion { remedy: self, registration, error }
}

// A landmark is missed no less when it's left out of a fit. So one perspective fit can rule out
// landmarks that are far from any view, whose hundred refits are the slowest.
fn is_hopeless(registration: Registration) -> Bool {
  Registration { landmarks, tolerance, mapping } = registration
  if mapping is not some(:perspective) { return false }
  fit = Perspective.fit(landmarks) catch _ { return true }
  fit.squared_misses() > F64(landmarks.size) * tolerance.powi(2)
}

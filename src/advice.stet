// Suggests corrections for a survey whose overall error is too large, or can't be checked.
import ./record { Correction, Record }
import ./registration { Alignment, Mapping, Registration }
import ./survey { Survey }

// The work grows with the cube of the landmarks, so nothing is tried for more than this many.
const max_landmarks = 100

// Landmarks are numbered from 1.
pub type Remedy = other_mapping(Mapping) | without_landmark(Int)

pub data Suggestion { remedy: Remedy, registration: Registration, error: F64 }

pub fn suggestions(record: Record, id: Str) -> List<Suggestion> {
  claim if succeeds {
    every found in result {
      record.can_register(id, found.registration) and found.is_true()
    }
  }

  (survey, present) = (record.survey(id), record.registration(id))
  if present.landmarks.size > max_landmarks { return [] }
  alignment = Alignment.fit(present)
  if alignment.error is some(error) and error <= present.tolerance { return [] }

  var remedies: List<Remedy> = [:other_mapping(other_than(alignment.mapping))]
  for number in 1..=present.landmarks.size { remedies.push(:without_landmark(number)) }
  remedies.filter_map(remedy => remedy.try_on(survey, present))
}

// Whether the registration has just the error that's promised, and that's within its tolerance.
pub spec fn Suggestion.is_true(self) -> Bool {
  Alignment.fit(@registration) returns alignment
    and alignment.error == @error
    and @error <= @registration.tolerance
}

table other_than(mapping: Mapping) -> Mapping {
  :affine      => :perspective
  :perspective => :affine
}

// Returns none if the changed registration would be refused, or wouldn't be within its tolerance.
fn Remedy.try_on(self, survey: Survey, take registration: Registration) -> Suggestion? {
  claim if result is some(found) { survey.can_take(found.registration) and found.is_true() }

  match self {
    :other_mapping(mapping) => registration.mapping = mapping
    :without_landmark(number) => _ = registration.landmarks.remove(number - 1)
  }

  alignment = Alignment.fit(registration) catch _ { return none }
  error = try alignment.error
  if not error <= registration.tolerance { return none }
  survey.check_placement(alignment) catch _ { return none }
  Suggestion { remedy: self, registration, error }
}

import random { Rng }
import ./lineage { Lineage }
import ./registration { Landmark }
import ./samples { correction, grid, point, record_of, slanted, slanted_panel, stain, survey_in }
import ./sketches { pick }
import ./views { View, jitter }

fn record_with(take registration: Registration, right: Int = 100) -> Record {
  record_of([Survey { ..survey_in(1, [stain("a", 0, right)]), registration }])
}

fn remedies(record: Record) -> List<Remedy> { suggestions(record, "1").map(found => found.remedy) }

// The survey's error after a real correction. It's none if that's refused or can't be checked.
fn error_after(take record: Record, take registration: Registration) -> F64? {
  record.add(correction("1", registration)) catch _ { return none }
  Lineage.of(record).stages[0].alignment.error
}

fn draw_registration(edit rng: Rng) -> Registration {
  var view = View.draw(edit rng)
  view.tilt = view.tilt.times(pick(edit rng, [0.0, 0.03, 1.0]))
  (count, noise) = (4 + rng.below(6), pick(edit rng, [0.0, 0.5, 2.0]))
  var landmarks = view.landmarks(edit rng, count, noise)
  if rng.below(2) == 0 { landmarks[rng.below(count)].shared = jitter(edit rng, 400.0) }
  if rng.below(4) == 0 { landmarks.push(pick(edit rng, landmarks)) }
  Registration {
    landmarks,
    tolerance: pick(edit rng, [1.0, 3.0]),
    mapping: pick(edit rng, [none, some(Mapping.affine), some(Mapping.perspective)]),
  }
}

// Returns the remedies that were suggested.
fn check_suggestions(seed: u32) -> List<Remedy> {
  var rng = random.new(seed), expected = List<Suggestion>()
  present = draw_registration(edit rng)
  record = record_with(present, pick(edit rng, [100, 9000])) catch _ { return [] }
  other: Mapping = if present.mapping is some(:perspective) { :affine } else { :perspective }
  var tries = List<(Remedy, Registration)>()
  tries.push((:other_mapping(other), Registration { ..present, mapping: other }))
  for at in 0..present.landmarks.size {
    landmarks = present.landmarks[..at] + present.landmarks[at + 1..]
    tries.push((:without_landmark(at + 1), Registration { ..present, landmarks }))
  }

  if error_after(record, present) is some(error) and error <= present.tolerance { tries.clear() }
  for (remedy, registration) in tries {
    error = error_after(record, registration) else continue
    if error <= present.tolerance { expected.push(Suggestion { remedy, registration, error }) }
  }

  expect suggestions(record, "1") == expected
  expected.map(found => found.remedy)
}

test "the suggestions are just the tries that work when they're registered" (seed: u32) {
  set_time_limit(120s)
  _ = check_suggestions(seed)
}

test "the drawn registrations call for every kind of remedy" {
  var seen = List<Remedy>()
  for seed in 0..1000 { seen.append(check_suggestions(u32(seed))) }
  remedy = each(Remedy.without_landmark(1), :other_mapping(:affine), :other_mapping(:perspective))
  expect seen.count(found => found == remedy) >= 5
}

test "nothing is suggested that would put an outline beyond the horizon" {
  affine = Registration { ..slanted_panel(), mapping: none }
  expect remedies(record_with(affine, 14000)) == [:other_mapping(:perspective)]
  expect remedies(record_with(affine, 15000)) == []
}

test "nothing is suggested for a stray landmark while the overall error is within tolerance" {
  expect remedies(record_with(grid(8))) == []
  expect remedies(record_with(grid(20))) == [:without_landmark(18)]
}

test "nothing is suggested for over 100 landmarks" {
  var landmarks = List.filled_by(101, at => {
    place = point(at % 10 * 40, at / 10 * 30)
    Landmark { image: place, shared: place }
  })

  landmarks[99].shared.x += 50.0
  expect remedies(record_with(Registration { landmarks })) == []
  landmarks.truncate(100)
  expect remedies(record_with(Registration { landmarks })) == [:without_landmark(100)]
}

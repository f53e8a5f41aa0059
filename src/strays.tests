// Draws grids of landmarks in which a few are misplaced or listed again, and checks what's said of
// the places among them. Each miss is found by really fitting to the other landmarks.
import random { Rng }
import ./geometry { Point }
import ./lineage { Lineage }
import ./registration { Alignment, Landmark, Registration }
import ./report
import ./samples { boxed, grid, is_close, point, record_of, survey_in }
import ./sketches { pick }
import ./spot { Spot }

// The image is sheared, so the nearest landmark in it needn't be the nearest on the object.
fn sheared_grid() -> List<Landmark> {
  grid(0).landmarks.map(mark => {
    Landmark { ..mark, shared: Point { x: 2.0 * mark.image.x + mark.image.y, y: mark.image.y } }
  })
}

fn draw_registration(edit rng: Rng) -> Registration {
  var landmarks = sheared_grid()
  for _ in 0..=rng.below(3) {
    at = rng.below(landmarks.size)
    var moved = copy landmarks[at]
    slip = pick(edit rng, [point(1, 0), point(0, -1), point(-2, 2)]).times(rng.float() * 9.0)
    if rng.below(3) == 0 {
      moved.image = moved.image.plus(slip)
    } else {
      moved.shared = moved.shared.plus(slip)
    }

    if rng.below(4) > 0 { landmarks[at] = moved }
    for _ in 0..rng.below(3) { landmarks.insert(rng.below(landmarks.size + 1), moved) }
  }

  Registration { landmarks, tolerance: pick(edit rng, [1.0, 2.0, 3.0]) }
}

fn repeats(a: Landmark, b: Landmark) -> Bool { a.image == b.image or a.shared == b.shared }

fn distance(a: Point, b: Point) -> F64 { a.minus(b).dot(a.minus(b)).sqrt() }

fn miss_of(mark: Landmark, landmarks: [Landmark]) -> F64 {
  others = Registration { landmarks: landmarks.filter(other => not repeats(mark, other)) }
  distance(Alignment.fit(others).to_shared(mark.image), mark.shared)
}

// Each stray landmark's miss, by its position in the list.
fn strays_of(registration: Registration) -> Map<Int, F64> {
  Registration { landmarks, tolerance, .. } = registration
  var firsts = List<Landmark>(), strays = Map<Int, F64>()
  for at, mark in landmarks {
    if not landmarks[..at].any(other => repeats(mark, other)) { firsts.push(mark) }
  }

  for at, mark in landmarks {
    miss = max(miss_of(mark, landmarks), miss_of(mark, firsts))
    if miss > 2.0 * tolerance { strays[at] = miss }
  }

  strays
}

// The spots have to be among the landmarks, where distance adds nothing to the error.
fn error_at(spots: [Point], registration: Registration, strays: Map<Int, F64>) -> F64 {
  overall = Alignment.fit(registration).error else panic("a grid can be checked")
  var error = max(overall, 0.1 * registration.tolerance)
  for spot in spots {
    distances = registration.landmarks.map(mark => distance(mark.image, spot))
    for at, miss in strays {
      if distances.all(other => distances[at] <= other) { error = max(error, miss) }
    }
  }

  error
}

test "a place is as badly aligned as a stray landmark that's nearest to it" (seed: u32) {
  set_time_limit(120s)
  var rng = random.new(seed)
  registration = draw_registration(edit rng)
  (tolerance, strays) = (registration.tolerance, strays_of(registration))

  // Many of these corners are halfway between landmarks.
  regions = List.filled_by(12, at => {
    (x, y) = (rng.below(23) * 15, rng.below(15) * 15)
    boxed("{at}", "stain", x, y, x + 15, y + 30)
  })

  var surveys = [survey_in(1, regions), survey_in(2, regions)]
  drawn = rng.below(2)
  surveys[drawn].registration = registration
  surveys[1 - drawn].registration = Registration { landmarks: sheared_grid() }
  lineage = Lineage.of(record_of(surveys))
  stage = lineage.stages[drawn]
  for at, region in stage.regions() {
    corners = regions[at].outline
    error = error_at(corners, registration, strays)
    accuracy = lineage.patches[region].placement.accuracy
    expect accuracy.is_poor == (error > tolerance)
    expect is_close(accuracy.reach, min(error, 5.0 * tolerance))
    expect Spot.in_image(stage, corners[0]).accuracy.is_poor
      == (error_at(corners[..1], registration, strays) > tolerance)

    links = lineage.incoming[region] + lineage.outgoing[region]
    if error > tolerance {
      expect not links.is_empty() and links.all(link => link.is_waiting())
    }
  }

  line = copy report.surveys(lineage, stage.id).lines()[1]
  named = strays.map((at, miss) => "; landmark {at + 1} is missed by {miss.to_fixed(2)}").join("")
  is_within = stage.alignment.error is some(overall) and overall <= tolerance
  expect line.ends_with(", tolerance {tolerance}" + if is_within { named } else { "" })
  expect report.landmarks(record_of(surveys), stage.id).lines()[0]
    == "{stage.id} (affine): {line.trim()}"
}

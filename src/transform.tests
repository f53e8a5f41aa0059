// Checks perspective alignments against plain fits that really leave out each landmark.
import random { Rng }
import ./lineage { Lineage }
import ./registration { Alignment, Registration }
import ./samples { boxed, is_close, outline, point, record_of, slanted, slanted_panel, survey_in }
import ./sketches { pick }
import ./survey { Region, Survey }
import ./views { PlainFit, View, jitter }

fn repeats(a: Landmark, b: Landmark) -> Bool { a.image == b.image or a.shared == b.shared }

fn miss_by(others: [Landmark], mark: Landmark) -> F64 {
  PlainFit.of(others).to_shared(mark.image).distance_to(mark.shared)
}

fn plain_error(landmarks: [Landmark]) -> F64 {
  var squares = 0.0
  for at, mark in landmarks {
    squares += miss_by(landmarks[..at] + landmarks[at + 1..], mark).powi(2)
  }

  (squares / F64(landmarks.size)).sqrt()
}

fn plain_miss(landmarks: [Landmark], mark: Landmark) -> F64 {
  miss_by(landmarks.filter(other => not repeats(mark, other)), mark)
}

// Lists a landmark again, perhaps with one of its two positions measured afresh.
fn draw_repeat(edit rng: Rng, landmarks: [Landmark]) -> Landmark {
  mark = pick(edit rng, landmarks)
  match rng.below(3) {
    0 => Landmark { ..mark, image: mark.image.plus(jitter(edit rng, 0.5)) }
    1 => Landmark { ..mark, shared: mark.shared.plus(jitter(edit rng, 3.0)) }
    else => mark
  }
}

test "the error, the misses and the strays are those of plain refits" (seed: u32) {
  set_time_limit(120s)
  var rng = random.new(seed)
  firsts = View.draw(edit rng).landmarks(edit rng, 8 + rng.below(2), rng.float() * 2.0)
  landmarks = firsts + List.filled_by(rng.below(4), _ => draw_repeat(edit rng, firsts))
  fit = Alignment.fit(Registration { landmarks, tolerance: 1.0, mapping: :perspective })
  expect fit.error is some(error)
    and is_close(error, max(plain_error(firsts), plain_error(landmarks)), 1e-4)
  for at, mark in landmarks {
    miss = max(plain_miss(firsts, mark), plain_miss(landmarks, mark))
    expect fit.misses[at] is some(own) and is_close(own, miss, 1e-4)
    stray = fit.strays.first_where(found => found.number == at + 1)
    expect (stray is not none) == (miss > 2.0) and is_close(stray?.miss else miss, miss, 1e-4)
  }
}

test "a landmark that's beyond the others' horizon can't be checked" {
  var registration = slanted_panel()
  registration.landmarks.push(Landmark {
    image: point(each(14400, 15000), 900),
    shared: point(2000, 130),
  })

  expect Alignment.fit(registration).error is none
}

test "a link holds by itself only if its survey's plain error is within the tolerance" (seed: u32) {
  set_time_limit(120s)
  var rng = random.new(seed)
  (view, count) = (View.draw(edit rng), pick(edit rng, [4, 8, 9]))
  noise = pick(edit rng, [0.0, 0.5, 1.0, 3.0])
  landmarks = view.landmarks(edit rng, count, noise)
  stain = boxed("a", "stain", 170, 120, 230, 180)
  drawn = Region { ..stain, outline: stain.outline.map(spot => view.shows(spot)) }
  registration = Registration { landmarks, mapping: :perspective }
  photographed = Survey { ..survey_in(pick(edit rng, [1, 3]), [drawn]), registration }
  links = Lineage.of(record_of([survey_in(2, [stain]), photographed])).links()
  is_good = count > 4 and plain_error(landmarks) <= 2.0
  expect links.map(link => link.standing)
    == [if is_good { :automatic } else { :waiting(:poor_alignment) }]
}

type Place = Int where -4 <= it <= 4

test "whatever the landmarks, the fit misses them by no more than its error" (
  places: List<(Place, Place, Place, Place)>,
) {
  landmarks = slanted_panel().landmarks[..each(0, 8)] + places.map(((a, b, x, y)) => {
    Landmark { image: point(a, b).times(900.0), shared: point(x, y).times(100.0) }
  })

  fit = Alignment.fit(Registration { landmarks, mapping: :perspective }) catch Unfit(_) { return }
  expect landmarks.all(mark => fit.shows(mark.image))
  expect 0.2 <= fit.accuracy(landmarks.map(mark => mark.image)).reach <= 10.0
  squares = landmarks.sum(mark => fit.to_shared(mark.image).distance_to(mark.shared).powi(2))
  if fit.error is some(error) {
    expect (squares / F64(landmarks.size)).sqrt() <= error + 1e-6
  }
}

// Poor alignments and stray landmarks, and the answers that warn of them.
import server/scenarios
import /src/main { import_survey, lineage, register, with_no_archive, with_surveys, with_tool }
import /src/registration { Landmark, Registration }
import /src/samples { boxed, grid, outline, pairing, rectangle, shifted, stain, survey_in }
import /src/survey { Region, Survey }

const unseen = "in the first survey; not seen since, and not marked repaired"

// Two of this survey's eight landmarks are swapped, so its regions are put far from their places.
fn swapped_survey(year: Int, take regions: List<Region>) -> Survey {
  places = rectangle(0, 0, 400, 300) + outline([(190, 20), (215, 280), (25, 140), (380, 165)])
  var landmarks = places.map(place => Landmark { image: place, shared: place })
  (landmarks[0].shared, landmarks[2].shared) = (places[2], places[0])
  Survey { ..survey_in(year, regions), registration: Registration { landmarks } }
}

test "three landmarks that are each listed twice still can't be checked" with scenarios {
  with_tool(() => {
    var survey = survey_in(2002, [stain("a", 0, 300)])
    three = copy survey.registration.landmarks[..3]
    survey.registration.landmarks = three + three
    expect import_survey(survey) == """
      #2 TODAY Ana imported 2002 (1 region)
        alignment is poor: checking it takes 4 landmarks with no 3 in a line
        2001/a -> 2002/a: waits, as the alignment is poor (overlap 100% and 100%)
      """
  })
}

test "a crack beside a stray landmark isn't linked to its neighbor" with scenarios {
  far = boxed("far", "crack", 60, 45, 61, 75)
  before = survey_in(2000, [
    boxed("a", "crack", 180, 105, 181, 135),
    boxed("b", "crack", 188, 105, 189, 135),
    far,
  ])
  after = survey_in(2001, [
    boxed("a", "crack", 172, 105, 173, 135),
    boxed("b", "crack", 180, 105, 181, 135),
    far,
  ])
  with_no_archive(() => {
    _ = import_survey(Survey { ..before, registration: grid(0) })
    expect import_survey(Survey { ..after, registration: grid(8) }) == """
      #2 TODAY Ana imported 2001 (3 regions)
        alignment is poor for 2 regions: error 1.37, tolerance 2; landmark 18 is missed by 8.00
        2000/a -> 2001/a: waits, as the alignment is poor (overlap 100% and 100%)
        2000/a -> 2001/b: waits, as the alignment is poor (overlap 100% and 100%)
        2000/b -> 2001/b: waits, as the alignment is poor (overlap 100% and 100%)
        2000/far -> 2001/far: linked (overlap 100% and 100%)
      """
    expect lineage("pending") == """
      2001: alignment is poor for 2 regions: error 1.37, tolerance 2; landmark 18 is missed by 8.00
      2000/a -> 2001/a: waits, as the alignment is poor (overlap 100% and 100%)
      2000/a -> 2001/b: waits, as the alignment is poor (overlap 100% and 100%)
      2000/b -> 2001/b: waits, as the alignment is poor (overlap 100% and 100%)
      """
  })
}

test "a stray landmark is named though no region is beside it" with scenarios {
  middle = boxed("a", "stain", 160, 100, 200, 140)
  corner = boxed("a", "stain", 0, 0, 40, 40)
  with_no_archive(() => {
    _ = import_survey(Survey { ..survey_in(2000, [middle]), registration: grid(0) })
    _ = import_survey(Survey { ..survey_in(2001, [middle]), registration: grid(3) })
    _ = import_survey(Survey { ..survey_in(2002, [corner]), registration: grid(8) })
    expect lineage("status") == """
      2000 (2000-01-01)
        alignment is good: error 0.00, tolerance 2
        2000/a (stain): in the first survey; continued as 2001/a
      2001 (2001-01-01)
        alignment is good: error 0.52, tolerance 2
        2001/a (stain): continues 2000/a; not seen since, and not marked repaired
      2002 (2002-01-01)
        alignment is good: error 1.37, tolerance 2; landmark 18 is missed by 8.00
        2002/a (stain): appeared; current
      """
    expect lineage("pending") == "no links are waiting"
    expect lineage("trace 170 110 --in 2002").lines()[0].ends_with(", by a poor alignment")
  })
}

test "pending names a survey whose fit is too poor to match anything" with scenarios {
  corner = boxed("a", "stain", 0, 0, 40, 40)
  var registration = pairing(rectangle(0, 0, 400, 300), rectangle(0, 0, 400, 300))
  registration.landmarks[0].shared.x = 200.0
  with_surveys(2000, [[corner]], () => {
    _ = import_survey(Survey { ..survey_in(2001, [corner]), registration })
    expect lineage("pending") == """
      2001: alignment is poor: error 200.00, tolerance 2
      no links are waiting
      """
    _ = register("2001", shifted(0))
    expect lineage("pending") == "no links are waiting"
  })
}

test "an old survey that can't be checked withholds \"appeared\" from its own kinds"
    with scenarios {
  var unchecked = survey_in(2000, [boxed("c", "crack", 10, 10, 50, 50)])
  unchecked.registration.landmarks.truncate(3)
  later = [boxed("c", "Crack", 300, 200, 340, 240), boxed("s", "stain", 100, 100, 160, 140)]
  with_no_archive(() => {
    for survey in [unchecked, survey_in(2005, []), survey_in(2010, later)] {
      _ = import_survey(survey)
    }

    expect lineage("status 2010") == """
      2010 (2010-01-01)
        alignment is good: error 0.00, tolerance 2
        2010/c (Crack): no earlier match, but the alignment is poor; current
        2010/s (stain): appeared; current
      """
  })
}

test "history warns of a poor alignment where damage isn't seen" with scenarios {
  same = boxed("p", "stain", 100, 100, 160, 130)
  with_surveys(2000, [[same]], () => {
    _ = import_survey(survey_in(2005, []))
    _ = import_survey(swapped_survey(2010, [same]))
    expect lineage("history 2000/p") == """
      2000 (2000-01-01)
        2000/p (stain): {unseen}; 2010 is poorly aligned
      2005 (2005-01-01)
        not seen
      2010 (2010-01-01)
        alignment is poor: error 214.98, tolerance 2
        not seen
      """
    expect lineage("trace 110 110").contains("2000/p (stain): {unseen}; 2010 is poorly aligned\n")
  })
}

test "an unseen region names the first later survey that may have misplaced it" with scenarios {
  same = boxed("p", "stain", 100, 100, 160, 130)
  with_surveys(2000, [[same, boxed("c", "crack", 20, 250, 60, 252)]], () => {
    _ = import_survey(swapped_survey(2020, [same]))
    _ = import_survey(swapped_survey(2010, [Region { ..same, kind: each("stain", "STAIN") }]))
    expect lineage("status 2000") == """
      2000 (2000-01-01)
        alignment is good: error 0.00, tolerance 2
        2000/p (stain): {unseen}; 2010 is poorly aligned
        2000/c (crack): {unseen}
      """
  })
}

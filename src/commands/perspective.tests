// Photographs that were taken at an angle, and what `landmarks` says of them.
import json
import server/scenarios { read_file, run_command, write_file }
import /src/main {
  expect_refusal, import_survey, lineage, register, register_json, with_no_archive, with_surveys,
  with_tool,
}
import /src/registration { Landmark, Mapping, Registration }
import /src/samples { boxed, grid, point, slanted, slanted_panel, stain, survey_in }
import /src/survey { Region, Survey }

fn long_crack() -> Region { boxed("c", "crack", 300, 40, 301, 240) }

// The survey of 2001, which shows these regions of the object in the slanted photograph.
fn slanted_survey(regions: [Region], take registration: Registration) -> Survey {
  drawn = regions.map(region => Region { ..region, outline: region.outline.map(slanted) })
  Survey { ..survey_in(2001, drawn), registration }
}

// Starts with a stain and a crack, and then a slanted photograph in which the stain has split.
fn with_slanted(registration: Registration, scene: fn()) {
  pieces = [boxed("l", "stain", 170, 110, 194, 130), boxed("r", "stain", 206, 110, 230, 130)]
  with_surveys(2000, [[boxed("a", "stain", 170, 110, 230, 130), long_crack()]], () => {
    _ = import_survey(slanted_survey(pieces + [long_crack()], registration))
    scene()
  })
}

test "a slanted photograph is linked while it's registered as perspective" with scenarios {
  affine = Registration { ..slanted_panel(), mapping: none }
  with_slanted(affine, () => {
    before = lineage("status 2001")
    expect before.lines()[1] == "  alignment is poor: error 26.50, tolerance 2"
    _ = register("2001", slanted_panel())
    expect lineage("status 2001") == """
      2001 (2001-01-01)
        alignment is good: error 0.00, tolerance 2
        2001/l (stain): split from 2000/a; current
        2001/r (stain): split from 2000/a; current
        2001/c (crack): continues 2000/c; current
      """
    _ = register("2001", Registration { ..affine, mapping: each(none, some(Mapping.affine)) })
    expect lineage("status 2001") == before
  })
}

test "an original has its mapping only if one was given" with scenarios {
  mapping = each(none, some(Mapping.affine), some(Mapping.perspective))
  with_slanted(Registration { ..slanted_panel(), mapping }, () => {
    field = mapping.map(given => ",\"mapping\":\"{given.name}\"") else ""
    expect lineage("original 2001").contains(`"tolerance":2` + field + `},"regions"`)
  })
}

test "no other mapping is accepted" with scenarios {
  with_tool(() => {
    text = json.encode(slanted_panel()).replace(`"top left nail"`, "null")
    _ = register_json("2001", text)
    for other in [`"curved"`, `"Affine"`, `""`, "null", "1", `{"affine":null}`, `{"affine":[]}`] {
      write_file("in", text.replace(`"perspective"`, other))
      result = run_command("art register 2001 in --by Ana")
      expect result.exit_code == 1 and result.stderr.contains("mapping")
    }
  })
}

test "four corners can't be checked in perspective, even with the center" with scenarios {
  var registration = slanted_panel()
  registration.landmarks[4] = Landmark { image: slanted(point(200, 150)), shared: point(200, 150) }
  registration.landmarks.truncate(each(4, 5))
  if each(false, true) { registration.landmarks += registration.landmarks }
  with_surveys(2000, [[long_crack()]], () => {
    _ = import_survey(slanted_survey([long_crack()], registration))
    expect lineage("pending") == """
      2001: alignment is poor: checking it takes 5 landmarks with no 3 in a line
      2000/c -> 2001/c: waits, as the alignment is poor (overlap 100% and 100%)
      """
  })
}

test "a link waits beside a stray landmark in perspective too" with scenarios {
  regions = [boxed("a", "stain", 170, 110, 190, 130), boxed("b", "stain", 20, 20, 40, 40)]
  landmarks = grid(8).landmarks.map(mark => Landmark { ..mark, image: slanted(mark.image) })
  with_surveys(2000, [copy regions[..]], () => {
    _ = import_survey(slanted_survey(regions, Registration { landmarks, mapping: :perspective }))
    expect lineage("pending") == """
      2001: alignment is poor for 1 region: error 1.39, tolerance 2; landmark 18 is missed by 8.00
      2000/a -> 2001/a: waits, as the alignment is poor (overlap 100% and 100%)
      """
  })
}

test "a spot in a slanted photograph is traced, as far as the horizon" with scenarios {
  whole = boxed("a", "stain", 170, 110, 230, 130)
  with_surveys(2000, [[whole]], () => {
    _ = import_survey(slanted_survey([whole], slanted_panel()))
    expect lineage("trace 1600 960 --in 2001") == """
      spot 200.00, 120.00
      2000 (2000-01-01)
        here: 2000/a (stain): in the first survey; continued as 2001/a
      2001 (2001-01-01)
        here: 2001/a (stain): continues 2000/a; current
      """
    expect lineage("trace 14399 0 --in 2001").lines()[0]
      == "spot 23038400.00, 0.00, by a poor alignment"
    for x in ["14400", "14401", "1e12"] {
      expect_refusal("trace {x} 960 --in 2001", "the spot is on or beyond the horizon")
    }
  })
}

test "a region towards the horizon is poorly aligned" with scenarios {
  var survey = slanted_survey([long_crack()], slanted_panel())
  survey.regions.push(boxed("far", "stain", 13000, 900, 13100, 1000))
  with_surveys(2000, [[long_crack()]], () => {
    _ = import_survey(survey)
    expect lineage("status 2001") == """
      2001 (2001-01-01)
        alignment is poor for 1 region far from the landmarks: error 0.00, tolerance 2
        2001/c (crack): continues 2000/c; current
        2001/far (stain): no earlier match, but the alignment is poor; current
      """
  })
}

test "an import or a correction is refused, naming each region at the horizon" with scenarios {
  survey = survey_in(2001, [
    stain("wide", 2000, 15000),
    stain("near", 2000, 14399),
    stain("on", 2000, 14400),
    stain("past", 15000, 16000),
  ])
  message = "part of an outline is on or beyond the horizon: wide, on, past"
  with_no_archive(() => {
    write_file("in", json.encode(Survey { ..survey, registration: slanted_panel() }))
    expect_refusal("import in --by Ana", message)

    _ = import_survey(survey)
    var registration = slanted_panel()
    write_file("in", json.encode(registration))
    expect_refusal("register 2001 in --by Ana", message)

    registration.landmarks.push(Landmark {
      image: slanted(point(-3200, 0)),
      shared: point(-3200, 0),
    })

    write_file("in", json.encode(registration))
    expect_refusal(
      "register 2001 in --by Ana",
      "the best perspective mapping puts a landmark on or beyond the horizon",
    )
  })
}

test "landmarks gives each one's miss, now or as things stood" with scenarios {
  var misplaced = slanted_panel()
  misplaced.landmarks[5].shared.y = 260.0
  with_slanted(Registration { ..slanted_panel(), mapping: none }, () => {
    _ = register("2001", misplaced)
    saved = read_file("art")
    expect lineage("landmarks 2001 --as-of 2") == """
      2001 (affine): alignment is poor: error 26.50, tolerance 2
        landmark 1 (top left nail): missed by 34.65
        landmark 2: missed by 32.15
        landmark 3: missed by 32.15
        landmark 4: missed by 34.65
        landmark 5: missed by 22.64
        landmark 6: missed by 22.64
        landmark 7: missed by 7.04
        landmark 8: missed by 8.57
      as perspective the error would be 0.00
      """
    expect lineage("landmarks 2001") == """
      2001 (perspective): alignment is poor: error 11.60, tolerance 2
        landmark 1 (top left nail): missed by 1.61
        landmark 2: missed by 1.61
        landmark 3: missed by 17.95
        landmark 4: missed by 17.95
        landmark 5: missed by 0.30
        landmark 6: missed by 20.00
        landmark 7: missed by 3.67
        landmark 8: missed by 3.67
      without landmark 6 the error would be 0.00
      """
    expect read_file("art") == saved
    expect_refusal("landmarks 2001 --as-of 1", "there is no survey 2001")
  })
}

test "landmarks says which of them can't be checked" with scenarios {
  var registration = slanted_panel()
  registration.landmarks[4] = Landmark { image: slanted(point(200, 150)), shared: point(200, 150) }
  registration.landmarks.truncate(5)
  with_slanted(registration, () => {
    expect lineage("landmarks 2001") == """
      2001 (perspective): alignment is poor: checking it takes 5 landmarks with no 3 in a line
        landmark 1 (top left nail): can't be checked
        landmark 2: can't be checked
        landmark 3: can't be checked
        landmark 4: can't be checked
        landmark 5: missed by 0.00
      """
  })
}

// These tests run the real main on a simulated machine.
import time
import server/scenarios {
  CommandResult, check_all_or_nothing, check_concurrent, read_file, run_command, write_file,
}
import ./registration { Landmark, Mapping, Registration }
import ./samples {
  boxed, correction, grid, outline, pairing, point, rectangle, shifted, slanted, slanted_panel,
  sloppy, stain, survey_in,
}
import ./survey { Region }

pub fn with_no_archive(scene: fn()) { scenarios.run(main, autostart: false, scene) }

// Starts with an archive of one survey a year.
pub fn with_surveys(first_year: Int, surveys: [List<Region>], scene: fn()) {
  with_no_archive(() => {
    for at, regions in surveys { _ = import_survey(survey_in(first_year + at, regions)) }
    scene()
  })
}

// Starts with an archive of one survey, and with files for more.
pub fn with_tool(scene: fn()) {
  with_no_archive(() => {
    write_file("2001.json", json.encode(survey_in(2001, [
      stain("a", 0, 300),
      stain("b", 500, 600),
    ])))
    write_file("2002.json", json.encode(survey_in(2002, [
      stain("l", 0, 100),
      stain("r", 200, 300),
    ])))
    write_file("2003.json", json.encode(survey_in(2003, [
      stain("m", 0, 300),
      stain("n", 560, 660),
    ])))
    write_file("good.json", json.encode(shifted(0)))
    write_file("sloppy.json", json.encode(sloppy()))
    _ = lineage("import 2001.json --by Ana")
    scene()
  })
}

// What a command that has to succeed prints, with TODAY for the date and no last newline.
pub fn lineage(arguments: Str) -> Text {
  result = run_command("art {arguments}")
  expect result.stderr == "" and result.exit_code == 0
  result.stdout.replace("{time.date(Clock.now())}", "TODAY").trim_end()
}

// Each of these four leaves its input in the file "in", and returns what was printed.
pub fn import_survey(survey: Survey) -> Text { import_json(json.encode(survey)) }

pub fn import_json(text: Str) -> Text {
  write_file("in", text)
  lineage("import in --by Ana")
}

pub fn register(survey: Str, registration: Registration) -> Text {
  register_json(survey, json.encode(registration))
}

pub fn register_json(survey: Str, text: Str) -> Text {
  write_file("in", text)
  lineage("register {survey} in --by Ana")
}

// The JSON of a value whose tolerance is 2, with another in its place or with none.
pub fn json_with_tolerance<T: Json>(value: T, tolerance: F64?) -> Text {
  field = tolerance.map(figure => ",\"tolerance\":{figure}") else ""
  json.encode(value).replace(`,"tolerance":2`, field)
}

pub fn expect_refusal(arguments: Str, message: Str) {
  before = read_file("art")
  expect run_command("art {arguments}")
    == CommandResult { exit_code: 1, stderr: "lineage: {message}\n" }
  expect read_file("art") == before
}

test "each change is logged, and only adds to the file" with scenarios {
  with_tool(() => {
    before = read_file("art") else panic("it was imported")
    _ = lineage("register 2001 sloppy.json --by Ben --note rechecked")
    expect lineage("log") == """
      #1 TODAY Ana imported 2001 (2 regions)
      #2 TODAY Ben corrected the registration of 2001: rechecked
      """
    expect lineage("log --as-of 1") == "#1 TODAY Ana imported 2001 (2 regions)"
    expect read_file("art") is some(after) and after.starts_with(before)
  })
}

test "an outline comes back as drawn after a correction" with scenarios {
  with_tool(() => {
    region =
      `{"id":"c/1","kind":"Riß","outline":[[0.1,7],[33.333333333333336,-2.5],[9,80],[0.1,7]]}`
    survey = json.encode(survey_in(2005, [])).replace(`"regions":[]`, "\"regions\":[{region}]")
    _ = import_json(survey)
    _ = register("2005", sloppy())
    expect lineage("original 2005/c/1") == region
    expect lineage("original 2005") == survey
  })
}

test "an original's note can't drive the terminal" with scenarios {
  with_tool(() => {
    region = Region { ..stain("a", 0, 9), note: "\u{9b}2J\u{202e}ß" }
    _ = import_survey(survey_in(2005, [region]))
    expect lineage("original 2005/a").ends_with(`"note":"\u009b2J\u202eß"}`)
  })
}

test "no command prints an unsafe character, and an original loses none" with scenarios {
  var text = "a\\"
  for code in 0..=0x10ffff {
    if Char.of(u32(code)) is some(c) and c.is_unsafe_to_print() { text.push_char(c) }
  }

  region = Region { ..stain(text, 0, 300), kind: text, note: text }
  var survey = Survey { ..survey_in(2005, [region]), image: text, treatment: text }
  survey.registration.landmarks[0].name = text
  with_tool(() => {
    var printed = import_survey(survey) + import_survey(Survey { ..survey, id: text })
    refusal = run_command("art import in --by Ana").stderr  // That file still has the second.
    printed += refusal.replace("\t", " ")  // A refusal keeps its tabs, which do no harm.
    for question in ["status", "pending", "history 2001/a", "trace 5 5", "log", "original 2005"] {
      printed += lineage(question)
    }

    printed += lineage("landmarks 2005")
    expect printed.char_list().filter(c => c.is_unsafe_to_print() and c != '\n') == []
    expect json.decode_strict<Survey>(lineage("original 2005")) == survey
  })
}

test "a refusal says why, and changes nothing" with scenarios {
  with_tool(() => {
    expect_refusal("import 2001.json --by Ana", "there is already a survey 2001")
    expect_refusal("import x --by Ana", "\"x\": no such file or folder")
    expect_refusal("register 1999 good.json --by Ana", "there is no survey 1999")
    expect_refusal("original 2001/z", "there is no region 2001/z")
    expect_refusal("log --as-of 7", "there is no entry 7")
    write_file("typo", `{"landmarks":[],"tolerence":1}`)
    expect_refusal(
      "register 2001 typo --by Ana",
      "typo: line 1: tolerence isn't allowed here. Did you mean tolerance?",
    )
    write_file(
      "null",
      json_with_tolerance(shifted(0), 1.0).replace(`"tolerance":1`, `"tolerance":null`),
    )
    expect run_command("art register 2001 null --by Ana").exit_code == 1
    expect run_command("art import 2002.json").exit_code == 2
  })
}

test "a damaged archive is reported, and isn't written over" with scenarios {
  with_tool(() => {
    saved = read_file("art") else panic("it was imported")
    write_file("art", saved + saved)
    expect_refusal(
      "import 2002.json --by Ana",
      "the archive is damaged at entry 2: its line is numbered 1",
    )

    write_file("art", saved.first_bytes(40))
    expect run_command("art import 2002.json --by Ana").stderr.contains("damaged at entry 1")
    expect read_file("art") == saved.first_bytes(40)

    write_file("art", saved.trim_end())  // An editor may drop the last newline, which does no harm.
    _ = lineage("import 2002.json --by Ana")
    expect lineage("log").lines().size == 2
  })
}

test "status and pending show what's settled and what waits" with scenarios {
  with_tool(() => {
    expect lineage("pending") == "no links are waiting"
    _ = lineage("import 2002.json --by Ana")
    _ = lineage("import 2003.json --by Ana")
    expect lineage("status") == """
      2001 (2001-01-01)
        alignment is good: error 0.00, tolerance 2
        2001/a (stain): in the first survey; split into 2002/l, 2002/r
        2001/b (stain): in the first survey; fate undecided; 1 link waits
      2002 (2002-01-01)
        alignment is good: error 0.00, tolerance 2
        2002/l (stain): split from 2001/a; merged into 2003/m
        2002/r (stain): split from 2001/a; merged into 2003/m
      2003 (2003-01-01)
        alignment is good: error 0.00, tolerance 2
        2003/m (stain): merged from 2002/l, 2002/r; current
        2003/n (stain): origin undecided; current; 1 link waits
      """
    expect lineage("pending")
      == "2001/b -> 2003/n: waits, as the outlines only partly overlap (overlap 40% and 40%)"
    expect lineage("status 2001 --as-of 2").lines()[3]
      == "  2001/b (stain): in the first survey; not seen since, and not marked repaired"
    expect_refusal("status 2003 --as-of 2", "there is no survey 2003")
  })
}

test "history shows a region's line, and the evidence for it" with scenarios {
  with_tool(() => {
    _ = lineage("import 2002.json --by Ana")
    _ = lineage("import 2003.json --by Ana")
    expect lineage("history 2002/l") == """
      2001 (2001-01-01)
        2001/a (stain): in the first survey; split into 2002/l, 2002/r
      2002 (2002-01-01)
        2002/l (stain): split from 2001/a; merged into 2003/m
      2003 (2003-01-01)
        2003/m (stain): merged from 2002/l, 2002/r; current
      links
        2001/a -> 2002/l: linked (overlap 33% and 100%)
        2001/a -> 2002/r: linked (overlap 33% and 100%)
        2002/l -> 2003/m: linked (overlap 100% and 33%)
        2002/r -> 2003/m: linked (overlap 100% and 33%)
      """
    expect lineage("history 2001/b").contains("2002 (2002-01-01)\n  not seen\n")
    expect_refusal("history 2001/z", "there is no region 2001/z")
  })
}

test "history doesn't call a region unseen while its link waits" with scenarios {
  with_tool(() => {
    _ = lineage("import 2003.json --by Ana")
    _ = register("2003", sloppy())
    expect lineage("history 2001/a") == """
      2001 (2001-01-01)
        2001/a (stain): in the first survey; fate undecided; 1 link waits
      2003 (2003-01-01)
        alignment is poor: error 3.99, tolerance 2
        undecided, as a link waits
      links
        2001/a -> 2003/m: waits, as the alignment is poor (overlap 100% and 100%)
      """
  })
}

test "trace follows a spot through its treatments" with scenarios {
  with_tool(() => {
    cleaned = Survey {
      ..survey_in(2002, []),
      treatment: "cleaning\u{1b}[2J",
      registration: shifted(-600),
    }

    _ = import_survey(cleaned)
    expect lineage("trace -50 20.5 --in 2002") == """
      spot 550.00, 20.50
      2001 (2001-01-01)
        here: 2001/b (stain): in the first survey; not seen since, and not marked repaired
      2002 (2002-01-01), after cleaning\u{fffd}[2J
        nothing outlined here
      """
    expect lineage("trace 550 20.5") == lineage("trace -50 20.5 --in 2002")

    _ = register("2001", sloppy())
    expect lineage("trace 550 50 --in 2001").lines()[0].ends_with(", by a poor alignment")
    expect lineage("trace 550 50").lines()[2].starts_with("  alignment is poor: ")
    expect_refusal("trace 1e12 0", "the spot is more than a billion from the origin")
    expect_refusal("trace 0 0 --in 1999", "there is no survey 1999")
  })
}

test "a change reports each link that it makes, changes or undoes" with scenarios {
  with_tool(() => {
    expect lineage("import 2003.json --by Ana") == """
      #2 TODAY Ana imported 2003 (2 regions)
        alignment is good: error 0.00, tolerance 2
        2001/a -> 2003/m: linked (overlap 100% and 100%)
        2001/b -> 2003/n: waits, as the outlines only partly overlap (overlap 40% and 40%)
      """
    expect lineage("import 2002.json --by Ana").ends_with("%)\n  2001/a -> 2003/m: dropped")
    expect register("2002", sloppy()).count("waits, as the alignment is poor") == 4
    expect register("2002", shifted(0)).count(": linked") == 4
    expect lineage("accept 2001/b 2003/m --by Ben") == """
      #6 TODAY Ben accepted 2001/b -> 2003/m
        2001/b -> 2003/m: accepted in #6
      """
  })
}

test "three landmarks that are each listed twice still can't be checked" with scenarios {
  with_tool(() => {
    var survey = survey_in(2002, [stain("a", 0, 300)])
    three = copy survey.registration.landmarks[..3]
    survey.registration.landmarks = three + three
    expect import_survey(survey) == """
      #2 TODAY Ana imported 2002 (1 region)
        alignment is poor: checking it takes 4 landmarks with no 3 in a line
        2001/a -> 2002/a: waits, as the alignment is poor (overlap 100% and 100%)
      """
  })
}

test "a crack beside a stray landmark isn't linked to its neighbor" with scenarios {
  far = boxed("far", "crack", 60, 45, 61, 75)
  before = survey_in(2000, [
    boxed("a", "crack", 180, 105, 181, 135),
    boxed("b", "crack", 188, 105, 189, 135),
    far,
  ])
  after = survey_in(2001, [
    boxed("a", "crack", 172, 105, 173, 135),
    boxed("b", "crack", 180, 105, 181, 135),
    far,
  ])
  with_no_archive(() => {
    _ = import_survey(Survey { ..before, registration: grid(0) })
    expect import_survey(Survey { ..after, registration: grid(8) }) == """
      #2 TODAY Ana imported 2001 (3 regions)
        alignment is poor for 2 regions: error 1.37, tolerance 2; landmark 18 is missed by 8.00
        2000/a -> 2001/a: waits, as the alignment is poor (overlap 100% and 100%)
        2000/a -> 2001/b: waits, as the alignment is poor (overlap 100% and 100%)
        2000/b -> 2001/b: waits, as the alignment is poor (overlap 100% and 100%)
        2000/far -> 2001/far: linked (overlap 100% and 100%)
      """
    expect lineage("pending") == """
      2001: alignment is poor for 2 regions: error 1.37, tolerance 2; landmark 18 is missed by 8.00
      2000/a -> 2001/a: waits, as the alignment is poor (overlap 100% and 100%)
      2000/a -> 2001/b: waits, as the alignment is poor (overlap 100% and 100%)
      2000/b -> 2001/b: waits, as the alignment is poor (overlap 100% and 100%)
      """
  })
}

test "a stray landmark is named though no region is beside it" with scenarios {
  middle = boxed("a", "stain", 160, 100, 200, 140)
  corner = boxed("a", "stain", 0, 0, 40, 40)
  with_no_archive(() => {
    _ = import_survey(Survey { ..survey_in(2000, [middle]), registration: grid(0) })
    _ = import_survey(Survey { ..survey_in(2001, [middle]), registration: grid(3) })
    _ = import_survey(Survey { ..survey_in(2002, [corner]), registration: grid(8) })
    expect lineage("status") == """
      2000 (2000-01-01)
        alignment is good: error 0.00, tolerance 2
        2000/a (stain): in the first survey; continued as 2001/a
      2001 (2001-01-01)
        alignment is good: error 0.52, tolerance 2
        2001/a (stain): continues 2000/a; not seen since, and not marked repaired
      2002 (2002-01-01)
        alignment is good: error 1.37, tolerance 2; landmark 18 is missed by 8.00
        2002/a (stain): appeared; current
      """
    expect lineage("pending") == "no links are waiting"
    expect lineage("trace 170 110 --in 2002").lines()[0].ends_with(", by a poor alignment")
  })
}

test "pending names a survey whose fit is too poor to match anything" with scenarios {
  corner = boxed("a", "stain", 0, 0, 40, 40)
  var registration = pairing(rectangle(0, 0, 400, 300), rectangle(0, 0, 400, 300))
  registration.landmarks[0].shared.x = 200.0
  with_surveys(2000, [[corner]], () => {
    _ = import_survey(Survey { ..survey_in(2001, [corner]), registration })
    expect lineage("pending") == """
      2001: alignment is poor: error 200.00, tolerance 2
      no links are waiting
      """
    _ = register("2001", shifted(0))
    expect lineage("pending") == "no links are waiting"
  })
}

fn long_crack() -> Region { boxed("c", "crack", 300, 40, 301, 240) }

// The survey of 2001, which shows these regions of the object in the slanted photograph.
fn slanted_survey(regions: [Region], take registration: Registration) -> Survey {
  drawn = regions.map(region => Region { ..region, outline: region.outline.map(slanted) })
  Survey { ..survey_in(2001, drawn), registration }
}

// Starts with a stain and a crack, and then a slanted photograph in which the stain has split.
fn with_slanted(registration: Registration, scene: fn()) {
  pieces = [boxed("l", "stain", 170, 110, 194, 130), boxed("r", "stain", 206, 110, 230, 130)]
  with_surveys(2000, [[boxed("a", "stain", 170, 110, 230, 130), long_crack()]], () => {
    _ = import_survey(slanted_survey(pieces + [long_crack()], registration))
    scene()
  })
}

test "a slanted photograph is linked while it's registered as perspective" with scenarios {
  affine = Registration { ..slanted_panel(), mapping: none }
  with_slanted(affine, () => {
    before = lineage("status 2001")
    expect before.lines()[1] == "  alignment is poor: error 26.50, tolerance 2"
    _ = register("2001", slanted_panel())
    expect lineage("status 2001") == """
      2001 (2001-01-01)
        alignment is good: error 0.00, tolerance 2
        2001/l (stain): split from 2000/a; current
        2001/r (stain): split from 2000/a; current
        2001/c (crack): continues 2000/c; current
      """
    _ = register("2001", Registration { ..affine, mapping: each(none, some(Mapping.affine)) })
    expect lineage("status 2001") == before
  })
}

test "an original has its mapping only if one was given" with scenarios {
  mapping = each(none, some(Mapping.affine), some(Mapping.perspective))
  with_slanted(Registration { ..slanted_panel(), mapping }, () => {
    field = mapping.map(given => ",\"mapping\":\"{given.name}\"") else ""
    expect lineage("original 2001").contains(`"tolerance":2` + field + `},"regions"`)
  })
}

test "no other mapping is accepted" with scenarios {
  with_tool(() => {
    text = json.encode(slanted_panel()).replace(`"top left nail"`, "null")
    _ = register_json("2001", text)
    for other in [`"curved"`, `"Affine"`, `""`, "null", "1", `{"affine":null}`, `{"affine":[]}`] {
      write_file("in", text.replace(`"perspective"`, other))
      result = run_command("art register 2001 in --by Ana")
      expect result.exit_code == 1 and result.stderr.contains("mapping")
    }
  })
}

test "four corners can't be checked in perspective, even with the center" with scenarios {
  var registration = slanted_panel()
  registration.landmarks[4] = Landmark { image: slanted(point(200, 150)), shared: point(200, 150) }
  registration.landmarks.truncate(each(4, 5))
  if each(false, true) { registration.landmarks += registration.landmarks }
  with_surveys(2000, [[long_crack()]], () => {
    _ = import_survey(slanted_survey([long_crack()], registration))
    expect lineage("pending") == """
      2001: alignment is poor: checking it takes 5 landmarks with no 3 in a line
      2000/c -> 2001/c: waits, as the alignment is poor (overlap 100% and 100%)
      """
  })
}

test "a link waits beside a stray landmark in perspective too" with scenarios {
  regions = [boxed("a", "stain", 170, 110, 190, 130), boxed("b", "stain", 20, 20, 40, 40)]
  landmarks = grid(8).landmarks.map(mark => Landmark { ..mark, image: slanted(mark.image) })
  with_surveys(2000, [copy regions[..]], () => {
    _ = import_survey(slanted_survey(regions, Registration { landmarks, mapping: :perspective }))
    expect lineage("pending") == """
      2001: alignment is poor for 1 region: error 1.39, tolerance 2; landmark 18 is missed by 8.00
      2000/a -> 2001/a: waits, as the alignment is poor (overlap 100% and 100%)
      """
  })
}

test "a spot in a slanted photograph is traced, as far as the horizon" with scenarios {
  whole = boxed("a", "stain", 170, 110, 230, 130)
  with_surveys(2000, [[whole]], () => {
    _ = import_survey(slanted_survey([whole], slanted_panel()))
    expect lineage("trace 1600 960 --in 2001") == """
      spot 200.00, 120.00
      2000 (2000-01-01)
        here: 2000/a (stain): in the first survey; continued as 2001/a
      2001 (2001-01-01)
        here: 2001/a (stain): continues 2000/a; current
      """
    expect lineage("trace 14399 0 --in 2001").lines()[0]
      == "spot 23038400.00, 0.00, by a poor alignment"
    for x in ["14400", "14401", "1e12"] {
      expect_refusal("trace {x} 960 --in 2001", "the spot is on or beyond the horizon")
    }
  })
}

test "a region towards the horizon is poorly aligned" with scenarios {
  var survey = slanted_survey([long_crack()], slanted_panel())
  survey.regions.push(boxed("far", "stain", 13000, 900, 13100, 1000))
  with_surveys(2000, [[long_crack()]], () => {
    _ = import_survey(survey)
    expect lineage("status 2001") == """
      2001 (2001-01-01)
        alignment is poor for 1 region far from the landmarks: error 0.00, tolerance 2
        2001/c (crack): continues 2000/c; current
        2001/far (stain): no earlier match, but the alignment is poor; current
      """
  })
}

test "an import or a correction is refused, naming each region at the horizon" with scenarios {
  survey = survey_in(2001, [
    stain("wide", 2000, 15000),
    stain("near", 2000, 14399),
    stain("on", 2000, 14400),
    stain("past", 15000, 16000),
  ])
  message = "part of an outline is on or beyond the horizon: wide, on, past"
  with_no_archive(() => {
    write_file("in", json.encode(Survey { ..survey, registration: slanted_panel() }))
    expect_refusal("import in --by Ana", message)

    _ = import_survey(survey)
    var registration = slanted_panel()
    write_file("in", json.encode(registration))
    expect_refusal("register 2001 in --by Ana", message)

    registration.landmarks.push(Landmark {
      image: slanted(point(-3200, 0)),
      shared: point(-3200, 0),
    })

    write_file("in", json.encode(registration))
    expect_refusal(
      "register 2001 in --by Ana",
      "the best perspective mapping puts a landmark on or beyond the horizon",
    )
  })
}

test "landmarks gives each one's miss, now or as things stood" with scenarios {
  var misplaced = slanted_panel()
  misplaced.landmarks[5].shared.y = 260.0
  with_slanted(Registration { ..slanted_panel(), mapping: none }, () => {
    _ = register("2001", misplaced)
    saved = read_file("art")
    expect lineage("landmarks 2001 --as-of 2") == """
      2001 (affine): alignment is poor: error 26.50, tolerance 2
        landmark 1 (top left nail): missed by 34.65
        landmark 2: missed by 32.15
        landmark 3: missed by 32.15
        landmark 4: missed by 34.65
        landmark 5: missed by 22.64
        landmark 6: missed by 22.64
        landmark 7: missed by 7.04
        landmark 8: missed by 8.57
      as perspective the error would be 0.00
      """
    expect lineage("landmarks 2001") == """
      2001 (perspective): alignment is poor: error 11.60, tolerance 2
        landmark 1 (top left nail): missed by 1.61
        landmark 2: missed by 1.61
        landmark 3: missed by 17.95
        landmark 4: missed by 17.95
        landmark 5: missed by 0.30
        landmark 6: missed by 20.00
        landmark 7: missed by 3.67
        landmark 8: missed by 3.67
      without landmark 6 the error would be 0.00
      """
    expect read_file("art") == saved
    expect_refusal("landmarks 2001 --as-of 1", "there is no survey 2001")
  })
}

test "landmarks says which of them can't be checked" with scenarios {
  var registration = slanted_panel()
  registration.landmarks[4] = Landmark { image: slanted(point(200, 150)), shared: point(200, 150) }
  registration.landmarks.truncate(5)
  with_slanted(registration, () => {
    expect lineage("landmarks 2001") == """
      2001 (perspective): alignment is poor: checking it takes 5 landmarks with no 3 in a line
        landmark 1 (top left nail): can't be checked
        landmark 2: can't be checked
        landmark 3: can't be checked
        landmark 4: can't be checked
        landmark 5: missed by 0.00
      """
  })
}

fn day(text: Str) -> time.Date { time.Date.read(text) else panic("that's a date") }

// Starts with a stain that split in a cleaning, but whose first survey has 2019 for 2009.
fn with_misdated(scene: fn(Survey)) {
  before = Survey {
    ..survey_in(1, [boxed("s", "stain", 100, 100, 160, 130)]),
    id: "before",
    date: day("2019-03-02"),
  }

  pieces = [boxed("l", "stain", 100, 100, 125, 130), boxed("r", "stain", 135, 100, 160, 130)]
  after = Survey {
    ..survey_in(1, pieces),
    id: "after",
    date: day("2010-09-14"),
    treatment: "cleaning",
  }

  with_no_archive(() => {
    for survey in [before, after] { _ = import_survey(survey) }
    scene(before)
  })
}

test "a corrected date turns a merge into a split, and the past stays as it was" with scenarios {
  with_misdated(imported => {
    expect lineage("redate before 2009-03-02 --by Ana") == """
      #3 TODAY Ana corrected the date of before to 2009-03-02
        before/s -> after/l: linked (overlap 42% and 100%)
        before/s -> after/r: linked (overlap 42% and 100%)
        after/l -> before/s: dropped
        after/r -> before/s: dropped
      """
    expect read_file("art") is some(saved)
      and saved.ends_with(
        `"change":{"type":"redating","survey":"before","date":"2009-03-02"}}}` + "\n"
      )
    expect lineage("status") == """
      before (2009-03-02)
        alignment is good: error 0.00, tolerance 2
        before/s (stain): in the first survey; split into after/l, after/r
      after (2010-09-14), after cleaning
        alignment is good: error 0.00, tolerance 2
        after/l (stain): split from before/s; current
        after/r (stain): split from before/s; current
      """
    expect lineage("status --as-of 2") == """
      after (2010-09-14), after cleaning
        alignment is good: error 0.00, tolerance 2
        after/l (stain): in the first survey; merged into before/s
        after/r (stain): in the first survey; merged into before/s
      before (2019-03-02)
        alignment is good: error 0.00, tolerance 2
        before/s (stain): merged from after/l, after/r; current
      """
    expect lineage("log") == """
      #1 TODAY Ana imported before (1 region)
      #2 TODAY Ana imported after (2 regions)
      #3 TODAY Ana corrected the date of before to 2009-03-02
      """
    expect lineage("original before") == json.encode(imported)
  })
}

test "the latest date counts, and a tie goes by import" with scenarios {
  with_misdated(_ => {
    for date in ["2009-03-02", "2012-01-01", "2010-09-14"] {
      _ = lineage("redate before {date} --by Ana")
    }

    expect lineage("trace 110 110") == """
      spot 110.00, 110.00
      before (2010-09-14)
        here: before/s (stain): in the first survey; split into after/l, after/r
      after (2010-09-14), after cleaning
        here: after/l (stain): split from before/s; current
      """
    expect lineage("redate before 2010-09-14 --by Ben --note checked")
      == "#6 TODAY Ben corrected the date of before to 2010-09-14: checked"
  })
}

test "a survey that's redated to the day of a repair is in doubt" with scenarios {
  same = stain("s", 100, 160)
  with_surveys(2009, [[same], [same]], () => {
    _ = lineage("repair 2009/s --date 2011-05-01 --by Ana")
    _ = lineage("redate 2010 2011-04-30 --by Ana")
    expect lineage("pending") == "no links are waiting"
    _ = lineage("redate 2010 2011-05-01 --by Ana")
    expect lineage("pending")
      == "2009/s -> 2010/s: waits, as the earlier region was marked repaired (overlap 100% and 100%)"
  })
}

test "redating takes a known survey, a real date and a name" with scenarios {
  with_misdated(_ => {
    saved = read_file("art")
    expect_refusal("redate during 2009-03-02 --by Ana", "there is no survey during")
    for rest in ["2009-02-30 --by Ana", "2009-3-2 --by Ana", "2009 --by Ana", "2009-03-02"] {
      result = run_command("art redate before {rest}")
      expect result.exit_code == 2 and result.stdout == ""
    }

    expect read_file("art") == saved
  })
}

test "a refused date says what to take back first" with scenarios {
  with_misdated(_ => {
    for piece in ["l", "r"] { _ = lineage("accept after/{piece} before/s --by Ana") }
    expect_refusal(
      "redate before 2009-03-02 --by Ana",
      "that date would put a child before its accepted parent, so first reject "
        + "after/l -> before/s, after/r -> before/s",
    )

    for piece in ["l", "r"] { _ = lineage("reject after/{piece} before/s --by Ana") }
    _ = lineage("redate before 2009-03-02 --by Ana")
    expect lineage("pending") == """
      before/s -> after/l: waits, as the opposite link was rejected (overlap 42% and 100%)
      before/s -> after/r: waits, as the opposite link was rejected (overlap 42% and 100%)
      """
    for piece in ["l", "r"] { _ = lineage("accept before/s after/{piece} --by Ana") }
    expect lineage("status before").ends_with("split into after/l, after/r")

    _ = lineage("repair before/s --date 2009-06-01 --by Ana")
    expect_refusal(
      "redate before 2009-06-02 --by Ana",
      "that date would put a repair before its own survey, so first reopen before/s",
    )
  })
}

test "a swap and an acceptance at once can't both be entered" with scenarios {
  with_misdated(_ => {
    check_concurrent(
      "art redate before 2009-03-02 --by Ana",
      "art accept after/l before/s --by Ben",
      reads: ["art log", "art status"],
    )
  })
}

test "a correction with no tolerance keeps the survey's own" with scenarios {
  var survey = survey_in(2010, [stain("p", 100, 160)])
  survey.registration.landmarks[0].shared.x = 1.0
  with_surveys(2000, [copy survey.regions], () => {
    _ = import_json(json_with_tolerance(survey, 0.2))
    expect register_json("2010", json_with_tolerance(survey.registration, none)) == """
      #3 TODAY Ana corrected the registration of 2010
        alignment is poor: error 1.00, tolerance 0.2
      """
    expect lineage("pending").contains("2000/p -> 2010/p: waits, as the alignment is poor")
    expect read_file("art") is some(saved) and saved.lines()[2].contains(`"tolerance":0.2`)
  })
}

test "a correction that's already recorded keeps its tolerance" with scenarios {
  var survey = survey_in(2010, [stain("p", 100, 160)])
  survey.registration.landmarks[0].shared.x = 1.0
  recorded = correction("2010", survey.registration)
  with_surveys(2000, [copy survey.regions], () => {
    _ = import_json(json_with_tolerance(survey, 0.2))
    saved = read_file("art") else panic("it was imported")
    entry = json_with_tolerance(recorded, each(some(2.0), none))
    write_file("art", saved + `{"number":3,"entry":` + entry + "}\n")
    expect lineage("status 2010") == """
      2010 (2010-01-01)
        alignment is good: error 1.00, tolerance 2
        2010/p (stain): continues 2000/p; current
      """
  })
}

type Year = Int where 2001 <= it <= 2002
type Quarters = Int where 1 <= it <= 12
type Step = survey(Quarters?) | correction(Quarters?, Mapping?) | new_date(Year) | repair
type Steps = List<(Year, Step)> where it.size <= 8

test "a survey's tolerance changes only when a new one is given" (steps: Steps) with scenarios {
  with_no_archive(() => {
    var tolerances = Map<Int, F64>()
    opening: List<(Year, Step)> = [(2001, :survey(1))]
    for (year, step) in opening + steps {
      var given: F64? = none
      arguments = match step {
        :survey(quarters) => {
          given = quarters.map(count => F64(count) / 4.0)
          write_file("in", json_with_tolerance(survey_in(year, [stain("a", 0, 100)]), given))
          "import in"
        }
        :correction(quarters, mapping) => {
          given = quarters.map(count => F64(count) / 4.0)
          write_file("in", json_with_tolerance(Registration { ..grid(0), mapping }, given))
          "register {year} in"
        }
        :new_date(other) => "redate {year} {other}-06-01"
        :repair => "repair {year}/a"
      }

      if run_command("art {arguments} --by Ana").exit_code == 0 {
        tolerances[year] = given else tolerances.get(year) else 2.0
      } else {
        expect step is :repair or tolerances.has(year) == (step is :survey(_))
      }

      for id, tolerance in tolerances {
        expect lineage("status {id}").lines()[1].ends_with(", tolerance {tolerance}")
      }
    }
  })
}

test "a correction with no tolerance doesn't undo one that's given at the same time"
    with scenarios {
  with_tool(() => {
    write_file("plain", json_with_tolerance(sloppy(), none))
    write_file("strict", json_with_tolerance(shifted(0), 0.2))
    check_concurrent(
      "art register 2001 plain --by Ana",
      "art register 2001 strict --by Ben",
      reads: ["art log", "art status"],
    )
  })
}

// Two of this survey's eight landmarks are swapped, so its regions are put far from their places.
fn swapped_survey(year: Int, take regions: List<Region>) -> Survey {
  places = rectangle(0, 0, 400, 300) + outline([(190, 20), (215, 280), (25, 140), (380, 165)])
  var landmarks = places.map(place => Landmark { image: place, shared: place })
  (landmarks[0].shared, landmarks[2].shared) = (places[2], places[0])
  Survey { ..survey_in(year, regions), registration: Registration { landmarks } }
}

const unseen = "in the first survey; not seen since, and not marked repaired"

test "history warns of a poor alignment where damage isn't seen" with scenarios {
  same = boxed("p", "stain", 100, 100, 160, 130)
  with_surveys(2000, [[same]], () => {
    _ = import_survey(survey_in(2005, []))
    _ = import_survey(swapped_survey(2010, [same]))
    expect lineage("history 2000/p") == """
      2000 (2000-01-01)
        2000/p (stain): {unseen}; 2010 is poorly aligned
      2005 (2005-01-01)
        not seen
      2010 (2010-01-01)
        alignment is poor: error 214.98, tolerance 2
        not seen
      """
    expect lineage("trace 110 110").contains("2000/p (stain): {unseen}; 2010 is poorly aligned\n")
  })
}

test "an unseen region names the first later survey that may have misplaced it" with scenarios {
  same = boxed("p", "stain", 100, 100, 160, 130)
  with_surveys(2000, [[same, boxed("c", "crack", 20, 250, 60, 252)]], () => {
    _ = import_survey(swapped_survey(2020, [same]))
    _ = import_survey(swapped_survey(2010, [Region { ..same, kind: each("stain", "STAIN") }]))
    expect lineage("status 2000") == """
      2000 (2000-01-01)
        alignment is good: error 0.00, tolerance 2
        2000/p (stain): {unseen}; 2010 is poorly aligned
        2000/c (crack): {unseen}
      """
  })
}

table Concurrent | arguments: Str {
  second         | "art import 2002.json --by Ana"
  third          | "art import 2003.json --by Ben"
  register       | "art register 2001 sloppy.json --by Cy"
  repair         | "art repair 2001/a --by Di"
  log            | "art log"
}

test "two commands at once act as if one ran after the other" (
  first: Concurrent,
  second: Concurrent,
) with scenarios {
  with_tool(() => check_concurrent(first.arguments, second.arguments, reads: ["art log"]))
}

test "whatever fails, an entry is added whole or not at all" with scenarios {
  with_tool(() => check_all_or_nothing("art import 2002.json --by Ana", reads: ["art log"]))
}

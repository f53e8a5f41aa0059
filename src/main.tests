// These tests run the real main on a simulated machine.
import time
import server/scenarios {
  CommandResult, check_all_or_nothing, check_concurrent, read_file, run_command, write_file,
}
import ./registration { Registration }
import ./samples { boxed, shifted, sloppy, stain, survey_in }
import ./survey { Region }

pub fn with_no_archive(scene: fn()) { scenarios.run(main, autostart: false, scene) }

// Starts with an archive of one survey a year.
pub fn with_surveys(first_year: Int, surveys: [List<Region>], scene: fn()) {
  with_no_archive(() => {
    for at, regions in surveys { _ = import_survey(survey_in(first_year + at, regions)) }
    scene()
  })
}

// Starts with an archive of one survey, and with files for more.
pub fn with_tool(scene: fn()) {
  with_no_archive(() => {
    write_file("2001.json", json.encode(survey_in(2001, [
      stain("a", 0, 300),
      stain("b", 500, 600),
    ])))
    write_file("2002.json", json.encode(survey_in(2002, [
      stain("l", 0, 100),
      stain("r", 200, 300),
    ])))
    write_file("2003.json", json.encode(survey_in(2003, [
      stain("m", 0, 300),
      stain("n", 560, 660),
    ])))
    write_file("good.json", json.encode(shifted(0)))
    write_file("sloppy.json", json.encode(sloppy()))
    _ = lineage("import 2001.json --by Ana")
    scene()
  })
}

// What a command that has to succeed prints, with TODAY for the date and no last newline.
pub fn lineage(arguments: Str) -> Text {
  result = run_command("art {arguments}")
  expect result.stderr == "" and result.exit_code == 0
  result.stdout.replace("{time.date(Clock.now())}", "TODAY").trim_end()
}

// Each of these four leaves its input in the file "in", and returns what was printed.
pub fn import_survey(survey: Survey) -> Text { import_json(json.encode(survey)) }

pub fn import_json(text: Str) -> Text {
  write_file("in", text)
  lineage("import in --by Ana")
}

pub fn register(survey: Str, registration: Registration) -> Text {
  register_json(survey, json.encode(registration))
}

pub fn register_json(survey: Str, text: Str) -> Text {
  write_file("in", text)
  lineage("register {survey} in --by Ana")
}

// The JSON of a value whose tolerance is 2, with another in its place or with none.
pub fn json_with_tolerance<T: Json>(value: T, tolerance: F64?) -> Text {
  field = tolerance.map(figure => ",\"tolerance\":{figure}") else ""
  json.encode(value).replace(`,"tolerance":2`, field)
}

pub fn expect_refusal(arguments: Str, message: Str) {
  before = read_file("art")
  expect run_command("art {arguments}")
    == CommandResult { exit_code: 1, stderr: "lineage: {message}\n" }
  expect read_file("art") == before
}

test "each change is logged, and only adds to the file" with scenarios {
  with_tool(() => {
    before = read_file("art") else panic("it was imported")
    _ = lineage("register 2001 sloppy.json --by Ben --note rechecked")
    expect lineage("log") == """
      #1 TODAY Ana imported 2001 (2 regions)
      #2 TODAY Ben corrected the registration of 2001: rechecked
      """
    expect lineage("log --as-of 1") == "#1 TODAY Ana imported 2001 (2 regions)"
    expect read_file("art") is some(after) and after.starts_with(before)
  })
}

test "an outline comes back as drawn after a correction" with scenarios {
  with_tool(() => {
    region =
      `{"id":"c/1","kind":"Riß","outline":[[0.1,7],[33.333333333333336,-2.5],[9,80],[0.1,7]]}`
    survey = json.encode(survey_in(2005, [])).replace(`"regions":[]`, "\"regions\":[{region}]")
    _ = import_json(survey)
    _ = register("2005", sloppy())
    expect lineage("original 2005/c/1") == region
    expect lineage("original 2005") == survey
  })
}

test "an original's note can't drive the terminal" with scenarios {
  with_tool(() => {
    region = Region { ..stain("a", 0, 9), note: "\u{9b}2J\u{202e}ß" }
    _ = import_survey(survey_in(2005, [region]))
    expect lineage("original 2005/a").ends_with(`"note":"\u009b2J\u202eß"}`)
  })
}

test "no command prints an unsafe character, and an original loses none" with scenarios {
  var text = "a\\"
  for code in 0..=0x10ffff {
    if Char.of(u32(code)) is some(c) and c.is_unsafe_to_print() { text.push_char(c) }
  }

  region = Region { ..stain(text, 0, 300), kind: text, note: text }
  var survey = Survey { ..survey_in(2005, [region]), image: text, treatment: text }
  survey.registration.landmarks[0].name = text
  with_tool(() => {
    var printed = import_survey(survey) + import_survey(Survey { ..survey, id: text })
    refusal = run_command("art import in --by Ana").stderr  // That file still has the second.
    printed += refusal.replace("\t", " ")  // A refusal keeps its tabs, which do no harm.
    for question in ["status", "pending", "history 2001/a", "trace 5 5", "log", "original 2005"] {
      printed += lineage(question)
    }

    printed += lineage("landmarks 2005")
    expect printed.char_list().filter(c => c.is_unsafe_to_print() and c != '\n') == []
    expect json.decode_strict<Survey>(lineage("original 2005")) == survey
  })
}

test "a refusal says why, and changes nothing" with scenarios {
  with_tool(() => {
    expect_refusal("import 2001.json --by Ana", "there is already a survey 2001")
    expect_refusal("import x --by Ana", "\"x\": no such file or folder")
    expect_refusal("register 1999 good.json --by Ana", "there is no survey 1999")
    expect_refusal("original 2001/z", "there is no region 2001/z")
    expect_refusal("log --as-of 7", "there is no entry 7")
    write_file("typo", `{"landmarks":[],"tolerence":1}`)
    expect_refusal(
      "register 2001 typo --by Ana",
      "typo: line 1: tolerence isn't allowed here. Did you mean tolerance?",
    )
    write_file(
      "null",
      json_with_tolerance(shifted(0), 1.0).replace(`"tolerance":1`, `"tolerance":null`),
    )
    expect run_command("art register 2001 null --by Ana").exit_code == 1
    expect run_command("art import 2002.json").exit_code == 2
  })
}

test "a damaged archive is reported, and isn't written over" with scenarios {
  with_tool(() => {
    saved = read_file("art") else panic("it was imported")
    write_file("art", saved + saved)
    expect_refusal(
      "import 2002.json --by Ana",
      "the archive is damaged at entry 2: its line is numbered 1",
    )

    write_file("art", saved.first_bytes(40))
    expect run_command("art import 2002.json --by Ana").stderr.contains("damaged at entry 1")
    expect read_file("art") == saved.first_bytes(40)

    write_file("art", saved.trim_end())  // An editor may drop the last newline, which does no harm.
    _ = lineage("import 2002.json --by Ana")
    expect lineage("log").lines().size == 2
  })
}

test "status and pending show what's settled and what waits" with scenarios {
  with_tool(() => {
    expect lineage("pending") == "no links are waiting"
    _ = lineage("import 2002.json --by Ana")
    _ = lineage("import 2003.json --by Ana")
    expect lineage("status") == """
      2001 (2001-01-01)
        alignment is good: error 0.00, tolerance 2
        2001/a (stain): in the first survey; split into 2002/l, 2002/r
        2001/b (stain): in the first survey; fate undecided; 1 link waits
      2002 (2002-01-01)
        alignment is good: error 0.00, tolerance 2
        2002/l (stain): split from 2001/a; merged into 2003/m
        2002/r (stain): split from 2001/a; merged into 2003/m
      2003 (2003-01-01)
        alignment is good: error 0.00, tolerance 2
        2003/m (stain): merged from 2002/l, 2002/r; current
        2003/n (stain): origin undecided; current; 1 link waits
      """
    expect lineage("pending")
      == "2001/b -> 2003/n: waits, as the outlines only partly overlap (overlap 40% and 40%)"
    expect lineage("status 2001 --as-of 2").lines()[3]
      == "  2001/b (stain): in the first survey; not seen since, and not marked repaired"
    expect_refusal("status 2003 --as-of 2", "there is no survey 2003")
  })
}

test "history shows a region's line, and the evidence for it" with scenarios {
  with_tool(() => {
    _ = lineage("import 2002.json --by Ana")
    _ = lineage("import 2003.json --by Ana")
    expect lineage("history 2002/l") == """
      2001 (2001-01-01)
        2001/a (stain): in the first survey; split into 2002/l, 2002/r
      2002 (2002-01-01)
        2002/l (stain): split from 2001/a; merged into 2003/m
      2003 (2003-01-01)
        2003/m (stain): merged from 2002/l, 2002/r; current
      links
        2001/a -> 2002/l: linked (overlap 33% and 100%)
        2001/a -> 2002/r: linked (overlap 33% and 100%)
        2002/l -> 2003/m: linked (overlap 100% and 33%)
        2002/r -> 2003/m: linked (overlap 100% and 33%)
      """
    expect lineage("history 2001/b").contains("2002 (2002-01-01)\n  not seen\n")
    expect_refusal("history 2001/z", "there is no region 2001/z")
  })
}

test "history doesn't call a region unseen while its link waits" with scenarios {
  with_tool(() => {
    _ = lineage("import 2003.json --by Ana")
    _ = register("2003", sloppy())
    expect lineage("history 2001/a") == """
      2001 (2001-01-01)
        2001/a (stain): in the first survey; fate undecided; 1 link waits
      2003 (2003-01-01)
        alignment is poor: error 3.99, tolerance 2
        undecided, as a link waits
      links
        2001/a -> 2003/m: waits, as the alignment is poor (overlap 100% and 100%)
      """
  })
}

test "trace follows a spot through its treatments" with scenarios {
  with_tool(() => {
    cleaned = Survey {
      ..survey_in(2002, []),
      treatment: "cleaning\u{1b}[2J",
      registration: shifted(-600),
    }

    _ = import_survey(cleaned)
    expect lineage("trace -50 20.5 --in 2002") == """
      spot 550.00, 20.50
      2001 (2001-01-01)
        here: 2001/b (stain): in the first survey; not seen since, and not marked repaired
      2002 (2002-01-01), after cleaning\u{fffd}[2J
        nothing outlined here
      """
    expect lineage("trace 550 20.5") == lineage("trace -50 20.5 --in 2002")

    _ = register("2001", sloppy())
    expect lineage("trace 550 50 --in 2001").lines()[0].ends_with(", by a poor alignment")
    expect lineage("trace 550 50").lines()[2].starts_with("  alignment is poor: ")
    expect_refusal("trace 1e12 0", "the spot is more than a billion from the origin")
    expect_refusal("trace 0 0 --in 1999", "there is no survey 1999")
  })
}

test "a change reports each link that it makes, changes or undoes" with scenarios {
  with_tool(() => {
    expect lineage("import 2003.json --by Ana") == """
      #2 TODAY Ana imported 2003 (2 regions)
        alignment is good: error 0.00, tolerance 2
        2001/a -> 2003/m: linked (overlap 100% and 100%)
        2001/b -> 2003/n: waits, as the outlines only partly overlap (overlap 40% and 40%)
      """
    expect lineage("import 2002.json --by Ana").ends_with("%)\n  2001/a -> 2003/m: dropped")
    expect register("2002", sloppy()).count("waits, as the alignment is poor") == 4
    expect register("2002", shifted(0)).count(": linked") == 4
    expect lineage("accept 2001/b 2003/m --by Ben") == """
      #6 TODAY Ben accepted 2001/b -> 2003/m
        2001/b -> 2003/m: accepted in #6
      """
  })
}

fn day(text: Str) -> time.Date { time.Date.read(text) else panic("that's a date") }

// Starts with a stain that split in a cleaning, but whose first survey has 2019 for 2009.
fn with_misdated(scene: fn(Survey)) {
  before = Survey {
    ..survey_in(1, [boxed("s", "stain", 100, 100, 160, 130)]),
    id: "before",
    date: day("2019-03-02"),
  }

  pieces = [boxed("l", "stain", 100, 100, 125, 130), boxed("r", "stain", 135, 100, 160, 130)]
  after = Survey {
    ..survey_in(1, pieces),
    id: "after",
    date: day("2010-09-14"),
    treatment: "cleaning",
  }

  with_no_archive(() => {
    for survey in [before, after] { _ = import_survey(survey) }
    scene(before)
  })
}

test "a corrected date turns a merge into a split, and the past stays as it was" with scenarios {
  with_misdated(imported => {
    expect lineage("redate before 2009-03-02 --by Ana") == """
      #3 TODAY Ana corrected the date of before to 2009-03-02
        before/s -> after/l: linked (overlap 42% and 100%)
        before/s -> after/r: linked (overlap 42% and 100%)
        after/l -> before/s: dropped
        after/r -> before/s: dropped
      """
    expect read_file("art") is some(saved)
      and saved.ends_with(
        `"change":{"type":"redating","survey":"before","date":"2009-03-02"}}}` + "\n"
      )
    expect lineage("status") == """
      before (2009-03-02)
        alignment is good: error 0.00, tolerance 2
        before/s (stain): in the first survey; split into after/l, after/r
      after (2010-09-14), after cleaning
        alignment is good: error 0.00, tolerance 2
        after/l (stain): split from before/s; current
        after/r (stain): split from before/s; current
      """
    expect lineage("status --as-of 2") == """
      after (2010-09-14), after cleaning
        alignment is good: error 0.00, tolerance 2
        after/l (stain): in the first survey; merged into before/s
        after/r (stain): in the first survey; merged into before/s
      before (2019-03-02)
        alignment is good: error 0.00, tolerance 2
        before/s (stain): merged from after/l, after/r; current
      """
    expect lineage("log") == """
      #1 TODAY Ana imported before (1 region)
      #2 TODAY Ana imported after (2 regions)
      #3 TODAY Ana corrected the date of before to 2009-03-02
      """
    expect lineage("original before") == json.encode(imported)
  })
}

test "the latest date counts, and a tie goes by import" with scenarios {
  with_misdated(_ => {
    for date in ["2009-03-02", "2012-01-01", "2010-09-14"] {
      _ = lineage("redate before {date} --by Ana")
    }

    expect lineage("trace 110 110") == """
      spot 110.00, 110.00
      before (2010-09-14)
        here: before/s (stain): in the first survey; split into after/l, after/r
      after (2010-09-14), after cleaning
        here: after/l (stain): split from before/s; current
      """
    expect lineage("redate before 2010-09-14 --by Ben --note checked")
      == "#6 TODAY Ben corrected the date of before to 2010-09-14: checked"
  })
}

test "a survey that's redated to the day of a repair is in doubt" with scenarios {
  same = stain("s", 100, 160)
  with_surveys(2009, [[same], [same]], () => {
    _ = lineage("repair 2009/s --date 2011-05-01 --by Ana")
    _ = lineage("redate 2010 2011-04-30 --by Ana")
    expect lineage("pending") == "no links are waiting"
    _ = lineage("redate 2010 2011-05-01 --by Ana")
    expect lineage("pending")
      == "2009/s -> 2010/s: waits, as the earlier region was marked repaired (overlap 100% and 100%)"
  })
}

test "redating takes a known survey, a real date and a name" with scenarios {
  with_misdated(_ => {
    saved = read_file("art")
    expect_refusal("redate during 2009-03-02 --by Ana", "there is no survey during")
    for rest in ["2009-02-30 --by Ana", "2009-3-2 --by Ana", "2009 --by Ana", "2009-03-02"] {
      result = run_command("art redate before {rest}")
      expect result.exit_code == 2 and result.stdout == ""
    }

    expect read_file("art") == saved
  })
}

test "a refused date says what to take back first" with scenarios {
  with_misdated(_ => {
    for piece in ["l", "r"] { _ = lineage("accept after/{piece} before/s --by Ana") }
    expect_refusal(
      "redate before 2009-03-02 --by Ana",
      "that date would put a child before its accepted parent, so first reject "
        + "after/l -> before/s, after/r -> before/s",
    )

    for piece in ["l", "r"] { _ = lineage("reject after/{piece} before/s --by Ana") }
    _ = lineage("redate before 2009-03-02 --by Ana")
    expect lineage("pending") == """
      before/s -> after/l: waits, as the opposite link was rejected (overlap 42% and 100%)
      before/s -> after/r: waits, as the opposite link was rejected (overlap 42% and 100%)
      """
    for piece in ["l", "r"] { _ = lineage("accept before/s after/{piece} --by Ana") }
    expect lineage("status before").ends_with("split into after/l, after/r")

    _ = lineage("repair before/s --date 2009-06-01 --by Ana")
    expect_refusal(
      "redate before 2009-06-02 --by Ana",
      "that date would put a repair before its own survey, so first reopen before/s",
    )
  })
}

test "a swap and an acceptance at once can't both be entered" with scenarios {
  with_misdated(_ => {
    check_concurrent(
      "art redate before 2009-03-02 --by Ana",
      "art accept after/l before/s --by Ben",
      reads: ["art log", "art status"],
    )
  })
}

table Concurrent | arguments: Str {
  second         | "art import 2002.json --by Ana"
  third          | "art import 2003.json --by Ben"
  register       | "art register 2001 sloppy.json --by Cy"
  repair         | "art repair 2001/a --by Di"
  log            | "art log"
}

test "two commands at once act as if one ran after the other" (
  first: Concurrent,
  second: Concurrent,
) with scenarios {
  with_tool(() => check_concurrent(first.arguments, second.arguments, reads: ["art log"]))
}

test "whatever fails, an entry is added whole or not at all" with scenarios {
  with_tool(() => check_all_or_nothing("art import 2002.json --by Ana", reads: ["art log"]))
}

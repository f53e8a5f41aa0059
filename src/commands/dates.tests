// Correcting a survey's date.
import json
import time
import server/scenarios { check_concurrent, read_file, run_command }
import /src/main { expect_refusal, import_survey, lineage, with_no_archive, with_surveys }
import /src/samples { boxed, stain, survey_in }
import /src/survey { Survey }

fn day(text: Str) -> time.Date { time.Date.read(text) else panic("that's a date") }

// Starts with a stain that split in a cleaning, but whose first survey has 2019 for 2009.
fn with_misdated(scene: fn(Survey)) {
  before = Survey {
    ..survey_in(1, [boxed("s", "stain", 100, 100, 160, 130)]),
    id: "before",
    date: day("2019-03-02"),
  }

  pieces = [boxed("l", "stain", 100, 100, 125, 130), boxed("r", "stain", 135, 100, 160, 130)]
  after = Survey {
    ..survey_in(1, pieces),
    id: "after",
    date: day("2010-09-14"),
    treatment: "cleaning",
  }

  with_no_archive(() => {
    for survey in [before, after] { _ = import_survey(survey) }
    scene(before)
  })
}

test "a corrected date turns a merge into a split, and the past stays as it was" with scenarios {
  with_misdated(imported => {
    expect lineage("redate before 2009-03-02 --by Ana") == """
      #3 TODAY Ana corrected the date of before to 2009-03-02
        before/s -> after/l: linked (overlap 42% and 100%)
        before/s -> after/r: linked (overlap 42% and 100%)
        after/l -> before/s: dropped
        after/r -> before/s: dropped
      """
    expect read_file("art") is some(saved)
      and saved.ends_with(
        `"change":{"type":"redating","survey":"before","date":"2009-03-02"}}}` + "\n"
      )
    expect lineage("status") == """
      before (2009-03-02)
        alignment is good: error 0.00, tolerance 2
        before/s (stain): in the first survey; split into after/l, after/r
      after (2010-09-14), after cleaning
        alignment is good: error 0.00, tolerance 2
        after/l (stain): split from before/s; current
        after/r (stain): split from before/s; current
      """
    expect lineage("status --as-of 2") == """
      after (2010-09-14), after cleaning
        alignment is good: error 0.00, tolerance 2
        after/l (stain): in the first survey; merged into before/s
        after/r (stain): in the first survey; merged into before/s
      before (2019-03-02)
        alignment is good: error 0.00, tolerance 2
        before/s (stain): merged from after/l, after/r; current
      """
    expect lineage("log") == """
      #1 TODAY Ana imported before (1 region)
      #2 TODAY Ana imported after (2 regions)
      #3 TODAY Ana corrected the date of before to 2009-03-02
      """
    expect lineage("original before") == json.encode(imported)
  })
}

test "the latest date counts, and a tie goes by import" with scenarios {
  with_misdated(_ => {
    for date in ["2009-03-02", "2012-01-01", "2010-09-14"] {
      _ = lineage("redate before {date} --by Ana")
    }

    expect lineage("trace 110 110") == """
      spot 110.00, 110.00
      before (2010-09-14)
        here: before/s (stain): in the first survey; split into after/l, after/r
      after (2010-09-14), after cleaning
        here: after/l (stain): split from before/s; current
      """
    expect lineage("redate before 2010-09-14 --by Ben --note checked")
      == "#6 TODAY Ben corrected the date of before to 2010-09-14: checked"
  })
}

test "a survey that's redated to the day of a repair is in doubt" with scenarios {
  same = stain("s", 100, 160)
  with_surveys(2009, [[same], [same]], () => {
    _ = lineage("repair 2009/s --date 2011-05-01 --by Ana")
    _ = lineage("redate 2010 2011-04-30 --by Ana")
    expect lineage("pending") == "no links are waiting"
    _ = lineage("redate 2010 2011-05-01 --by Ana")
    expect lineage("pending")
      == "2009/s -> 2010/s: waits, as the earlier region was marked repaired (overlap 100% and 100%)"
  })
}

test "redating takes a known survey, a real date and a name" with scenarios {
  with_misdated(_ => {
    saved = read_file("art")
    expect_refusal("redate during 2009-03-02 --by Ana", "there is no survey during")
    for rest in ["2009-02-30 --by Ana", "2009-3-2 --by Ana", "2009 --by Ana", "2009-03-02"] {
      result = run_command("art redate before {rest}")
      expect result.exit_code == 2 and result.stdout == ""
    }

    expect read_file("art") == saved
  })
}

test "a refused date says what to take back first" with scenarios {
  with_misdated(_ => {
    for piece in ["l", "r"] { _ = lineage("accept after/{piece} before/s --by Ana") }
    expect_refusal(
      "redate before 2009-03-02 --by Ana",
      "that date would put a child before its accepted parent, so first reject "
        + "after/l -> before/s, after/r -> before/s",
    )

    for piece in ["l", "r"] { _ = lineage("reject after/{piece} before/s --by Ana") }
    _ = lineage("redate before 2009-03-02 --by Ana")
    expect lineage("pending") == """
      before/s -> after/l: waits, as the opposite link was rejected (overlap 42% and 100%)
      before/s -> after/r: waits, as the opposite link was rejected (overlap 42% and 100%)
      """
    for piece in ["l", "r"] { _ = lineage("accept before/s after/{piece} --by Ana") }
    expect lineage("status before").ends_with("split into after/l, after/r")

    _ = lineage("repair before/s --date 2009-06-01 --by Ana")
    expect_refusal(
      "redate before 2009-06-02 --by Ana",
      "that date would put a repair before its own survey, so first reopen before/s",
    )
  })
}

test "a swap and an acceptance at once can't both be entered" with scenarios {
  with_misdated(_ => {
    check_concurrent(
      "art redate before 2009-03-02 --by Ana",
      "art accept after/l before/s --by Ben",
      reads: ["art log", "art status"],
    )
  })
}

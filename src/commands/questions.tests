// What `status`, `pending`, `history` and `trace` answer, and what a change prints.
import server/scenarios
import /src/main { expect_refusal, import_survey, lineage, register, with_surveys, with_tool }
import /src/samples { boxed, shifted, sloppy, stain, survey_in }
import /src/survey { Region, Survey }

test "status and pending show what's settled and what waits" with scenarios {
  with_tool(() => {
    expect lineage("pending") == "no links are waiting"
    _ = lineage("import 2002.json --by Ana")
    _ = lineage("import 2003.json --by Ana")
    expect lineage("status") == """
      2001 (2001-01-01)
        alignment is good: error 0.00, tolerance 2
        2001/a (stain): in the first survey; split into 2002/l, 2002/r
        2001/b (stain): in the first survey; fate undecided; 1 link waits
      2002 (2002-01-01)
        alignment is good: error 0.00, tolerance 2
        2002/l (stain): split from 2001/a; merged into 2003/m
        2002/r (stain): split from 2001/a; merged into 2003/m
      2003 (2003-01-01)
        alignment is good: error 0.00, tolerance 2
        2003/m (stain): merged from 2002/l, 2002/r; current
        2003/n (stain): origin undecided; current; 1 link waits
      """
    expect lineage("pending")
      == "2001/b -> 2003/n: waits, as the outlines only partly overlap (overlap 40% and 40%)"
    expect lineage("status 2001 --as-of 2").lines()[3]
      == "  2001/b (stain): in the first survey; not seen since, and not marked repaired"
    expect_refusal("status 2003 --as-of 2", "there is no survey 2003")
  })
}

test "pending words a change of kind or size, a rival and a tangle" with scenarios {
  before: List<Region> = [
    boxed("f", "flaking", 10, 10, 50, 50),
    boxed("s", "stain", 100, 10, 200, 50),
    boxed("r", "stain", 250, 10, 350, 50),
    boxed("a", "stain", 10, 100, 210, 140),
    boxed("b", "stain", 220, 100, 270, 140),
  ]
  after: List<Region> = [
    boxed("f", "loss", 10, 10, 50, 50),
    boxed("s", "stain", 100, 10, 110, 50),
    boxed("r1", "stain", 250, 10, 330, 50),
    boxed("r2", "stain", 270, 10, 350, 50),
    boxed("x", "stain", 10, 100, 60, 140),
    boxed("y", "stain", 70, 100, 270, 140),
  ]
  with_surveys(2000, [before], () => {
    _ = import_survey(survey_in(2010, after))
    expect lineage("pending") == """
      2000/f -> 2010/f: waits, as the kind of damage differs (overlap 100% and 100%)
      2000/s -> 2010/s: waits, as the size has changed drastically (overlap 10% and 100%)
      2000/r -> 2010/r1: waits, as another region accounts for the same area (overlap 80% and 100%)
      2000/r -> 2010/r2: waits, as another region accounts for the same area (overlap 80% and 100%)
      2000/a -> 2010/x: waits, as several regions overlap several others (overlap 25% and 100%)
      2000/a -> 2010/y: waits, as several regions overlap several others (overlap 70% and 70%)
      2000/b -> 2010/y: waits, as several regions overlap several others (overlap 100% and 25%)
      """
  })
}

test "pending says that a region went unseen, if a more recent one fits too" with scenarios {
  with_surveys(2000, [[stain("a", 50, 150), stain("b", 200, 250)]], () => {
    _ = import_survey(survey_in(2005, [stain("a", 50, 150)]))
    _ = import_survey(survey_in(2010, [stain("m", 50, 250)]))
    expect lineage("pending")
      == "2000/b -> 2010/m: waits, as it went unseen, and a more recent region fits too "
        + "(overlap 100% and 25%)"
  })
}

test "a change reports each link that it makes, changes or undoes" with scenarios {
  with_tool(() => {
    expect lineage("import 2003.json --by Ana") == """
      #2 TODAY Ana imported 2003 (2 regions)
        alignment is good: error 0.00, tolerance 2
        2001/a -> 2003/m: linked (overlap 100% and 100%)
        2001/b -> 2003/n: waits, as the outlines only partly overlap (overlap 40% and 40%)
      """
    expect lineage("import 2002.json --by Ana").ends_with("%)\n  2001/a -> 2003/m: dropped")
    expect register("2002", sloppy()).count("waits, as the alignment is poor") == 4
    expect register("2002", shifted(0)).count(": linked") == 4
    expect lineage("accept 2001/b 2003/m --by Ben") == """
      #6 TODAY Ben accepted 2001/b -> 2003/m
        2001/b -> 2003/m: accepted in #6
      """
  })
}

test "history shows a region's line, and the evidence for it" with scenarios {
  with_tool(() => {
    _ = lineage("import 2002.json --by Ana")
    _ = lineage("import 2003.json --by Ana")
    expect lineage("history 2002/l") == """
      2001 (2001-01-01)
        2001/a (stain): in the first survey; split into 2002/l, 2002/r
      2002 (2002-01-01)
        2002/l (stain): split from 2001/a; merged into 2003/m
      2003 (2003-01-01)
        2003/m (stain): merged from 2002/l, 2002/r; current
      links
        2001/a -> 2002/l: linked (overlap 33% and 100%)
        2001/a -> 2002/r: linked (overlap 33% and 100%)
        2002/l -> 2003/m: linked (overlap 100% and 33%)
        2002/r -> 2003/m: linked (overlap 100% and 33%)
      """
    expect lineage("history 2001/b").contains("2002 (2002-01-01)\n  not seen\n")
    expect_refusal("history 2001/z", "there is no region 2001/z")
  })
}

test "history doesn't call a region unseen while its link waits" with scenarios {
  with_tool(() => {
    _ = lineage("import 2003.json --by Ana")
    _ = register("2003", sloppy())
    expect lineage("history 2001/a") == """
      2001 (2001-01-01)
        2001/a (stain): in the first survey; fate undecided; 1 link waits
      2003 (2003-01-01)
        alignment is poor: error 3.99, tolerance 2
        undecided, as a link waits
      links
        2001/a -> 2003/m: waits, as the alignment is poor (overlap 100% and 100%)
      """
  })
}

test "trace follows a spot through its treatments" with scenarios {
  with_tool(() => {
    cleaned = Survey {
      ..survey_in(2002, []),
      treatment: "cleaning\u{1b}[2J",
      registration: shifted(-600),
    }

    _ = import_survey(cleaned)
    expect lineage("trace -50 20.5 --in 2002") == """
      spot 550.00, 20.50
      2001 (2001-01-01)
        here: 2001/b (stain): in the first survey; not seen since, and not marked repaired
      2002 (2002-01-01), after cleaning\u{fffd}[2J
        nothing outlined here
      """
    expect lineage("trace 550 20.5") == lineage("trace -50 20.5 --in 2002")

    _ = register("2001", sloppy())
    expect lineage("trace 550 50 --in 2001").lines()[0].ends_with(", by a poor alignment")
    expect lineage("trace 550 50").lines()[2].starts_with("  alignment is poor: ")
    expect_refusal("trace 1e12 0", "the spot is more than a billion from the origin")
    expect_refusal("trace 0 0 --in 1999", "there is no survey 1999")
  })
}

test "trace maps a spot as things stood, and shows what's near it" with scenarios {
  with_surveys(2000, [[stain("a", 100, 200), stain("b", 220, 300)]], () => {
    _ = import_survey(survey_in(2005, []))
    merged = survey_in(2010, [stain("m", 50, 250)])
    _ = import_survey(Survey { ..merged, registration: shifted(-50) })
    _ = register("2010", shifted(0))
    expect lineage("trace 150.3 20 --in 2010 --as-of 3") == """
      spot 200.30, 20.00
      2000 (2000-01-01)
        near: 2000/a (stain): in the first survey; merged into 2010/m
        ancestor: 2000/b (stain): in the first survey; merged into 2010/m
      2005 (2005-01-01)
        nothing outlined here
      2010 (2010-01-01)
        here: 2010/m (stain): merged from 2000/a, 2000/b; current
      """
  })
}

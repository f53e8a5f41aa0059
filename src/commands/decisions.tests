// Accepting and rejecting links, and the links that a rejection holds back.
import server/scenarios
import /src/main {
  expect_refusal, import_survey, lineage, with_no_archive, with_surveys, with_tool,
}
import /src/samples { stain, survey_in }
import /src/survey { Survey }

test "a conservator settles a link that waits" with scenarios {
  with_tool(() => {
    _ = lineage("import 2003.json --by Ana")
    _ = lineage("accept 2001/b 2003/n --by Ben")
    expect lineage("pending") == "no links are waiting"
    expect lineage("status 2003").ends_with("2003/n (stain): continues 2001/b; current")
    _ = lineage("reject 2001/b 2003/n --by Cy")
    expect lineage("status 2003").ends_with("2003/n (stain): appeared; current")
    expect lineage("log")
      .ends_with("#3 TODAY Ben accepted 2001/b -> 2003/n\n#4 TODAY Cy rejected 2001/b -> 2003/n")
    expect_refusal(
      "accept 2003/n 2001/b --by Ben",
      "2003/n isn't from an earlier survey than 2001/b",
    )
  })
}

test "history lists a region's decided links, and the one that waits" with scenarios {
  with_surveys(2000, [[stain("a", 10, 110), stain("b", 300, 350)]], () => {
    _ = import_survey(survey_in(2005, [stain("a", 70, 170)]))
    _ = import_survey(survey_in(2010, [stain("a", 130, 230)]))
    _ = lineage("accept 2000/a 2005/a --by Ana")
    _ = lineage("reject 2000/b 2005/a --by Ana")
    expect lineage("history 2005/a") == """
      2000 (2000-01-01)
        2000/a (stain): in the first survey; continued as 2005/a
      2005 (2005-01-01)
        2005/a (stain): continues 2000/a; fate undecided; 1 link waits
      2010 (2010-01-01)
        undecided, as a link waits
      links
        2000/a -> 2005/a: accepted in #4 (overlap 40% and 40%)
        2000/b -> 2005/a: rejected in #5
        2005/a -> 2010/a: waits, as the outlines only partly overlap (overlap 40% and 40%)
      """
  })
}

test "a survey that fills in an accepted link shows one line of descent" with scenarios {
  with_surveys(2000, [[stain("a", 10, 110)]], () => {
    _ = import_survey(survey_in(2010, [stain("a", 70, 170)]))
    _ = lineage("accept 2000/a 2010/a --by Ana")
    _ = import_survey(survey_in(2005, [stain("a", 40, 140)]))
    expect lineage("status") == """
      2000 (2000-01-01)
        alignment is good: error 0.00, tolerance 2
        2000/a (stain): in the first survey; continued as 2005/a
      2005 (2005-01-01)
        alignment is good: error 0.00, tolerance 2
        2005/a (stain): continues 2000/a; continued as 2010/a
      2010 (2010-01-01)
        alignment is good: error 0.00, tolerance 2
        2010/a (stain): continues 2005/a; current
      """
  })
}

test "a survey from in between doesn't bypass a rejection" with scenarios {
  same = stain("a", 0, 40)
  with_surveys(2000, [[same]], () => {
    _ = import_survey(survey_in(2002, [same]))
    is_rejected_first = each(true, false)
    if is_rejected_first { _ = lineage("reject 2000/a 2002/a --by Ben") }
    _ = import_survey(survey_in(2001, [same]))
    if not is_rejected_first { _ = lineage("reject 2000/a 2002/a --by Ben") }
    expect lineage("pending")
      == "2001/a -> 2002/a: waits, as it would bypass a rejection (overlap 100% and 100%)"

    _ = lineage("accept 2001/a 2002/a --by Ben")
    _ = import_survey(survey_in(2003, [same]))
    expect lineage("status 2002") == """
      2002 (2002-01-01)
        alignment is good: error 0.00, tolerance 2
        2002/a (stain): continues 2001/a; continued as 2003/a
      """
    expect lineage("history 2002/a").contains("2000/a -> 2002/a: rejected in #")
  })
}

test "a new date doesn't join two regions that were rejected" with scenarios {
  same = stain("p", 100, 160)
  with_no_archive(() => {
    _ = import_survey(Survey { ..survey_in(2000, [same]), id: "a" })
    _ = import_survey(Survey { ..survey_in(2005, [same]), id: "b" })
    _ = lineage("reject a/p b/p --by Ana")
    _ = lineage("redate a 2010-01-01 --by Ana")
    expect lineage("pending")
      == "b/p -> a/p: waits, as the opposite link was rejected (overlap 100% and 100%)"

    (verdict, origin) = each(("accept", "continues b/p"), ("reject", "appeared"))
    _ = lineage("{verdict} b/p a/p --by Ben")
    expect lineage("pending") == "no links are waiting"
    expect lineage("status a").ends_with("a/p (stain): {origin}; current")
  })
}

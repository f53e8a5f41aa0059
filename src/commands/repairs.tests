// Marking regions repaired, and the links that a repair puts in doubt.
import server/scenarios { read_file, run_command }
import /src/main { expect_refusal, import_survey, lineage, with_surveys, with_tool }
import /src/samples { stain, survey_in }
import /src/survey { Region }

const ancestor_repaired = "waits, as an ancestor was marked repaired (overlap 100% and 100%)"

test "a repair is marked and taken back, and the outline stays" with scenarios {
  with_tool(() => {
    drawn = lineage("original 2001")
    _ = lineage("import 2002.json --by Ana")
    expect_refusal("reopen 2001/b --by Ben", "2001/b isn't marked repaired")
    expect_refusal("repair 2001/z --by Ben", "there is no region 2001/z")
    expect lineage("repair 2001/b --by Ben") == "#3 TODAY Ben marked 2001/b repaired"
    expect_refusal("repair 2001/b --by Ben", "2001/b is already marked repaired")
    _ = lineage("repair 2001/a --by Ben")
    expect lineage("status 2001").lines()[2..].join("\n") == """
        2001/a (stain): in the first survey; split into 2002/l, 2002/r; though marked repaired in #4
        2001/b (stain): in the first survey; marked repaired in #3
      """
    expect lineage("reopen 2001/b --by Cy") == "#5 TODAY Cy took back the repair of 2001/b"
    expect lineage("status 2001").ends_with("not seen since, and not marked repaired")
    expect lineage("original 2001") == drawn
  })
}

test "a repair may have a date, from the day of its survey on" with scenarios {
  with_tool(() => {
    expect_refusal(
      "repair 2001/a --date 2000-12-31 --by Ben",
      "2001/a can't have been repaired before its survey of 2001-01-01",
    )

    for date in ["2001-02-29", "2001-13-01", "2001-6-1", "2001-06-01T00:00:00Z", "June"] {
      expect run_command("art repair 2001/a --date {date} --by Ben").exit_code == 2
    }

    _ = lineage("repair 2001/a --date 2001-01-01 --by Ben --note filled")
    _ = lineage("repair 2001/b --by Ben")
    expect lineage("log").lines()[1..].join("\n") == """
      #2 TODAY Ben marked 2001/a repaired on 2001-01-01: filled
      #3 TODAY Ben marked 2001/b repaired
      """
    saved = read_file("art") else panic("it was imported")
    expect saved.contains(`{"type":"repair","region":"2001/a","date":"2001-01-01"}`)
    expect saved.contains(`{"type":"repair","region":"2001/b"}`)
    expect run_command("art reopen 2001/a --date 2001-06-01 --by Ben").exit_code == 2
  })
}

test "damage that came back waits, though its repair is typed in late" with scenarios {
  same = stain("a", 0, 40)
  with_surveys(2000, [[same], []], () => {
    _ = import_survey(survey_in(2020, [same]))
    waits =
      "2000/a -> 2020/a: waits, as the earlier region was marked repaired (overlap 100% and 100%)"
    expect lineage("repair 2000/a --date 2000-06-01 --by Ben")
      == "#4 TODAY Ben marked 2000/a repaired on 2000-06-01\n  {waits}"
    expect lineage("pending") == waits
    expect lineage("reopen 2000/a --by Ben").contains("2000/a -> 2020/a: linked")
  })
}

test "a survey from before a repair isn't in doubt, though it's imported afterwards"
    with scenarios {
  same = stain("a", 0, 40)
  with_surveys(2000, [[same]], () => {
    _ = lineage("repair 2000/a --date 2001-01-02 --by Ben")
    _ = import_survey(survey_in(2001, [same]))
    expect lineage("status 2000") == """
      2000 (2000-01-01)
        alignment is good: error 0.00, tolerance 2
        2000/a (stain): in the first survey; continued as 2001/a; though marked repaired in #2
      """
  })
}

test "a survey in between doesn't cancel a dated repair" with scenarios {
  same = stain("p", 100, 160)
  with_surveys(2000, [[same]], () => {
    for year in [2003, 2010] { _ = import_survey(survey_in(year, [same])) }
    _ = lineage("repair 2000/p --date {each("2003-01-02", "2005-01-01", "2010-01-01")} --by Ana")
    expect lineage("pending") == "2003/p -> 2010/p: {ancestor_repaired}"
    expect lineage("status 2003").ends_with("continues 2000/p; fate undecided; 1 link waits")

    _ = lineage("accept 2003/p 2010/p --by Ana")
    _ = import_survey(survey_in(2020, [same]))
    expect lineage("status 2010") == """
      2010 (2010-01-01)
        alignment is good: error 0.00, tolerance 2
        2010/p (stain): continues 2003/p; continued as 2020/p
      """
  })
}

test "an undated repair puts in doubt the next import of every piece" with scenarios {
  pieces: List<Region> = [stain("l", 100, 125), stain("r", 135, 160)]
  with_surveys(2000, [[stain("p", 100, 160)], pieces], () => {
    _ = lineage("repair 2000/p --by Ana")
    _ = import_survey(survey_in(2010, pieces))
    expect lineage("pending") == """
      2001/l -> 2010/l: {ancestor_repaired}
      2001/r -> 2010/r: {ancestor_repaired}
      """
    _ = lineage("reopen 2000/p --by Ana")
    expect lineage("pending") == "no links are waiting"
    _ = lineage("repair 2000/p --by Ana")
    expect lineage("pending") == "no links are waiting"
  })
}

import ./samples {
  correction, decision, entry_for, id, new_year, outline, record_of, redating, reopening, repair,
  shifted, sloppy, stain, survey_in, yearly,
}
import ./survey { BadOutline }

test "a correction takes effect, and leaves the survey as it was drawn" {
  drawn = survey_in(2001, [stain("a", 0, 100), stain("b", 200, 300)])
  var record = record_of([drawn])
  record.add(correction("2001", shifted(40)))
  expect record.registration("2001") == shifted(40)
  expect record.survey("2001") == drawn
  expect record.region(id("2001/b")) == stain("b", 200, 300)
  expect record.as_of(1).registration("2001") == shifted(0)
}

test "the count of poorly aligned regions follows the latest registration" {
  var record = record_of([survey_in(2001, [stain("a", 0, 100), stain("far", 90_000, 90_100)])])
  record.add(correction("2001", sloppy()))
  expect record.poor_count("2001") == 2 and record.as_of(1).poor_count("2001") == 1
  record.add(correction("2001", shifted(0)))
  expect record.poor_count("2001") == 1
}

test "a survey can't be replaced, or use a name twice" {
  var record = record_of([survey_in(2001, [stain("a", 0, 100)])])
  expect record.add(entry_for(:survey(survey_in(2001, [])))) fails Refusal.survey_exists("2001")
  expect record.add(entry_for(:survey(survey_in(2002, [
    stain("a", 0, 9),
    stain("a", 20, 29),
  ])))) fails Refusal.repeated_region(id("2002/a"))
  expect record.entries.size == 1
}

test "what can't be placed in the shared coordinates is refused" {
  line = Region { id: "a", kind: "crack", outline: outline([(0, 0), (4, 4), (9, 9)]) }
  expect record_of([survey_in(2001, [line])]) fails BadOutline { region: "a" }

  var record = record_of([survey_in(2001, [stain("far", 900_000_000, 900_000_100)])])
  expect record.add(correction("2001", shifted(-500_000_000))) fails BadOutline { region: "far" }
  expect record.registration("2001") == shifted(0)
}

test "unknown surveys, regions and entries are named" {
  var record = record_of([survey_in(2001, [])])
  expect record.add(correction("1999", shifted(0))) fails Refusal.no_such_survey("1999")
  expect record.region(id("2001/a")) fails Refusal.no_such_region(id("2001/a"))
  expect record.as_of(2) fails Refusal.no_such_entry(2)
}

test "a parent has to be from an earlier survey" {
  var record = record_of([
    survey_in(2002, [stain("a", 0, 9), stain("b", 20, 29)]),
    survey_in(2001, [stain("a", 0, 9)]),
  ])
  parent = each("2002/a", "2002/b")
  child = each("2002/a", "2001/a")
  expect record.add(decision(parent, child, true)) fails Refusal.not_earlier(id(parent), id(child))
  expect record.add(decision("2001/z", "2002/a", true)) fails Refusal.no_such_region(id("2001/z"))
  expect record.add(decision("2001/a", "2002/z", true)) fails Refusal.no_such_region(id("2002/z"))
  record.add(decision("2001/a", "2002/a", true))
}

fn three_years() -> Record {
  yearly(List.filled_by(3, _ => [stain("a", 0, 9), stain("b", 20, 29)]))
}

test "a survey is placed by its latest date, and then by its import" {
  var record = three_years()
  record.add(redating("1", new_year(9)))
  expect record.timeline() == ["2", "3", "1"]
  record.add(redating("1", new_year(3)))
  expect record.timeline() == ["2", "1", "3"]
  record.add(redating("1", new_year(3)))
  expect record.timeline() == ["2", "1", "3"]
  expect record.date("1") == new_year(3) and record.as_of(4).date("1") == new_year(9)
  expect record.survey("1") == three_years().survey("1")
  expect record.add(redating("4", new_year(3))) fails Refusal.no_such_survey("4")
}

test "decisions and repairs go by the new date" {
  var record = three_years()
  record.add(redating("3", new_year(1)))
  record.add(redating("2", new_year(5)))
  expect record.add(decision("2/a", "3/a", true)) fails Refusal.not_earlier(id("2/a"), id("3/a"))
  record.add(decision("3/a", "2/a", true))
  expect record.add(repair("2/a", new_year(4))) fails Refusal.repair_before_survey(
    id("2/a"),
    new_year(5),
  )
  record.add(repair("3/a", new_year(1)))
}

test "a new date can't turn an accepted link round, until that's rejected" {
  var record = three_years()
  record.add(decision("2/a", "3/a", false))
  for name in ["a", "b"] { record.add(decision("2/{name}", "3/{name}", true)) }
  a = (id("2/a"), id("3/a"))
  b = (id("2/b"), id("3/b"))
  swapping = each(redating("2", new_year(4)), redating("3", new_year(1)))
  expect record.add(swapping) fails Refusal.reverses_accepted([a, b])
  record.add(decision("2/a", "3/a", false))
  expect record.add(swapping) fails Refusal.reverses_accepted([b])
  record.add(decision("2/b", "3/b", false))
  record.add(swapping)
}

test "an accepted link's surveys can share a date only if the parent's was imported first" {
  var record = record_of([2, 3, 1].map(year => survey_in(year, [stain("a", 0, 9)])))
  record.add(decision("1/a", "2/a", true))
  record.add(decision("2/a", "3/a", true))
  expect record.add(redating("2", new_year(1))) fails Refusal.reverses_accepted([
    (id("1/a"), id("2/a")),
  ])
  record.add(redating("2", new_year(3)))
}

test "a survey can't move past a repair of its own, until that's taken back" {
  var record = three_years()
  record.add(repair("1/a", new_year(5)))
  record.add(repair("1/b"))
  record.add(repair("2/a", new_year(2)))
  record.add(redating("1", new_year(5)))
  expect record.add(redating("1", new_year(6))) fails Refusal.passes_repairs([id("1/a")])
  record.add(reopening("1/a"))
  record.add(redating("1", new_year(6)))
}

import ./samples { decision, entry_for, id, outline, record_of, shifted, stain, survey_in }
import ./survey { BadOutline }

fn correction(survey: Str, registration: Registration) -> Entry {
  entry_for(:correction(Correction { survey, registration }))
}

test "a correction takes effect, and leaves the survey as it was drawn" {
  drawn = survey_in(2001, [stain("a", 0, 100), stain("b", 200, 300)])
  var record = record_of([drawn])
  record.add(correction("2001", shifted(40)))
  expect record.registration("2001") == shifted(40)
  expect record.survey("2001") == drawn
  expect record.region(id("2001/b")) == stain("b", 200, 300)
  expect record.as_of(1).registration("2001") == shifted(0)
}

test "a survey can't be replaced, or use a name twice" {
  var record = record_of([survey_in(2001, [stain("a", 0, 100)])])
  expect record.add(entry_for(:survey(survey_in(2001, [])))) fails Refusal.survey_exists("2001")
  expect record.add(entry_for(:survey(survey_in(2002, [
    stain("a", 0, 9),
    stain("a", 20, 29),
  ])))) fails Refusal.repeated_region(id("2002/a"))
  expect record.entries.size == 1
}

test "what can't be placed in the shared coordinates is refused" {
  line = Region { ..stain("a", 0, 1), outline: outline([(0, 0), (4, 4), (9, 9)]) }
  expect record_of([survey_in(2001, [line])]) fails BadOutline { region: "a" }

  var record = record_of([survey_in(2001, [stain("far", 900_000_000, 900_000_100)])])
  expect record.add(correction("2001", shifted(-500_000_000))) fails BadOutline { region: "far" }
  expect record.registration("2001") == shifted(0)
}

test "unknown surveys, regions and entries are named" {
  var record = record_of([survey_in(2001, [])])
  expect record.add(correction("1999", shifted(0))) fails Refusal.no_such_survey("1999")
  expect record.region(id("2001/a")) fails Refusal.no_such_region(id("2001/a"))
  expect record.as_of(2) fails Refusal.no_such_entry(2)
}

test "a parent has to be from an earlier survey" {
  var record = record_of([
    survey_in(2002, [stain("a", 0, 9), stain("b", 20, 29)]),
    survey_in(2001, [stain("a", 0, 9)]),
  ])
  parent = each("2002/a", "2002/b")
  child = each("2002/a", "2001/a")
  expect record.add(decision(parent, child, true)) fails Refusal.not_earlier(id(parent), id(child))
  expect record.add(decision("2001/z", "2002/a", true)) fails Refusal.no_such_region(id("2001/z"))
  expect record.add(decision("2001/a", "2002/z", true)) fails Refusal.no_such_region(id("2002/z"))
  record.add(decision("2001/a", "2002/a", true))
}

import ./samples {
  boxed, correction, decision, entry_for, id, new_year, record_of, redating, reopening, repair,
  shifted, sloppy, stain, survey_in, yearly,
}
import ./survey { Region, Survey }

fn links(record: Record) -> List<Text> {
  lineage = Lineage.of(record)
  lineage.links().map(link => {
    verdict = match link.standing {
      :automatic => "automatic"
      :waiting(doubt) => doubt.name
      :accepted(_) => "accepted"
      :rejected(_) => "rejected"
    }

    "{lineage.nodes[link.earlier].id} {lineage.nodes[link.later].id} {verdict}"
  })
}

test "split pieces keep their parent, and a merged region keeps all of its own" {
  lineage = Lineage.of(yearly([
    [stain("a", 0, 300)],
    [stain("l", 0, 100), stain("r", 200, 300), stain("new", 320, 400)],
    [stain("m", 0, 400)],
  ]))
  expect lineage.children(lineage.find(id("1/a"))) == [1, 2]
  expect lineage.parents(1) == [0] and lineage.parents(2) == [0] and lineage.parents(3) == []
  expect lineage.parents(lineage.find(id("3/m"))) == [1, 2, 3]
}

test "outlines are compared where their registrations put them, whatever their kinds' case" {
  moved = Survey {
    ..survey_in(2, [boxed("b", "Stain", 500, 0, 600, 100), stain("c", 0, 100)]),
    registration: shifted(500),
  }

  expect links(record_of([survey_in(1, [stain("a", 0, 100)]), moved])) == ["1/a 2/b automatic"]
}

test "a correction redoes the links, and the old ones can still be seen" {
  var record = yearly([[stain("a", 0, 100)], [stain("b", 0, 100), stain("c", 500, 600)]])
  record.add(correction("2", sloppy()))
  record.add(correction("2", shifted(500)))
  expect links(record) == ["1/a 2/c automatic"]
  expect links(record.as_of(3)) == ["1/a 2/b poor_alignment"]
  expect links(record.as_of(2)) == ["1/a 2/b automatic"]
}

test "surveys are ordered by date, and then by when they were imported" {
  same_day = Survey { ..survey_in(1, [stain("a", 0, 100)]), id: "0" }
  record =
    record_of([survey_in(3, [stain("a", 0, 100)]), survey_in(1, [stain("a", 0, 100)]), same_day])
  expect links(record) == ["1/a 0/a automatic", "0/a 3/a automatic"]
}

test "a region that went unseen is found again" {
  expect links(yearly([[stain("a", 0, 100)], [], [], [stain("a", 0, 100)]]))
    == ["1/a 4/a automatic"]
}

test "an unseen region waits if a more recent one fits too" {
  record = yearly([
    [stain("a", 0, 100), stain("b", 200, 300), boxed("c", "crack", 120, 0, 130, 100)],
    [stain("a", 0, 100)],
    [stain("m", 0, 300)],
  ])
  expect links(record) == ["1/a 2/a automatic", "2/a 3/m automatic", "1/b 3/m gap"]
}

test "a region whose link waits isn't also matched with that region's descendants" {
  record = yearly([[stain("a", 0, 100)], [stain("a", 60, 160)], [stain("a", 30, 130)]])
  expect links(record) == ["1/a 2/a partial_overlap", "2/a 3/a automatic"]
}

test "the latest decision counts, and outlasts a correction" {
  var record = yearly([[stain("a", 0, 100)], [stain("b", 60, 160)]])
  record.add(decision("1/a", "2/b", true))
  record.add(correction("2", shifted(500)))
  expect links(record) == ["1/a 2/b accepted"] and Lineage.of(record).parents(1) == [0]

  record.add(decision("1/a", "2/b", false))
  record.add(correction("2", shifted(60)))
  expect links(record) == ["1/a 2/b rejected"] and Lineage.of(record).parents(1) == []
}

test "deciding one link of a tangle leaves the others waiting" {
  var record =
    yearly([[stain("a", 0, 200), stain("b", 210, 260)], [stain("x", 0, 50), stain("y", 60, 260)]])
  record.add(decision("1/a", "2/y", false))
  expect links(record) == ["1/a 2/x tangle", "1/b 2/y tangle", "1/a 2/y rejected"]
}

test "a rejected parent isn't proposed again for the descendants" {
  same = [stain("a", 0, 100)]
  var record = yearly([copy same[..], copy same[..], copy same[..], copy same[..]])
  record.add(decision("1/a", "2/a", false))
  expect links(record) == ["1/a 2/a rejected", "2/a 3/a automatic", "3/a 4/a automatic"]
}

test "a region whose link was rejected is looked for in later surveys" {
  var record = yearly([[stain("a", 0, 100)], [stain("b", 80, 900)], [stain("a", 0, 70)]])
  record.add(decision("1/a", "2/b", false))
  expect links(record) == ["1/a 2/b rejected", "1/a 3/a automatic"]
}

test "damage where a repaired region was waits, until the repair is taken back" {
  var record = yearly([[stain("a", 0, 100)], []])
  record.add(repair("1/a"))
  record.add(entry_for(:survey(survey_in(3, [stain("a", 0, 100)]))))
  expect links(record) == ["1/a 3/a recurrence"]
  record.add(reopening("1/a"))
  expect links(record) == ["1/a 3/a automatic"]
}

test "a rejected neighbor is asked about again once the damage has spread over it" {
  var record = yearly([
    [stain("a", 0, 100)],
    [stain("b", 80, 200)],
    [stain("b", 78, 200)],
    [stain("m", 0, 200)],
  ])
  record.add(decision("1/a", "2/b", false))
  expect links(record)
    == ["1/a 2/b rejected", "2/b 3/b automatic", "3/b 4/m automatic", "1/a 4/m gap"]
}

// Survey 2 shows only the left of 1/p. The test gives the surveys after that.
fn half_hidden(later: [List<Region>]) -> Record {
  first: List<List<Region>> = [[stain("p", 0, 300)], [stain("l", 0, 100)]]
  yearly(first + later)
}

test "older damage waits for the same reason, whatever the alignment or a repair says" {
  var record = half_hidden([])
  record.add(repair("1/p"))
  record.add(entry_for(:survey(Survey {
    ..survey_in(3, [stain("r", each(150, 280), 400)]),
    registration: each(shifted(0), sloppy()),
  })))

  expect links(record) == ["1/p 2/l automatic", "1/p 3/r older_damage"]
}

test "deciding one link to older damage leaves the others waiting" {
  var record = yearly([
    [stain("p", 0, 300), stain("q", 320, 600)],
    [stain("l", 0, 100), stain("r", 500, 600)],
    [stain("a", 120, 200), stain("b", 220, 400)],
  ])
  record.add(decision("1/p", "3/b", each(true, false)))
  expect links(record)[2..4] == ["1/p 3/a older_damage", "1/q 3/b older_damage"]
}

test "a rejected piece is asked about again once it has spread further over the older damage" {
  var record = half_hidden([[stain("r", 240, 300)], [stain("r", 215, 300)], [stain("r", 205, 300)]])
  record.add(decision("1/p", "3/r", false))
  expect links(record)[1..]
    == ["1/p 3/r rejected", "3/r 4/r automatic", "4/r 5/r automatic", "1/p 5/r older_damage"]
}

test "a rejection answers for an ancestor until ten points more of the later region lie on it" {
  (right, expected) = each((159, 0), (161, 1))
  var record = yearly([[stain("p", 0, right)], [stain("p", 0, 150)], [stain("x", 100, 200)]])
  record.add(decision("2/p", "3/x", false))
  expect links(record).count(link => link == "1/p 3/x older_damage") == expected
}

test "a rejected pair that wasn't proposed answers for ancestors by its real share" {
  var record = yearly([[stain("p", 0, 115)], [stain("p", 0, 108)], [stain("x", 100, 200)]])
  expect links(record) == ["1/p 2/p automatic", "1/p 3/x older_damage"]
  record.add(decision("2/p", "3/x", false))
  expect links(record) == ["1/p 2/p automatic", "2/p 3/x rejected"]
}

test "a rejection doesn't answer for a region that only may be the parent's ancestor" {
  var record = yearly([[stain("a", 0, 100)], [stain("a", 60, 160)], [stain("x", 60, 100)]])
  record.add(decision("2/a", "3/x", false))
  expect links(record) == ["1/a 2/a partial_overlap", "2/a 3/x rejected", "1/a 3/x older_damage"]
  record.add(decision("1/a", "2/a", true))
  expect links(record) == ["1/a 2/a accepted", "2/a 3/x rejected"]
}

test "older damage is no rival to an unseen region, but puts a still older one in doubt" {
  (unseen, whole, left) = (stain("x", 320, 600), stain("p", 0, 300), stain("l", 0, 100))
  expect links(yearly([[whole, unseen], [left], [stain("r", 200, 600)]]))
    == ["1/p 2/l automatic", "1/x 3/r automatic", "1/p 3/r older_damage"]
  expect links(yearly([[unseen], [whole], [left], [stain("r", 200, 600)]]))
    == ["2/p 3/l automatic", "2/p 4/r older_damage", "1/x 4/r gap"]
}

test "a region is matched afresh once the link that made it older damage is rejected" {
  var record = half_hidden([[stain("r", 200, 300)]])
  record.add(decision("1/p", "2/l", false))
  expect links(record) == ["1/p 2/l rejected", "1/p 3/r automatic"]
}

// The same stain in each of these many years.
fn unchanged(years: Int) -> Record {
  yearly(List.filled(years, List.filled(1, stain("a", 0, 100))))
}

test "only the link into a region waits for its rejected ancestor, however far back that is" {
  var record = unchanged(5)
  record.add(decision("1/a", "4/a", false))
  expect links(record) == [
    "1/a 2/a automatic", "2/a 3/a automatic", "3/a 4/a bypass", "1/a 4/a rejected",
    "4/a 5/a automatic",
  ]
  record.add(each(decision("1/a", "4/a", true), decision("1/a", "2/a", false)))
  expect links(record).has("3/a 4/a automatic")
}

test "any other reason to wait comes before a bypass" {
  var record = unchanged(2)
  record.add(repair("2/a"))
  record.add(entry_for(:survey(survey_in(3, [stain("a", 0, 100)]))))
  record.add(decision("1/a", "3/a", false))
  expect links(record) == ["1/a 2/a automatic", "2/a 3/a recurrence", "1/a 3/a rejected"]
}

type Year = Int where 1 <= it <= 4
type Place = Int where 0 <= it <= 2

test "a dated repair has the same effect wherever it's entered" (
  later: [(Year, Place); 3],
  repaired_in: Year,
) {
  mark = repair("1/a", time.Date.of(repaired_in, 1, 1))
  imports = List.filled_by(later.size, at => {
    (year, place) = later[at]
    survey = survey_in(year, [stain("a", place * 100, place * 100 + 90)])
    entry_for(:survey(Survey { ..survey, id: "s{at}" }))
  })

  var outcomes = Set<List<Text>>()
  for position in 0..=imports.size {
    var record = yearly([[stain("a", 0, 190)]])
    for entry in imports[..position] + [mark] + imports[position..] { record.add(entry) }
    outcomes.add(links(record))
  }

  expect outcomes.size == 1
}

test "a rejection waits out a swap of its surveys, and stands when they're swapped back" {
  var record = unchanged(2)
  record.add(decision("1/a", "2/a", false))
  record.add(redating("1", new_year(3)))
  expect links(record) == ["2/a 1/a opposite"]
  record.add(redating("2", new_year(4)))
  expect links(record) == ["1/a 2/a rejected"]
}

test "a swapped rejection is only about its own two regions" {
  var record = unchanged(3)
  record.add(decision("1/a", "2/a", false))
  record.add(redating("1", new_year(4)))
  expect links(record) == ["2/a 3/a automatic", "3/a 1/a automatic"]
}

test "a bypass comes before an ancestor's repair, and that before the opposite rejection" {
  var record = unchanged(3)
  record.add(decision("2/a", "3/a", false))
  record.add(redating("2", new_year(5)))
  expect links(record) == ["1/a 3/a automatic", "3/a 2/a opposite"]
  record.add(repair("1/a", new_year(4)))
  expect links(record) == ["1/a 3/a automatic", "3/a 2/a ancestor_repair"]
  record.add(decision("1/a", "2/a", false))
  expect links(record) == ["1/a 3/a automatic", "3/a 2/a bypass", "1/a 2/a rejected"]
}

test "a survey that's redated to lie in between doesn't bypass a rejection" {
  var record = unchanged(3)
  record.add(decision("2/a", "3/a", false))
  record.add(redating("1", new_year(3)))
  expect links(record) == ["2/a 1/a automatic", "1/a 3/a bypass", "2/a 3/a rejected"]
}

test "a survey that's redated after an undated repair wasn't imported after it" {
  var record = unchanged(2)
  record.add(repair("1/a"))
  record.add(redating("2", new_year(9)))
  expect links(record) == ["1/a 2/a automatic"]
}

import ./samples { decision, entry_for, record_of, repair, sloppy, stain, survey_in, yearly }

fn origins(lineage: Lineage) -> List<Origin> {
  List.filled_by(lineage.nodes.size, at => origin(lineage, at))
}

fn fates(lineage: Lineage) -> List<Fate> {
  List.filled_by(lineage.nodes.size, at => fate(lineage, at))
}

test "regions continue, split, merge, appear and go unseen" {
  lineage = Lineage.of(yearly([
    [stain("a", 0, 300), stain("gone", 800, 900)],
    [stain("l", 0, 100), stain("r", 200, 300), stain("new", 500, 600)],
    [stain("m", 0, 300), stain("new", 500, 600)],
  ]))
  expect origins(lineage)
    == [:baseline, :baseline, :split(0), :split(0), :appeared, :merged([2, 3]), :continued(4)]
  expect fates(lineage)
    == [:split([2, 3]), :unseen, :merged(5), :merged(5), :continued(6), :current, :current]
}

test "with a poor alignment on either side, nothing is said to continue or appear" {
  var surveys = [
    survey_in(1, [stain("a", 0, 100)]),
    survey_in(2, [stain("a", 0, 100), stain("b", 500, 600)]),
  ]
  surveys[each(0, 1)].registration = sloppy()
  lineage = Lineage.of(record_of(surveys))
  expect origins(lineage) == [:baseline, :undecided, :poorly_aligned]
  expect fates(lineage) == [:undecided, :current, :current]
}

test "poorly aligned damage hasn't appeared, though a survey between missed it" {
  var poor = survey_in(1, [stain("a", 900, 910)])
  poor.registration.landmarks[1].shared.x += 80.0
  lineage = Lineage.of(record_of([poor, survey_in(2, []), survey_in(3, [stain("a", 900, 910)])]))
  expect origins(lineage) == [:baseline, :poorly_aligned]
}

test "a later survey's poor alignment, or an old one's of another kind, hides no new damage" {
  var surveys = [
    survey_in(1, [stain("a", 0, 100)]),
    survey_in(2, []),
    survey_in(3, [stain("new", 500, 600)]),
    survey_in(4, [stain("new", 500, 600)]),
  ]
  surveys[0].regions[0].kind = "crack"
  surveys[each(0, 3)].registration = sloppy()
  expect origin(Lineage.of(record_of(surveys)), 1) == :appeared
}

test "a repair is neither inferred nor inherited, and cuts no link" {
  var record = yearly([
    [stain("a", 0, 100), stain("b", 200, 300), stain("c", 400, 500)],
    [stain("c", 400, 500)],
    [],
  ])
  record.add(repair("1/a"))
  record.add(repair("1/c"))
  expect fates(Lineage.of(record)) == [:repaired(4), :unseen, :continued(3), :unseen]
}

test "a survey that fills in an accepted link makes no split or merge" {
  var record = record_of([survey_in(1, [stain("a", 0, 100)]), survey_in(3, [stain("a", 60, 160)])])
  record.add(decision("1/a", "3/a", true))
  record.add(entry_for(:survey(survey_in(2, [stain("a", 30, 130)]))))
  lineage = Lineage.of(record)
  expect origins(lineage) == [:baseline, :continued(0), :continued(1)]
  expect fates(lineage) == [:continued(1), :continued(2), :current]
  expect lineage.parents(2) == [1, 0]
}

test "an accepted link from another line is a merge" {
  var record =
    yearly([[stain("a", 0, 100), stain("b", 200, 300)], [stain("a", 0, 100)], [stain("m", 0, 300)]])
  record.add(decision("1/b", "3/m", true))
  expect origin(Lineage.of(record), 3) == :merged([2, 1])
}

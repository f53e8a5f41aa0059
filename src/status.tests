import ./samples { record_of, repair, sloppy, stain, survey_in, yearly }

fn origins(lineage: Lineage) -> List<Origin> {
  List.filled_by(lineage.nodes.size, at => origin(lineage, at))
}

fn fates(lineage: Lineage) -> List<Fate> {
  List.filled_by(lineage.nodes.size, at => fate(lineage, at))
}

test "regions continue, split, merge, appear and go unseen" {
  lineage = Lineage.of(yearly([
    [stain("a", 0, 300), stain("gone", 800, 900)],
    [stain("l", 0, 100), stain("r", 200, 300), stain("new", 500, 600)],
    [stain("m", 0, 300), stain("new", 500, 600)],
  ]))
  expect origins(lineage)
    == [:baseline, :baseline, :split(0), :split(0), :appeared, :merged([2, 3]), :continued(4)]
  expect fates(lineage)
    == [:split([2, 3]), :unseen, :merged(5), :merged(5), :continued(6), :current, :current]
}

test "with a poor alignment on either side, nothing is said to continue or appear" {
  var surveys = [
    survey_in(1, [stain("a", 0, 100)]),
    survey_in(2, [stain("a", 0, 100), stain("b", 500, 600)]),
  ]
  surveys[each(0, 1)].registration = sloppy()
  lineage = Lineage.of(record_of(surveys))
  expect origins(lineage) == [:baseline, :undecided, :unaligned]
  expect fates(lineage) == [:undecided, :current, :current]
}

test "a repair is neither inferred nor inherited, and cuts no link" {
  var record = yearly([
    [stain("a", 0, 100), stain("b", 200, 300), stain("c", 400, 500)],
    [stain("c", 400, 500)],
    [],
  ])
  record.add(repair("1/a"))
  record.add(repair("1/c"))
  expect fates(Lineage.of(record)) == [:repaired(4), :unseen, :continued(3), :unseen]
}

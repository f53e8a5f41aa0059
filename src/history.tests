import ./samples { decision, stain, yearly }

test "a family has every line of descent, and no siblings" {
  var record = yearly([
    [stain("a", 0, 300), stain("b", 320, 400), stain("other", 600, 700)],
    [stain("l", 0, 100), stain("r", 200, 300), stain("b", 320, 400), stain("other", 660, 760)],
    [stain("m", 0, 400)],
  ])
  lineage = Lineage.of(record)
  expect family(lineage, 3) == [0, 3, 7]
  expect family(lineage, 0) == [0, 3, 4, 7]
  expect family(lineage, 7) == [0, 1, 3, 4, 5, 7]
  expect family(lineage, 6) == [6]  // A link that waits isn't followed.

  record.add(decision("1/other", "2/other", true))
  expect family(Lineage.of(record), 6) == [2, 6]
}

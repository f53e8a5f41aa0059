import ./samples { point, record_of, shifted, stain, survey_in, yearly }
import ./survey { Survey }

fn sightings(lineage: Lineage, spot: Spot) -> List<Text> {
  trace_back(lineage, spot).map(found => {
    found.map(seen => "{seen.relation.name} {lineage.nodes[seen.region].id}").join(", ")
  })
}

test "a spot leads back to the damage that spread over it" {
  lineage = Lineage.of(yearly([
    [stain("a", 0, 100), stain("b", 200, 300), stain("far", 800, 900)],
    [],
    [stain("m", 0, 300)],
  ]))
  expect sightings(lineage, Spot.at(point(50, 50))) == ["here 1/a, ancestor 1/b", "", "here 3/m"]
  expect sightings(lineage, Spot.at(point(150, 50)))
    == ["ancestor 1/a, ancestor 1/b", "", "here 3/m"]
  expect sightings(lineage, Spot.at(point(850, 50))) == ["here 1/far", "", ""]
  expect sightings(lineage, Spot.at(point(500, 50))) == ["", "", ""]
}

test "a spot in an image is mapped, and that adds to its error" {
  lineage = Lineage.of(record_of([
    survey_in(1, [stain("a", 0, 100)]),
    Survey { ..survey_in(2, []), registration: shifted(500) },
  ]))
  expect sightings(lineage, Spot.in_image(lineage.stage("2"), point(550, 50))) == ["here 1/a", ""]
  expect sightings(lineage, Spot.in_image(lineage.stage("2"), Point { x: 600.3, y: 50.0 }))
    == ["near 1/a", ""]
  expect sightings(lineage, Spot.at(Point { x: 100.3, y: 50.0 })) == ["", ""]
  expect Spot.at(Point { x: F64.infinity(), y: 0.0 }) fails SpotOutOfRange {}
}

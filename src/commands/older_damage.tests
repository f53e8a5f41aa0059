// Damage that a survey missed a part of, and that a later one shows again.
import server/scenarios
import /src/main { lineage, with_surveys }
import /src/samples { boxed, stain }
import /src/survey { Region }

const older_damage = "waits, as older damage was outlined there"

test "a piece that one survey missed hasn't appeared" with scenarios {
  left = stain("l", 0, 40)
  with_surveys(2000, [[stain("p", 0, 100)], [left], [left, stain("r", 60, 100)]], () => {
    expect lineage("status 2002") == """
      2002 (2002-01-01)
        alignment is good: error 0.00, tolerance 2
        2002/l (stain): continues 2001/l; current
        2002/r (stain): origin undecided; current; 1 link waits
      """
    expect lineage("pending") == "2000/p -> 2002/r: {older_damage} (overlap 40% and 100%)"
  })
}

test "a piece that one survey missed is asked about in a merge" with scenarios {
  (left, other) = (stain("l", 0, 40), stain("q", 110, 150))
  surveys: List<List<Region>> = [
    [stain("p", 0, 100), other],
    [left, other],
    [left, stain("m", 60, 150)],
  ]
  with_surveys(2000, surveys, () => {
    expect lineage("pending") == "2000/p -> 2002/m: {older_damage} (overlap 40% and 45%)"
  })
}

test "a question about a neighbor doesn't hide a region from later surveys" with scenarios {
  surveys: List<List<Region>> = [
    [stain("a", 0, 40), stain("b", 41, 81)],
    [stain("b", 34, 81)],
    [stain("a", 0, 32), stain("b", 41, 81)],
  ]
  with_surveys(2000, surveys, () => {
    expect lineage("pending") == """
      2000/a -> 2001/b: waits, as the outlines only partly overlap (overlap 16% and 14%)
      2000/a -> 2002/a: {older_damage} (overlap 81% and 100%)
      """
  })
}

test "older damage is asked about once, and either answer settles it" with scenarios {
  (whole, left, right) = (stain("p", 0, 100), stain("l", 0, 40), stain("r", 60, 100))
  with_surveys(1999, [[whole], [whole], [left], [left, right], [left, right]], () => {
    expect lineage("pending") == "2000/p -> 2002/r: {older_damage} (overlap 40% and 100%)"
    expect lineage("reject 2000/p 2002/r --by Ben") == """
      #6 TODAY Ben rejected 2000/p -> 2002/r
        2000/p -> 2002/r: rejected in #6 (overlap 40% and 100%)
      """
    expect lineage("pending") == "no links are waiting"

    _ = lineage("accept 2000/p 2002/r --by Cy")
    expect lineage("pending") == "no links are waiting"
    expect lineage("status 2002") == """
      2002 (2002-01-01)
        alignment is good: error 0.00, tolerance 2
        2002/l (stain): continues 2001/l; continued as 2003/l
        2002/r (stain): split from 2000/p; continued as 2003/r
      """
  })
}

test "rejecting a slight overlap doesn't answer for an ancestor that covers more" with scenarios {
  surveys: List<List<Region>> = [
    [stain("p", 0, 100)],
    [stain("l", 0, 66)],
    [stain("l", 0, 58), stain("r", 60, 100)],
  ]
  with_surveys(2000, surveys, () => {
    _ = lineage("reject 2001/l 2002/r --by Ben")
    expect lineage("pending") == "2000/p -> 2002/r: {older_damage} (overlap 40% and 100%)"
  })
}

test "damage of another kind, or in another place, has still appeared" with scenarios {
  (left, crack) = (stain("l", 0, 40), boxed("r", "crack", 60, 0, 100, 100))
  with_surveys(2000, [[stain("p", 0, 100)], [left], [left, crack, stain("n", 200, 240)]], () => {
    expect lineage("status 2002") == """
      2002 (2002-01-01)
        alignment is good: error 0.00, tolerance 2
        2002/l (stain): continues 2001/l; current
        2002/r (crack): appeared; current
        2002/n (stain): appeared; current
      """
  })
}

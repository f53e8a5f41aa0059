// Follows links through any number of surveys.
import ./lineage { Lineage }

pub spec fn has_parents_of(found: Set<Size>, lineage: Lineage, region: Size) -> Bool {
  every link in lineage.incoming[region] {
    if link.standing is :automatic | :accepted(_) { found.has(link.earlier) }
  }
}

pub fn ancestors(lineage: Lineage, region: Size) -> Set<Size> {
  require region < lineage.incoming.size

  // No region is its own ancestor.
  claim not result.has(region)
  claim every ancestor in result { ancestor < region }

  // No ancestor is left out: it has the region's parents, and the parents of all that it has.
  claim has_parents_of(result, lineage, region)
  claim every ancestor in result { has_parents_of(result, lineage, ancestor) }

  var found = Set<Size>()
  add_parents(edit found, lineage, region)
  for candidate in reverse 0..region {
    invariant every ancestor in found { ancestor < region }
    invariant every ancestor in found {
      if ancestor >= candidate { has_parents_of(found, lineage, ancestor) }
    }

    if found.has(candidate) { add_parents(edit found, lineage, candidate) }
  }

  found
}

fn add_parents(edit found: Set<Size>, lineage: Lineage, region: Size) {
  require region < lineage.incoming.size
  claim has_parents_of(found, lineage, region)
  claim every known in old found { found.has(known) }
  claim every known in found { (old found).has(known) or known < region }

  for link in lineage.incoming[region] {
    if link.holds() { _ = found.add(link.earlier) }
  }
}

pub fn descendants(lineage: Lineage, region: Size) -> Set<Size> {
  var found = Set.of(lineage.children(region))
  for candidate in region + 1..lineage.nodes.size {
    if found.has(candidate) { found.extend(lineage.children(candidate)) }
  }

  found
}

// A region with its ancestors and its descendants, oldest first.
pub fn family(lineage: Lineage, region: Size) -> List<Size> {
  ancestors(lineage, region).keys().sorted()
    + [region]
    + descendants(lineage, region).keys().sorted()
}

// Follows links through any number of surveys.
import ./lineage { Lineage }

// An ancestor is a parent, or a parent's ancestor.
pub spec fn is_ancestor(lineage: Lineage, ancestor: Int, region: Int) -> Bool {
  decreases region

  any parent in 0..region {
    lineage.is_parent(parent, region)
      and (parent == ancestor or is_ancestor(lineage, ancestor, parent))
  }
}

pub spec fn has_parents_of(found: Set<Size>, lineage: Lineage, region: Size) -> Bool {
  every link in lineage.incoming[region] {
    if link.standing is :automatic | :accepted(_) { found.has(link.earlier) }
  }
}

pub fn ancestors(lineage: Lineage, region: Size) -> Set<Size> {
  require region < lineage.incoming.size

  // No region is its own ancestor.
  claim not result.has(region)
  claim every ancestor in result { ancestor < region }

  // No ancestor is left out: it has the region's parents, and the parents of all that it has.
  claim has_parents_of(result, lineage, region)
  claim every ancestor in result { has_parents_of(result, lineage, ancestor) }

  // It has every ancestor, and nothing else.
  claim every other: Size { result.has(other) == is_ancestor(lineage, other, region) } by {
    has_ancestor(result, lineage, other, region)
  }

  var found = Set<Size>()
  add_parents(edit found, lineage, region)
  for candidate in reverse 0..region {
    invariant every ancestor in found {
      ancestor < region and is_ancestor(lineage, ancestor, region)
    }

    invariant every ancestor in found {
      if ancestor >= candidate { has_parents_of(found, lineage, ancestor) }
    }

    prove every parent in 0..candidate {
      if found.has(candidate) and lineage.is_parent(parent, candidate) {
        is_ancestor(lineage, parent, region)
      }
    } by {
      descent_adds_up(lineage, parent, candidate, region)
    }

    if found.has(candidate) { add_parents(edit found, lineage, candidate) }
  }

  found
}

fn add_parents(edit found: Set<Size>, lineage: Lineage, region: Size) {
  require region < lineage.incoming.size
  claim has_parents_of(found, lineage, region)
  claim every known in old found { found.has(known) }
  claim every known in found {
    (old found).has(known) or (known < region and lineage.is_parent(known, region))
  }

  for link in lineage.incoming[region] {
    if link.holds() { _ = found.add(link.earlier) }
  }
}

spec fn has_children_of(found: Set<Size>, lineage: Lineage, region: Size) -> Bool {
  every child: Size {
    if lineage.is_parent(region, child) { found.has(child) }
  }
}

pub fn descendants(lineage: Lineage, region: Size) -> Set<Size> {
  // These are just the regions that have this one as an ancestor.
  claim every other: Size { result.has(other) == is_ancestor(lineage, region, other) }

  descendants_of_any(lineage, [region])
}

pub fn descendants_of_any(lineage: Lineage, regions: [Size]) -> Set<Size> {
  claim every known in result {
    any region in regions { is_ancestor(lineage, region, known) }
  }

  claim every region in regions {
    every other: Size {
      if is_ancestor(lineage, region, other) { result.has(other) }
    }
  } by {
    has_descendant(result, lineage, region, other)
  }

  oldest = regions.min() else return Set()
  var found = Set.of(regions.flat_map(region => lineage.children(region)))
  for candidate in oldest + 1..lineage.nodes.size {
    invariant every known in found {
      oldest < known < lineage.nodes.size
        and any region in regions { is_ancestor(lineage, region, known) }
    }

    invariant every region in regions { has_children_of(found, lineage, region) }
    invariant every known in found {
      if known < candidate { has_children_of(found, lineage, known) }
    }

    if found.has(candidate) { found.extend(lineage.children(candidate)) }
  }

  found
}

// A region with its ancestors and its descendants, oldest first.
pub fn family(lineage: Lineage, region: Size) -> List<Size> {
  claim every other: Size {
    result.has(other)
      == (other == region
        or is_ancestor(lineage, other, region)
        or is_ancestor(lineage, region, other))
  }

  ancestors(lineage, region).keys().sorted()
    + [region]
    + descendants(lineage, region).keys().sorted()
}

// The family that a region would have if every waiting link were accepted.
pub fn possible_family(lineage: Lineage, region: Size) -> Set<Size> {
  var found = Set.of([region])
  for member in reverse 0..=region {
    if not found.has(member) { continue }
    for link in lineage.incoming[member] {
      if not link.is_rejected() { _ = found.add(link.earlier) }
    }
  }

  for member in region..lineage.nodes.size {
    if not found.has(member) { continue }
    for link in lineage.outgoing[member] {
      if not link.is_rejected() { _ = found.add(link.later) }
    }
  }

  found
}

proof fn descent_adds_up(lineage: Lineage, first: Int, middle: Int, last: Int) {
  decreases last
  claim if lineage.is_parent(first, middle) and is_ancestor(lineage, middle, last) {
    is_ancestor(lineage, first, last)
  }

  prove every parent in 0..last {
    if lineage.is_parent(first, middle) and is_ancestor(lineage, middle, parent) {
      is_ancestor(lineage, first, parent)
    }
  } by {
    descent_adds_up(lineage, first, middle, parent)
  }
}

proof fn has_ancestor(found: Set<Size>, lineage: Lineage, ancestor: Size, region: Size) {
  require region < lineage.nodes.size and has_parents_of(found, lineage, region)
  require every known in found {
    known < lineage.nodes.size and has_parents_of(found, lineage, known)
  }

  decreases region
  claim if is_ancestor(lineage, ancestor, region) { found.has(ancestor) }

  prove every parent in 0..region {
    if found.has(parent) and is_ancestor(lineage, ancestor, parent) { found.has(ancestor) }
  } by {
    has_ancestor(found, lineage, ancestor, parent)
  }
}

proof fn has_descendant(found: Set<Size>, lineage: Lineage, region: Size, descendant: Size) {
  require has_children_of(found, lineage, region)
  require every known in found { has_children_of(found, lineage, known) }
  decreases descendant
  claim if is_ancestor(lineage, region, descendant) { found.has(descendant) }

  prove every parent in 0..descendant {
    if is_ancestor(lineage, region, parent) { found.has(parent) }
  } by {
    has_descendant(found, lineage, region, parent)
  }
}

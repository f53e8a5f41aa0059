// Where each region came from, and what became of it.
import ./history { is_ancestor }
import ./lineage { Lineage, Link, has_poor, is_among, leads_on_before }
import ./record { EntryNumber, Record, repair_stands }

pub type Origin =
  | baseline         // It's in the first survey.
  | appeared         // Nothing earlier was there.
  | poorly_aligned   // Nothing earlier was found, but the alignment is too poor to be sure.
  | undecided        // Its only links to earlier regions are waiting.
  | continued(Size)  // It's the only child of its one parent.
  | split(Size)      // Its one parent has other children too.
  | merged(List<Size>)

pub type Fate =
  | current                // It's in the latest survey.
  | unseen                 // No later survey shows it, which doesn't mean that it's gone.
  | poorly_aligned(Size)   // Likewise, but this later survey has its kind poorly aligned.
  | undecided              // Its only links to later regions are waiting.
  | repaired(EntryNumber)  // It has no children, and this entry marks it repaired.
  | continued(Size)
  | split(List<Size>)
  | merged(Size)  // Its one child has other parents too.

pub spec fn Origin.names(self, region: Size) -> Bool {
  match self {
    :continued(parent) | :split(parent) => parent == region
    :merged(parents) => parents.has(region)
    :baseline | :appeared | :poorly_aligned | :undecided => false
  }
}

pub spec fn Fate.names(self, region: Size) -> Bool {
  match self {
    :continued(child) | :merged(child) => child == region
    :split(children) => children.has(region)
    :current | :unseen | :poorly_aligned(_) | :undecided | :repaired(_) => false
  }
}

// Whether a region is an ancestor of one of the child's parents.
spec fn is_forebear(lineage: Lineage, region: Int, child: Int) -> Bool {
  any other in 0..child {
    lineage.is_parent(other, child) and is_ancestor(lineage, region, other)
  }
}

pub spec fn is_direct_parent(lineage: Lineage, parent: Int, child: Int) -> Bool {
  lineage.is_parent(parent, child) and not is_forebear(lineage, parent, child)
}

pub fn origin(lineage: Lineage, region: Size) -> Origin {
  // Every parent is named, unless it's also an ancestor of another, and nothing else is.
  claim every parent: Size {
    result.names(parent) == is_direct_parent(lineage, parent, region)
  }

  // That exception never applies to an automatic link.
  claim every link in lineage.incoming[region] {
    if link.standing is :automatic { result.names(link.earlier) }
  }

  // Damage is only called new if it's well aligned, and no link to it holds or waits.
  claim if result is :appeared {
    not lineage.patches[region].placement.accuracy.is_poor
      and every link in lineage.incoming[region] { link.standing is :rejected(_) }
  } by {
    prove every parent in 0..region { not lineage.is_parent(parent, region) } by {
      some_parent_is_direct(lineage, parent, region)
    }
  }

  // Nor is it if earlier damage of its kind, from any survey, may have been put in the wrong place.
  claim if result is :appeared {
    every other, patch in lineage.patches {
      if lineage.nodes[other].stage < lineage.nodes[region].stage
          and patch.kind == lineage.patches[region].kind {
        not patch.placement.accuracy.is_poor
      }
    }
  }

  parents = direct_parents(lineage, region)
  if parents.size > 1 { return :merged(parents) }
  if parents.first() is some(parent) {
    is_split =
      lineage.outgoing[parent].any(link => link.later != region and is_direct(lineage, link))
    return if is_split { :split(parent) } else { :continued(parent) }
  }

  if lineage.incoming[region].any(link => link.is_waiting()) { return :undecided }
  stage = lineage.nodes[region].stage
  if stage == 0 { return :baseline }
  is_in_doubt = lineage.patches[region].placement.accuracy.is_poor
    or lineage.stages[stage - 1].is_poorly_aligned()
    or poor_stages_for(lineage, region).any(other => other < stage)
  if is_in_doubt { :poorly_aligned } else { :appeared }
}

pub fn fate(lineage: Lineage, region: Size) -> Fate {
  // Absence alone never makes a region repaired.
  claim if result is :repaired(entry) { lineage.nodes[region].repair == entry }

  // It names just the regions whose origins name this one.
  claim every child: Size {
    result.names(child) == is_direct_parent(lineage, region, child)
  }

  // These never hide a repair or a link that waits, and only the latest survey is current.
  claim if result is :current | :unseen | :poorly_aligned(_) {
    lineage.nodes[region].repair is none
      and (result is :current) == (lineage.nodes[region].stage == lineage.stages.size - 1)
      and every link in lineage.outgoing[region] { link.standing is not :waiting(_) }
  }

  // Nor is damage simply unseen if later damage of its kind may have been put in the wrong place.
  // The first such survey is named.
  claim if result is :unseen | :poorly_aligned(_) {
    every other, patch in lineage.patches {
      if lineage.nodes[other].stage > lineage.nodes[region].stage
          and patch.kind == lineage.patches[region].kind
          and patch.placement.accuracy.is_poor {
        result is :poorly_aligned(first) and first <= lineage.nodes[other].stage
      }
    }
  }

  claim if result is :poorly_aligned(first) {
    first > lineage.nodes[region].stage
      and has_poor(first, lineage.patches[region].kind, lineage.nodes, lineage.patches)
  }

  children = direct_children(lineage, region)
  if children.size > 1 { return :split(children) }
  if children.first() is some(child) {
    is_merge =
      lineage.incoming[child].any(link => link.earlier != region and is_direct(lineage, link))
    return if is_merge { :merged(child) } else { :continued(child) }
  }

  if lineage.nodes[region].repair is some(entry) { return :repaired(entry) }
  if lineage.outgoing[region].any(link => link.is_waiting()) { return :undecided }
  stage = lineage.nodes[region].stage
  if stage == lineage.stages.size - 1 { return :current }
  later = poor_stages_for(lineage, region).filter(other => other > stage)
  if later.min() is some(first) { :poorly_aligned(first) } else { :unseen }
}

// The surveys that have a poorly aligned region of this one's kind.
fn poor_stages_for(lineage: Lineage, region: Size) -> [Size] {
  lineage.poor_stages.get(lineage.patches[region].kind) else []
}

// Whatever the record holds, a region is only called repaired by a mark that still stands.
pub proof fn only_a_conservator_repairs(record: Record, region: Size) {
  claim if Lineage.of(record) returns lineage and fate(lineage, region) returns :repaired(entry) {
    repair_stands(record.entries, entry, lineage.nodes[region].id)
  }
}

fn direct_parents(lineage: Lineage, region: Size) -> List<Size> {
  claim every parent: Size {
    result.has(parent) == is_direct_parent(lineage, parent, region)
  }

  lineage.incoming[region].filter(link => is_direct(lineage, link)).map(link => link.earlier)
}

fn direct_children(lineage: Lineage, region: Size) -> List<Size> {
  claim every child: Size {
    result.has(child) == is_direct_parent(lineage, region, child)
  }

  lineage.outgoing[region].filter(link => is_direct(lineage, link)).map(link => link.later)
}

fn is_direct(lineage: Lineage, link: Link) -> Bool {
  claim if link.later < lineage.nodes.size and is_among(link, lineage.outgoing[link.earlier]) {
    result
      == (link.standing is :automatic | :accepted(_)
        and not is_forebear(lineage, link.earlier, link.later))
  }

  // An automatic link is never a shortcut, since its parent had no successor before.
  proof ancestors_lead_on(lineage, link.earlier)
  link.standing is :automatic or (link.standing is :accepted(_) and not is_shortcut(lineage, link))
}

// Whether a link skips over a line of descent between the same two regions. An accepted one comes
// to do that when a survey from between them is imported, and it's neither a split nor a merge.
fn is_shortcut(lineage: Lineage, link: Link) -> Bool {
  claim result == is_forebear(lineage, link.earlier, link.later)

  proof ancestors_lead_on(lineage, link.earlier)
  stage = lineage.nodes[link.earlier].stage
  recent = lineage.parents(link.later).filter(other => lineage.nodes[other].stage > stage)
  if recent.is_empty() { return false }
  descendants = history.descendants(lineage, link.earlier)
  recent.any(other => descendants.has(other))
}

// An ancestor is from an earlier survey, and has a link that leads no further than its
// descendant's.
proof fn ancestors_lead_on(lineage: Lineage, ancestor: Size) {
  claim every region in 0..lineage.nodes.size {
    if is_ancestor(lineage, ancestor, region) {
      ancestor < region
        and lineage.nodes[ancestor].stage < lineage.nodes[region].stage
        and leads_on_before(
          lineage.nodes[region].stage + 1,
          lineage.outgoing[ancestor],
          lineage.nodes,
        )
    }
  }
}

proof fn some_parent_is_direct(lineage: Lineage, parent: Int, child: Int) {
  decreases max(child - parent, 0)
  claim if lineage.is_parent(parent, child) {
    any other in 0..child { is_direct_parent(lineage, other, child) }
  }

  if not lineage.is_parent(parent, child) { return }
  ancestors_lead_on(lineage, parent)
  prove every later in parent + 1..child {
    if lineage.is_parent(later, child) {
      any other in 0..child { is_direct_parent(lineage, other, child) }
    }
  } by {
    some_parent_is_direct(lineage, later, child)
  }
}

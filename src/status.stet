// Where each region came from, and what became of it.
import ./history
import ./lineage { Lineage, Link }
import ./record { EntryNumber, Record, repair_stands }

pub type Origin =
  | baseline         // It's in the first survey.
  | appeared         // Nothing earlier was there.
  | unaligned        // Nothing earlier was found, but the alignment is too poor to be sure.
  | undecided        // Its only links to earlier regions are waiting.
  | continued(Size)  // It's the only child of its one parent.
  | split(Size)      // Its one parent has other children too.
  | merged(List<Size>)

pub type Fate =
  | current                // It's in the latest survey.
  | unseen                 // No later survey shows it, which doesn't mean that it's gone.
  | undecided              // Its only links to later regions are waiting.
  | repaired(EntryNumber)  // It has no children, and this entry marks it repaired.
  | continued(Size)
  | split(List<Size>)
  | merged(Size)  // Its one child has other parents too.

pub spec fn Origin.names(self, region: Size) -> Bool {
  match self {
    :continued(parent) | :split(parent) => parent == region
    :merged(parents) => parents.has(region)
    :baseline | :appeared | :unaligned | :undecided => false
  }
}

pub fn origin(lineage: Lineage, region: Size) -> Origin {
  // Every parent is named, unless it's also an ancestor of another, and nothing else is.
  claim every link in lineage.incoming[region] {
    if link.standing is :automatic { result.names(link.earlier) }
  }

  claim every link in lineage.incoming[region] {
    if link.standing is :accepted(_) and not is_shortcut(lineage, link) {
      result.names(link.earlier)
    }
  }

  claim every parent: Size {
    if result.names(parent) {
      any link in lineage.incoming[region] {
        link.earlier == parent and link.standing is :automatic | :accepted(_)
      }
    }
  }

  parents = direct_parents(lineage, region)
  if parents.size > 1 { return :merged(parents) }
  if parents.first() is some(parent) {
    is_split = direct_children(lineage, parent).size > 1
    return if is_split { :split(parent) } else { :continued(parent) }
  }

  if lineage.incoming[region].any(link => link.is_waiting()) { return :undecided }
  stage = lineage.nodes[region].stage
  if stage == 0 { return :baseline }
  is_poor = lineage.patches[region].placement.accuracy.is_poor
  if is_poor or lineage.stages[stage - 1].poor_count > 0 { :unaligned } else { :appeared }
}

pub fn fate(lineage: Lineage, region: Size) -> Fate {
  // Absence alone never makes a region repaired.
  claim if result is :repaired(entry) { lineage.nodes[region].repair == entry }

  children = direct_children(lineage, region)
  if children.size > 1 { return :split(children) }
  if children.first() is some(child) {
    is_merge = direct_parents(lineage, child).size > 1
    return if is_merge { :merged(child) } else { :continued(child) }
  }

  if lineage.nodes[region].repair is some(entry) { return :repaired(entry) }
  if lineage.outgoing[region].any(link => link.is_waiting()) { return :undecided }
  if lineage.nodes[region].stage == lineage.stages.size - 1 { :current } else { :unseen }
}

// Whatever the record holds, a region is only called repaired by a mark that still stands.
pub proof fn only_a_conservator_repairs(record: Record, region: Size) {
  claim if Lineage.of(record) returns lineage and fate(lineage, region) returns :repaired(entry) {
    repair_stands(record.entries, entry, lineage.nodes[region].id)
  }
}

fn direct_parents(lineage: Lineage, region: Size) -> List<Size> {
  lineage.incoming[region].filter(link => is_direct(lineage, link)).map(link => link.earlier)
}

fn direct_children(lineage: Lineage, region: Size) -> List<Size> {
  lineage.outgoing[region].filter(link => is_direct(lineage, link)).map(link => link.later)
}

fn is_direct(lineage: Lineage, link: Link) -> Bool {
  link.standing is :automatic or (link.standing is :accepted(_) and not is_shortcut(lineage, link))
}

// Whether a link skips over a line of descent between the same two regions. An accepted one comes
// to do that when a survey from between them is imported, and it's neither a split nor a merge.
pub fn is_shortcut(lineage: Lineage, link: Link) -> Bool {
  lineage.parents(link.later).any(other => {
    lineage.nodes[other].stage > lineage.nodes[link.earlier].stage
      and history.ancestors(lineage, other).has(link.earlier)
  })
}

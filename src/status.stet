// Where each region came from, and what became of it.
import ./lineage { Lineage }
import ./record { EntryNumber }

pub type Origin =
  | baseline         // It's in the first survey.
  | appeared         // Nothing earlier was there.
  | unaligned        // Nothing earlier was found, but the alignment is too poor to be sure.
  | undecided        // Its only links to earlier regions are waiting.
  | continued(Size)  // It's the only child of its one parent.
  | split(Size)      // Its one parent has other children too.
  | merged(List<Size>)

pub type Fate =
  | current                // It's in the latest survey.
  | unseen                 // No later survey shows it, which doesn't mean that it's gone.
  | undecided              // Its only links to later regions are waiting.
  | repaired(EntryNumber)  // It has no children, and this entry marks it repaired.
  | continued(Size)
  | split(List<Size>)
  | merged(Size)  // Its one child has other parents too.

pub fn origin(lineage: Lineage, region: Size) -> Origin {
  // Every parent is named, and nothing else is.
  claim match result {
    :continued(parent) | :split(parent) => lineage.parents(region) == [parent]
    :merged(parents) => lineage.parents(region) == parents and parents.size > 1
    :baseline | :appeared | :unaligned | :undecided => lineage.parents(region).is_empty()
  }

  parents = lineage.parents(region)
  if parents.size > 1 { return :merged(parents) }
  if parents.first() is some(parent) {
    return if lineage.children(parent).size > 1 { :split(parent) } else { :continued(parent) }
  }

  if lineage.incoming[region].any(link => link.is_waiting()) { return :undecided }
  stage = lineage.nodes[region].stage
  if stage == 0 { return :baseline }
  is_poor = lineage.patches[region].placement.accuracy.is_poor
  if is_poor or lineage.stages[stage - 1].poor_count > 0 { :unaligned } else { :appeared }
}

pub fn fate(lineage: Lineage, region: Size) -> Fate {
  // Absence alone never makes a region repaired.
  claim if result is :repaired(entry) { lineage.nodes[region].repair == entry }

  children = lineage.children(region)
  if children.size > 1 { return :split(children) }
  if children.first() is some(child) {
    is_merge = lineage.incoming[child].count(link => link.holds()) > 1
    return if is_merge { :merged(child) } else { :continued(child) }
  }

  if lineage.nodes[region].repair is some(entry) { return :repaired(entry) }
  if lineage.outgoing[region].any(link => link.is_waiting()) { return :undecided }
  if lineage.nodes[region].stage == lineage.stages.size - 1 { :current } else { :unseen }
}

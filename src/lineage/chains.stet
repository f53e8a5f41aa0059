// Keeps track of what already leads to a survey's regions, while the links into it are being made.
import bitset { BitSet }
import /src/lineage { Lineage, Stage }

// For each region before one survey, the regions of that survey to which links that hold or wait
// lead from it. Those are counted from the survey's `first`.
pub type Chains { first: Size, ends: List<BitSet> }

pub fn Chains.new(stage: Stage) -> Chains {
  Chains { first: stage.first, ends: List.filled(stage.first, BitSet.new()) }
}

pub fn Chains.has(self, earlier: Size, later: Size) -> Bool { @ends[earlier].has(later - @first) }

// Adds the chains that pass through a past survey. The more recent ones have to be added first.
pub fn Chains.extend_through(edit self, lineage: Lineage, past: Size) {
  for region in lineage.stages[past].regions() {
    for link in lineage.outgoing[region] {
      if link.later >= @first and not link.is_rejected() { @ends[region].add(link.later - @first) }
    }

    for link in lineage.incoming[region] {
      if link.is_rejected() { continue }
      @ends.edit_two(link.earlier, region, (earlier, own) => earlier.add_all(own))
    }
  }
}

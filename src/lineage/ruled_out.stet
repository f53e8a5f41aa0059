// Carries a rejection over to the child's descendants while a lineage is being built, so that it
// isn't asked about again at every survey.
import /src/history
import /src/lineage { Lineage, Link }
import /src/matching { Pair }

// Both lists have one item for each region.
pub type RuledOut {
  // The regions that were rejected as a parent of this one, or of one that it may descend from,
  // each with the share of it that was overlapped then.
  parents: List<Map<Size, F64>>,
  // The ancestors of those regions, each with the rejected child's share on the rejected parent.
  ancestors: List<Map<Size, F64>>,
}

pub fn RuledOut.new(region_count: Size) -> RuledOut {
  no_shares = List.filled(region_count, Map<Size, F64>())
  RuledOut { parents: no_shares, ancestors: no_shares }
}

// Takes in a new link. The links into its earlier region have to be added first.
pub fn RuledOut.add(edit self, lineage: Lineage, link: Link) {
  if not link.is_rejected() {
    carry_over(edit @parents, link)
    carry_over(edit @ancestors, link)
    return
  }

  rule_out(edit @parents[link.later], link.earlier, link.overlap?.of_earlier else 0.0)

  // A pair that wasn't proposed has no overlap to read this from.
  (parent, child) = (lineage.patches[link.earlier], lineage.patches[link.later])
  share = matching.share_on(child.placement, parent.placement)
  for ancestor in history.ancestors(lineage, link.earlier) {
    rule_out(edit @ancestors[link.later], ancestor, share)
  }
}

// Whether a rejection already answers for the pair. It doesn't if the later region has spread
// further over the rejected one, since the two may then have merged.
pub fn RuledOut.answers(self, pair: Pair) -> Bool {
  @parents[pair.later].get(pair.earlier) is some(share)
    and pair.overlap.of_earlier < share + matching.slight
}

// A rejection also answers for the parent's ancestors, unless more of the later region lies on one.
pub fn RuledOut.answers_older_damage(self, pair: Pair) -> Bool {
  if @answers(pair) { return true }
  @ancestors[pair.later].get(pair.earlier) is some(share)
    and pair.overlap.of_later < share + matching.slight
}

fn carry_over(edit ruled_out: List<Map<Size, F64>>, link: Link) {
  for region, share in copy ruled_out[link.earlier] {
    rule_out(edit ruled_out[link.later], region, share)
  }
}

fn rule_out(edit shares: Map<Size, F64>, region: Size, share: F64) {
  edit largest = shares.get_or_insert(region, share)
  largest = max(largest, share)
}

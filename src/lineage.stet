// Works out from a record which regions continued, split, merged or appeared.
//
// Regions are numbered in order of time, and a link always leads to a higher number, so the links
// can't form a cycle. A lineage is never saved, and never changes once it's built.
//
// This file says what a lineage is, and what's proved of it. Its parts place the surveys, index the
// decisions, make the links and compare two lineages.
part lineage/placing, lineage/decisions, lineage/linking, lineage/comparing, proofs/lineage

import time
import unicode
import ./history { is_ancestor }
import ./layout { Layout }
import ./lineage/chains { Chains }
import ./lineage/ruled_out { RuledOut }
import ./matching { Doubt, Match, Overlap, Pair, Patch, is_convincing, is_measured }
import ./record { Decision, Entry, EntryNumber, Record, Refusal, date_stands, repair_stands }
import ./registration { Alignment }
import ./survey { RegionId }

// A survey, with its current date and alignment. Its regions are those from `first` up to `end`.
pub data Stage {
  id: Text,
  entry: EntryNumber,
  date: time.Date,
  treatment: Text?,
  alignment: Alignment,
  first: Size,
  end: Size,
  poor_count: Size,  // This many of its regions are poorly aligned.
  layout: Layout,
}

// A survey is poorly aligned if any of its regions is.
pub fn Stage.is_poorly_aligned(self) -> Bool { @poor_count > 0 }

pub fn Stage.regions(self) -> List<Size> {
  claim every region in result { @first <= region < @end }

  List.filled_by(@end - @first, at => Size(@first + at))
}

// `repair` is the entry that marks this very region repaired. Its descendants aren't marked by it.
pub data Node {
  id: RegionId,
  kind: Text,
  stage: Size,
  repair: EntryNumber?,
  repair_date: time.Date?,
}

// A conservator's decision gives the number of its entry.
pub type Standing = automatic | waiting(Doubt) | accepted(EntryNumber) | rejected(EntryNumber)

// There's no overlap if a conservator decided on a pair that the library didn't propose.
pub data Link { earlier: Size, later: Size, standing: Standing, overlap: Overlap? }
  where earlier < later

// Whether the link makes one region the other's parent.
pub fn Link.holds(self) -> Bool { @standing is :automatic | :accepted(_) }

pub fn Link.is_waiting(self) -> Bool { @standing is :waiting(_) }

pub fn Link.is_rejected(self) -> Bool { @standing is :rejected(_) }

pub spec fn is_justified(link: Link, patches: [Patch]) -> Bool {
  overlap = link.overlap else return link.standing is :accepted(_) | :rejected(_)
  if link.later >= patches.size { return false }
  (earlier, later) = (patches[link.earlier], patches[link.later])
  is_measured(overlap, earlier.placement, later.placement)
    and (link.standing is not :automatic or is_convincing(earlier, later, overlap))
}

// Whether a patch is the region as it was drawn, under its survey's latest registration.
pub spec fn is_patch_of(patch: Patch, record: Record, id: RegionId) -> Bool {
  record.region(id) returns region
    and record.registration(id.survey) returns registration
    and Alignment.fit(registration) returns alignment
    and region.lies_at(patch.placement, alignment)
    and patch.kind == unicode.name_key(region.kind)
}

pub spec fn is_among(link: Link, links: [Link]) -> Bool {
  any other in links { identical(other, link) }
}

spec fn Stage.is_number(self, at: Int, nodes: [Node]) -> Bool {
  @first <= @end <= nodes.size
    and @layout.is_within(@first, @end)
    and every region in @first..@end { nodes[region].stage == at }
}

// Whether one of a region's outgoing links holds or waits, and leads to a survey before this one.
pub spec fn leads_on_before(stage: Int, outgoing: [Link], nodes: [Node]) -> Bool {
  any link in outgoing {
    link.standing is not :rejected(_)
      and link.later < nodes.size
      and nodes[link.later].stage < stage
  }
}

// Whether one of a region's incoming links holds or waits, and comes from a survey after this one.
spec fn comes_from_after(stage: Int, incoming: [Link], nodes: [Node]) -> Bool {
  any link in incoming {
    link.standing is not :rejected(_)
      and link.later < nodes.size
      and nodes[link.earlier].stage > stage
  }
}

spec fn Node.was_repaired_before(self, stage: Stage) -> Bool {
  @repair is some(marked)
    and ((@repair_date is some(day) and not stage.date < day)
      or (@repair_date is none and marked < stage.entry))
}

// Whether an ancestor of the earlier region was repaired between the two regions' surveys.
pub spec fn Lineage.crosses_repair(self, earlier: Size, later: Size) -> Bool {
  earlier < @nodes.size and later < @nodes.size and any ancestor, node in @nodes {
    is_ancestor(self, ancestor, earlier)
      and node.was_repaired_before(@stages[@nodes[later].stage])
      and not node.was_repaired_before(@stages[@nodes[earlier].stage])
  }
}

pub spec fn lists_poor_stages(
  poor: Map<Text, List<Size>>,
  nodes: [Node],
  patches: [Patch],
) -> Bool {
  every region, patch in patches {
    if patch.placement.accuracy.is_poor {
      region < nodes.size
        and poor.get(patch.kind) is some(stages)
        and stages.has(nodes[region].stage)
    }
  }
    and every kind, stages in poor {
      every stage in stages { has_poor(stage, kind, nodes, patches) }
    }
}

pub spec fn has_poor(stage: Int, kind: Str, nodes: [Node], patches: [Patch]) -> Bool {
  any region, patch in patches {
    patch.placement.accuracy.is_poor
      and patch.kind == kind
      and region < nodes.size
      and nodes[region].stage == stage
  }
}

// Every list but `stages` has one item for each region.
pub type Lineage {
  pub readonly stages: List<Stage>,
  pub readonly nodes: List<Node>,
  pub readonly patches: List<Patch>,
  pub readonly incoming: List<List<Link>>,
  pub readonly outgoing: List<List<Link>>,
  // For each kind, the surveys that have a poorly aligned region of it.
  pub readonly poor_stages: Map<Text, List<Size>>,
  numbers: Map<RegionId, Size>,
}
  claim @patches.size == @nodes.size
  claim @incoming.size == @nodes.size and @outgoing.size == @nodes.size
  claim every at, stage in @stages { stage.is_number(at, @nodes) }
  claim every node in @nodes { node.stage < @stages.size }
  claim every id, region in @numbers { region < @nodes.size and @nodes[region].id == id }
  claim lists_poor_stages(@poor_stages, @nodes, @patches)

  // A link is listed at both of its ends, and nowhere else.
  claim every region, links in @incoming {
    every link in links {
      link.later == region and is_among(link, @outgoing[link.earlier])
    }
  }

  claim every region, links in @outgoing {
    every link in links {
      link.earlier == region and link.later < @nodes.size and is_among(link, @incoming[link.later])
    }
  }

  // A link's shares are those of its own two regions. Nothing is linked without asking, unless it's
  // well aligned and clearly overlaps its own kind.
  claim every links in @incoming {
    every link in links { is_justified(link, @patches) }
  }

  // A link leads to a later survey.
  claim every links in @incoming {
    every link in links { @nodes[link.earlier].stage < @nodes[link.later].stage }
  }

  // Once a region has a successor or a link that waits, only a conservator links it to a later
  // survey.
  claim every links in @outgoing {
    every link in links {
      if leads_on_before(@nodes[link.later].stage, links, @nodes) {
        link.standing is :waiting(:older_damage) | :accepted(_) | :rejected(_)
      }
    }
  }

  // Nor is a region linked without asking if it had been repaired, or a more recent one fits too.
  claim every links in @incoming {
    every link in links {
      if link.standing is :automatic {
        not @nodes[link.earlier].was_repaired_before(@stages[@nodes[link.later].stage])
          and not comes_from_after(@nodes[link.earlier].stage, links, @nodes)
      }
    }
  }

// Whether the two regions have a link, and it's just as this entry decided.
pub spec fn Lineage.obeys(self, decision: Decision, entry: Int) -> Bool {
  earlier = @numbers.get(decision.earlier) else return false
  later = @numbers.get(decision.later) else return false
  @has_link(earlier, later)
    and @is_parent(earlier, later) == decision.is_parent
    and every link in @incoming[later] {
      if link.earlier == earlier { link.follows(entry, decision.is_parent) }
    }
}

spec fn Link.follows(self, entry: Int, is_parent: Bool) -> Bool {
  match @standing {
    :accepted(number) => number == entry and is_parent
    :rejected(number) => number == entry and not is_parent
    :automatic | :waiting(_) => false
  }
}

pub spec fn Lineage.links_unasked(self, parent: RegionId, child: RegionId) -> Bool {
  earlier = @numbers.get(parent) else return false
  later = @numbers.get(child) else return false
  any link in @incoming[later] { link.earlier == earlier and link.standing is :automatic }
}

spec fn Lineage.has_link(self, earlier: Size, later: Size) -> Bool {
  later < @incoming.size and any link in @incoming[later] { link.earlier == earlier }
}

pub spec fn says(
  entries: [Entry],
  number: Int,
  earlier: Node,
  later: Node,
  is_parent: Bool,
) -> Bool {
  1 <= number <= entries.size
    and entries[number - 1].change is :decision(decision)
    and decision.earlier == earlier.id
    and decision.later == later.id
    and decision.is_parent == is_parent
}

pub spec fn imports(entries: [Entry], number: Int, id: Str) -> Bool {
  1 <= number <= entries.size and entries[number - 1].change is :survey(survey) and survey.id == id
}

pub spec fn Node.has_repair_date(self, entries: [Entry]) -> Bool {
  marked = @repair else return @repair_date is none
  marked <= entries.size
    and entries[marked - 1].change is :repair(mark)
    and mark.date == @repair_date
}

pub spec fn Stage.has_survey_date(self, entries: [Entry]) -> Bool {
  any number in 1..=entries.size { date_stands(entries, number, @id, @date) }
}

pub spec fn is_in_order(nodes: [Node], record: Record) -> Bool {
  every first in nodes {
    every second in nodes {
      if record.is_before(first.id.survey, second.id.survey) { first.stage < second.stage }
    }
  }
}

pub fn Lineage.of(record: Record) -> Lineage {
  // A region is marked repaired just when an entry says so, and hasn't been taken back.
  claim every node in result.nodes {
    if node.repair is some(entry) { repair_stands(record.entries, entry, node.id) }
  }

  claim every node in result.nodes {
    every at in 0..record.entries.size {
      if repair_stands(record.entries, at + 1, node.id) { node.repair is not none }
    }
  }

  // The dates of repairs and of surveys are the latest that were entered.
  claim every node in result.nodes { node.has_repair_date(record.entries) }
  claim every stage in result.stages { stage.has_survey_date(record.entries) }

  // A decision stands until a later one on the same two regions, whatever else is entered. Only a
  // rejection can lack its link, while the region that it rejects as a parent is the later one.
  claim every at, entry in record.entries {
    if entry.change is :decision(decision) and decision.is_final(record.entries, at + 1) {
      result.obeys(decision, at + 1)
        or (not decision.is_parent
          and record.is_before(decision.later.survey, decision.earlier.survey))
    }
  }

  // Two regions that stand rejected aren't linked unasked, whichever of them comes first.
  claim every at, entry in record.entries {
    if entry.change is :decision(decision)
        and not decision.is_parent
        and decision.is_final(record.entries, at + 1) {
      not result.links_unasked(decision.earlier, decision.later)
        and not result.links_unasked(decision.later, decision.earlier)
    }
  }

  // No link is accepted or rejected unless an entry says so, about those very regions.
  claim every links in result.incoming {
    every link in links {
      if link.standing is :accepted(entry) | :rejected(entry) {
        says(
          record.entries,
          entry,
          result.nodes[link.earlier],
          result.nodes[link.later],
          link.standing is :accepted(_),
        )
      }
    }
  }

  // No automatic link gives a region an ancestor that was rejected as its parent.
  claim every links in result.incoming {
    every link in links {
      every other in links {
        if link.standing is :automatic and other.standing is :rejected(_) {
          not is_ancestor(result, other.earlier, link.earlier)
        }
      }
    }
  }

  // Nor does one carry damage across the repair of an ancestor.
  claim every links in result.incoming {
    every link in links {
      if link.standing is :automatic { not result.crosses_repair(link.earlier, link.later) }
    }
  }

  // Each region is in its own survey, and the surveys are in the record's order.
  claim every node in result.nodes {
    imports(record.entries, result.stages[node.stage].entry, node.id.survey)
  }

  claim is_in_order(result.nodes, record)

  // What's compared is what the record holds.
  claim every at, node in result.nodes { is_patch_of(result.patches[at], record, node.id) }

  var lineage = unlinked(record), ruled_out = RuledOut.new(lineage.nodes.size)
  decisions = lineage.latest_decisions(record)
  for stage in 1..lineage.stages.size {
    invariant lineage.stops_at(stage, stage) and lineage.obeys_up_to(stage, stage, decisions)

    var chains = Chains.new(lineage.stages[stage])

    // The most recent surveys come first, so that they get the first claim on each region.
    for past in reverse 0..stage {
      lineage.connect_surveys(past, stage, decisions, chains, edit ruled_out)
      chains.extend_through(lineage, past)
    }
  }

  proof decisions_hold(lineage, decisions, record)
  proof rejections_hold(lineage, decisions)
  lineage
}

// The number of the region with this id.
pub fn Lineage.find(self, id: RegionId) -> Size {
  claim if succeeds { result < @nodes.size and @nodes[result].id == id }

  @numbers.get(id) else fail Refusal.no_such_region(id)
}

pub fn Lineage.stage(self, id: Str) -> read Stage {
  @stages.first_where(stage => stage.id == id) else fail Refusal.no_such_survey(id)
}

// Every link, in the order of the later regions.
pub fn Lineage.links(self) -> List<Link> {
  claim every links in @incoming {
    every link in links { is_among(link, result) }
  }

  @incoming.flat_map(links => links)
}

pub spec fn Lineage.is_parent(self, parent: Int, child: Int) -> Bool {
  0 <= child < @incoming.size and any link in @incoming[child] {
    link.earlier == parent and link.standing is :automatic | :accepted(_)
  }
}

pub fn Lineage.parents(self, region: Size) -> List<Size> {
  claim every other: Size { result.has(other) == @is_parent(other, region) }

  @incoming[region].filter(link => link.holds()).map(link => link.earlier)
}

pub fn Lineage.children(self, region: Size) -> List<Size> {
  claim every other: Size { result.has(other) == @is_parent(region, other) }

  @outgoing[region].filter(link => link.holds()).map(link => link.later)
}

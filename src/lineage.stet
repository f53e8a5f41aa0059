// Works out from a record which regions continued, split, merged or appeared.
//
// Regions are numbered in order of time, and a link always leads to a higher number, so the links
// can't form a cycle. A lineage is never saved, and never changes once it's built.
part proofs/lineage

import time
import unicode
import ./history { is_ancestor }
import ./layout { Layout }
import ./lineage/chains { Chains }
import ./lineage/ruled_out { RuledOut }
import ./matching { Doubt, Match, Overlap, Pair, Patch, is_convincing, is_measured }
import ./record { Decision, Entry, EntryNumber, Record, Refusal, date_stands, repair_stands }
import ./registration { Alignment }
import ./survey { RegionId }

// A survey, with its current date and alignment. Its regions are those from `first` up to `end`.
pub data Stage {
  id: Text,
  entry: EntryNumber,
  date: time.Date,
  treatment: Text?,
  alignment: Alignment,
  first: Size,
  end: Size,
  poor_count: Size,  // This many of its regions are poorly aligned.
  layout: Layout,
}

// `repair` is the entry that marks this very region repaired. Its descendants aren't marked by it.
pub data Node {
  id: RegionId,
  kind: Text,
  stage: Size,
  repair: EntryNumber?,
  repair_date: time.Date?,
}

// A conservator's decision gives the number of its entry.
pub type Standing = automatic | waiting(Doubt) | accepted(EntryNumber) | rejected(EntryNumber)

// There's no overlap if a conservator decided on a pair that the library didn't propose.
pub data Link { earlier: Size, later: Size, standing: Standing, overlap: Overlap? }
  where earlier < later

// Whether the link makes one region the other's parent.
pub fn Link.holds(self) -> Bool { @standing is :automatic | :accepted(_) }

pub fn Link.is_waiting(self) -> Bool { @standing is :waiting(_) }

pub fn Link.is_rejected(self) -> Bool { @standing is :rejected(_) }

pub spec fn is_justified(link: Link, patches: [Patch]) -> Bool {
  overlap = link.overlap else return link.standing is :accepted(_) | :rejected(_)
  if link.later >= patches.size { return false }
  (earlier, later) = (patches[link.earlier], patches[link.later])
  is_measured(overlap, earlier.placement, later.placement)
    and (link.standing is not :automatic or is_convincing(earlier, later, overlap))
}

// Whether a patch is the region as it was drawn, under its survey's latest registration.
pub spec fn is_patch_of(patch: Patch, record: Record, id: RegionId) -> Bool {
  record.region(id) returns region
    and record.registration(id.survey) returns registration
    and Alignment.fit(registration) returns alignment
    and region.lies_at(patch.placement, alignment)
    and patch.kind == unicode.name_key(region.kind)
}

pub spec fn is_among(link: Link, links: [Link]) -> Bool {
  any other in links { identical(other, link) }
}

spec fn Stage.is_number(self, at: Int, nodes: [Node]) -> Bool {
  @first <= @end <= nodes.size
    and @layout.is_within(@first, @end)
    and every region in @first..@end { nodes[region].stage == at }
}

// Whether one of a region's outgoing links holds or waits, and leads to a survey before this one.
pub spec fn leads_on_before(stage: Int, outgoing: [Link], nodes: [Node]) -> Bool {
  any link in outgoing {
    link.standing is not :rejected(_)
      and link.later < nodes.size
      and nodes[link.later].stage < stage
  }
}

// Whether one of a region's incoming links holds or waits, and comes from a survey after this one.
spec fn comes_from_after(stage: Int, incoming: [Link], nodes: [Node]) -> Bool {
  any link in incoming {
    link.standing is not :rejected(_)
      and link.later < nodes.size
      and nodes[link.earlier].stage > stage
  }
}

spec fn Node.was_repaired_before(self, stage: Stage) -> Bool {
  @repair is some(marked)
    and ((@repair_date is some(day) and not stage.date < day)
      or (@repair_date is none and marked < stage.entry))
}

// Whether an ancestor of the earlier region was repaired between the two regions' surveys.
pub spec fn Lineage.crosses_repair(self, earlier: Size, later: Size) -> Bool {
  earlier < @nodes.size and later < @nodes.size and any ancestor, node in @nodes {
    is_ancestor(self, ancestor, earlier)
      and node.was_repaired_before(@stages[@nodes[later].stage])
      and not node.was_repaired_before(@stages[@nodes[earlier].stage])
  }
}

pub spec fn lists_poor_stages(
  poor: Map<Text, List<Size>>,
  nodes: [Node],
  patches: [Patch],
) -> Bool {
  every region, patch in patches {
    if patch.placement.accuracy.is_poor {
      region < nodes.size
        and poor.get(patch.kind) is some(stages)
        and stages.has(nodes[region].stage)
    }
  }
    and every kind, stages in poor {
      every stage in stages { has_poor(stage, kind, nodes, patches) }
    }
}

pub spec fn has_poor(stage: Int, kind: Str, nodes: [Node], patches: [Patch]) -> Bool {
  any region, patch in patches {
    patch.placement.accuracy.is_poor
      and patch.kind == kind
      and region < nodes.size
      and nodes[region].stage == stage
  }
}

// Every list but `stages` has one item for each region.
pub type Lineage {
  pub readonly stages: List<Stage>,
  pub readonly nodes: List<Node>,
  pub readonly patches: List<Patch>,
  pub readonly incoming: List<List<Link>>,
  pub readonly outgoing: List<List<Link>>,
  // For each kind, the surveys that have a poorly aligned region of it.
  pub readonly poor_stages: Map<Text, List<Size>>,
  numbers: Map<RegionId, Size>,
}
  claim @patches.size == @nodes.size
  claim @incoming.size == @nodes.size and @outgoing.size == @nodes.size
  claim every at, stage in @stages { stage.is_number(at, @nodes) }
  claim every node in @nodes { node.stage < @stages.size }
  claim every id, region in @numbers { region < @nodes.size and @nodes[region].id == id }
  claim lists_poor_stages(@poor_stages, @nodes, @patches)

  // A link is listed at both of its ends, and nowhere else.
  claim every region, links in @incoming {
    every link in links {
      link.later == region and is_among(link, @outgoing[link.earlier])
    }
  }

  claim every region, links in @outgoing {
    every link in links {
      link.earlier == region and link.later < @nodes.size and is_among(link, @incoming[link.later])
    }
  }

  // A link's shares are those of its own two regions. Nothing is linked without asking, unless it's
  // well aligned and clearly overlaps its own kind.
  claim every links in @incoming {
    every link in links { is_justified(link, @patches) }
  }

  // A link leads to a later survey.
  claim every links in @incoming {
    every link in links { @nodes[link.earlier].stage < @nodes[link.later].stage }
  }

  // Once a region has a successor or a link that waits, only a conservator links it to a later
  // survey.
  claim every links in @outgoing {
    every link in links {
      if leads_on_before(@nodes[link.later].stage, links, @nodes) {
        link.standing is :waiting(:older_damage) | :accepted(_) | :rejected(_)
      }
    }
  }

  // Nor is a region linked without asking if it had been repaired, or a more recent one fits too.
  claim every links in @incoming {
    every link in links {
      if link.standing is :automatic {
        not @nodes[link.earlier].was_repaired_before(@stages[@nodes[link.later].stage])
          and not comes_from_after(@nodes[link.earlier].stage, links, @nodes)
      }
    }
  }

// Whether the two regions have a link, and it's just as this entry decided.
pub spec fn Lineage.obeys(self, decision: Decision, entry: Int) -> Bool {
  earlier = @numbers.get(decision.earlier) else return false
  later = @numbers.get(decision.later) else return false
  @has_link(earlier, later)
    and @is_parent(earlier, later) == decision.is_parent
    and every link in @incoming[later] {
      if link.earlier == earlier { link.follows(entry, decision.is_parent) }
    }
}

pub spec fn Lineage.links_unasked(self, parent: RegionId, child: RegionId) -> Bool {
  earlier = @numbers.get(parent) else return false
  later = @numbers.get(child) else return false
  any link in @incoming[later] { link.earlier == earlier and link.standing is :automatic }
}

spec fn Lineage.has_link(self, earlier: Size, later: Size) -> Bool {
  later < @incoming.size and any link in @incoming[later] { link.earlier == earlier }
}

pub spec fn says(
  entries: [Entry],
  number: Int,
  earlier: Node,
  later: Node,
  is_parent: Bool,
) -> Bool {
  1 <= number <= entries.size
    and entries[number - 1].change is :decision(decision)
    and decision.earlier == earlier.id
    and decision.later == later.id
    and decision.is_parent == is_parent
}

pub spec fn imports(entries: [Entry], number: Int, id: Str) -> Bool {
  1 <= number <= entries.size and entries[number - 1].change is :survey(survey) and survey.id == id
}

pub spec fn Node.has_repair_date(self, entries: [Entry]) -> Bool {
  marked = @repair else return @repair_date is none
  marked <= entries.size
    and entries[marked - 1].change is :repair(mark)
    and mark.date == @repair_date
}

pub spec fn Stage.has_survey_date(self, entries: [Entry]) -> Bool {
  any number in 1..=entries.size { date_stands(entries, number, @id, @date) }
}

pub spec fn is_in_order(nodes: [Node], record: Record) -> Bool {
  every first in nodes {
    every second in nodes {
      if record.is_before(first.id.survey, second.id.survey) { first.stage < second.stage }
    }
  }
}

pub fn Lineage.of(record: Record) -> Lineage {
  // A region is marked repaired just when an entry says so, and hasn't been taken back.
  claim every node in result.nodes {
    if node.repair is some(entry) { repair_stands(record.entries, entry, node.id) }
  }

  claim every node in result.nodes {
    every at in 0..record.entries.size {
      if repair_stands(record.entries, at + 1, node.id) { node.repair is not none }
    }
  }

  // The dates of repairs and of surveys are the latest that were entered.
  claim every node in result.nodes { node.has_repair_date(record.entries) }
  claim every stage in result.stages { stage.has_survey_date(record.entries) }

  // A decision stands until a later one on the same two regions, whatever else is entered. Only a
  // rejection can lack its link, while the region that it rejects as a parent is the later one.
  claim every at, entry in record.entries {
    if entry.change is :decision(decision) and decision.is_final(record.entries, at + 1) {
      result.obeys(decision, at + 1)
        or (not decision.is_parent
          and record.is_before(decision.later.survey, decision.earlier.survey))
    }
  }

  // Two regions that stand rejected aren't linked unasked, whichever of them comes first.
  claim every at, entry in record.entries {
    if entry.change is :decision(decision)
        and not decision.is_parent
        and decision.is_final(record.entries, at + 1) {
      not result.links_unasked(decision.earlier, decision.later)
        and not result.links_unasked(decision.later, decision.earlier)
    }
  }

  // No link is accepted or rejected unless an entry says so, about those very regions.
  claim every links in result.incoming {
    every link in links {
      if link.standing is :accepted(entry) | :rejected(entry) {
        says(
          record.entries,
          entry,
          result.nodes[link.earlier],
          result.nodes[link.later],
          link.standing is :accepted(_),
        )
      }
    }
  }

  // No automatic link gives a region an ancestor that was rejected as its parent.
  claim every links in result.incoming {
    every link in links {
      every other in links {
        if link.standing is :automatic and other.standing is :rejected(_) {
          not is_ancestor(result, other.earlier, link.earlier)
        }
      }
    }
  }

  // Nor does one carry damage across the repair of an ancestor.
  claim every links in result.incoming {
    every link in links {
      if link.standing is :automatic { not result.crosses_repair(link.earlier, link.later) }
    }
  }

  // Each region is in its own survey, and the surveys are in the record's order.
  claim every node in result.nodes {
    imports(record.entries, result.stages[node.stage].entry, node.id.survey)
  }

  claim is_in_order(result.nodes, record)

  // What's compared is what the record holds.
  claim every at, node in result.nodes { is_patch_of(result.patches[at], record, node.id) }

  var lineage = unlinked(record), ruled_out = RuledOut.new(lineage.nodes.size)
  decisions = lineage.latest_decisions(record)
  for stage in 1..lineage.stages.size {
    invariant lineage.stops_at(stage, stage) and lineage.obeys_up_to(stage, stage, decisions)

    var chains = Chains.new(lineage.stages[stage])

    // The most recent surveys come first, so that they get the first claim on each region.
    for past in reverse 0..stage {
      lineage.connect_surveys(past, stage, decisions, chains, edit ruled_out)
      chains.extend_through(lineage, past)
    }
  }

  proof rejections_hold(lineage, decisions)
  lineage
}

fn unlinked(record: Record) -> Lineage {
  claim every node in result.nodes { result.stages[node.stage].id == node.id.survey }
  claim every stage in result.stages { imports(record.entries, stage.entry, stage.id) }
  claim is_in_order(result.nodes, record)
  claim every links in result.incoming { links.is_empty() }
  claim every node in result.nodes { node.repair == record.repairs.get(node.id) }
  claim every node in result.nodes { node.has_repair_date(record.entries) }
  claim every stage in result.stages { stage.has_survey_date(record.entries) }
  claim every at, node in result.nodes { is_patch_of(result.patches[at], record, node.id) }

  var stages = List<Stage>(), nodes = List<Node>(), patches = List<Patch>()
  timeline = record.timeline()
  {
    for position, id in timeline {
      invariant stages.size == position

      survey = record.survey(id)
      alignment = Alignment.fit(record.registration(id))
      first = nodes.size
      for region in survey.regions {
        invariant every node in nodes { timeline.get(node.stage) == node.id.survey }
        invariant every at, stage in stages { stage.is_number(at, nodes) }
        invariant every node in nodes { node.stage <= stages.size }
        invariant first <= nodes.size
          and every at in first..nodes.size { nodes[at].stage == stages.size }
        invariant patches.size == nodes.size

        // The step at the end of this loop shows this of each new patch.
        invariant every at, node in nodes { is_patch_of(patches[at], record, node.id) }

        region_id = RegionId { survey: id, region: region.id }
        nodes.push(Node {
          id: region_id,
          kind: region.kind,
          stage: stages.size,
          repair: record.repairs.get(region_id),
          repair_date: record.repair_date(region_id),
        })

        patches.push(Patch {
          kind: unicode.name_key(region.kind),
          placement: region.placed(alignment),
        })

        prove record.region(nodes[nodes.size - 1].id) returns drawn and identical(drawn, region)
      }

      stages.push(Stage {
        id,
        entry: record.imported_in(id),
        date: record.date(id),
        treatment: survey.treatment,
        alignment,
        first,
        end: nodes.size,
        poor_count: patches[first..].count(patch => patch.placement.accuracy.is_poor),
        layout: Layout.of(patches, List.filled_by(nodes.size - first, at => Size(first + at))),
      })
    }
  } catch _ {
    panic("a record only takes surveys that can be placed")
  }

  poor_stages = poor_stages_of(nodes, patches)
  no_links = List.filled(nodes.size, List<Link>())
  Lineage {
    stages,
    nodes,
    patches,
    incoming: no_links,
    outgoing: no_links,
    poor_stages,
    numbers: Map.of_pairs(List.filled_by(nodes.size, at => (nodes[at].id, Size(at)))),
  }
}

fn poor_stages_of(nodes: [Node], patches: [Patch]) -> Map<Text, List<Size>> {
  claim lists_poor_stages(result, nodes, patches)

  var poor = Map<Text, List<Size>>()
  for region, patch in patches {
    invariant lists_poor_stages(poor, nodes, patches[..region])

    if not patch.placement.accuracy.is_poor { continue }
    _ = poor.get_or_insert(patch.kind, []).push_unique(nodes[region].stage)
  }

  poor
}

pub fn Stage.regions(self) -> List<Size> {
  claim every region in result { @first <= region < @end }

  List.filled_by(@end - @first, at => Size(@first + at))
}

// For each pair of surveys, the links between them as a conservator last decided them. A pair
// that a new date has swapped holds only rejections, which get no links of their own.
type Decisions = Map<(Size, Size), Map<(Size, Size), Ruling>>

data Ruling { entry: EntryNumber, is_parent: Bool }

spec fn Link.follows(self, entry: Int, is_parent: Bool) -> Bool {
  match @standing {
    :accepted(number) => number == entry and is_parent
    :rejected(number) => number == entry and not is_parent
    :automatic | :waiting(_) => false
  }
}

fn Lineage.latest_decisions(self, record: Record) -> Decisions {
  claim is_filed(result, @nodes)
  claim @has_final_rulings(result, record.entries, record.entries.size)
  claim is_entered(result, record.entries, @nodes)

  var decisions: Decisions = Map()
  for at, entry in record.entries {
    invariant is_filed(decisions, @nodes)
    invariant @has_final_rulings(decisions, record.entries, at)
    invariant is_entered(decisions, record.entries, @nodes)

    :decision(decision) = entry.change else continue
    (earlier, later) = (@numbers[decision.earlier], @numbers[decision.later])
    edit rulings = decisions.get_or_insert((@nodes[earlier].stage, @nodes[later].stage), Map())
    rulings[(earlier, later)] = Ruling { entry: at + 1, is_parent: decision.is_parent }
  }

  decisions
}

fn Lineage.connect_surveys(
  edit self,
  past: Size,
  stage: Size,
  decisions: Decisions,
  chains: Chains,
  edit ruled_out: RuledOut,
) {
  proved require past < stage and @stops_at(past, stage) and is_filed(decisions, @nodes)
  proved require @obeys_up_to(past + 1, stage, decisions)
  proved require @all_heed_conservator(@incoming, decisions)
  claim @stops_at(past, stage) and @obeys_up_to(past, stage, decisions)
  claim @all_heed_conservator(@incoming, decisions) by {
    conservator_is_still_heeded(old self, self, past, stage, decisions)
  }

  links = @links_between(past, stage, decisions, chains, ruled_out)
  for at, link in links {
    invariant @stops_at(past, stage) and @obeys_up_to(past + 1, stage, decisions)
    invariant every done in links[..at] { @has_link(done.earlier, done.later) }
    invariant every due in links { @admits(due, past, stage) }

    // The links were judged by the ancestors from before this loop, which it leaves alone.
    invariant @only_adds_to(old self, stage)
      and (old self).all_heed_conservator(@incoming, decisions)

    @connect(link)
    ruled_out.add(self, link)
  }
}

// The links from one survey to a later one. A decision overrides whatever was proposed.
fn Lineage.links_between(
  self,
  past: Size,
  stage: Size,
  decisions: Decisions,
  chains: Chains,
  ruled_out: RuledOut,
) -> List<Link> {
  proved require is_filed(decisions, @nodes)
  claim every link in result { @admits(link, past, stage) }
  claim every link in result { link.agrees_with(decisions, @nodes) }
  claim every link in result { @heeds_conservator(link, decisions) }
  claim if decisions.get((past, stage)) is some(rulings) { has_each(result, rulings) }

  proposed =
    @proposals(past, stage, decisions, ruled_out) + @older_damage(past, stage, chains, ruled_out)
  rulings = decisions.get((past, stage)) else return proposed
  overrule(proposed, rulings)
}

fn overrule(proposed: [Link], rulings: Map<(Size, Size), Ruling>) -> List<Link> {
  claim has_each(result, rulings)
  claim every link in result {
    if rulings.get((link.earlier, link.later)) is some(ruling) {
      link.follows(ruling.entry, ruling.is_parent)
    } else {
      is_among(link, proposed)
    }
  }

  claim every link in result {
    link.overlap is none or any source in proposed {
      source.earlier == link.earlier
        and source.later == link.later
        and identical(source.overlap, link.overlap)
    }
  }

  overlaps = Map.of(proposed, link => ((link.earlier, link.later), link.overlap))
  var links = proposed.filter(link => not rulings.has((link.earlier, link.later)))
  for (earlier, later), ruling in rulings {
    links.push(Link {
      earlier,
      later,
      standing: if ruling.is_parent { :accepted(ruling.entry) } else { :rejected(ruling.entry) },
      overlap: overlaps.get((earlier, later)) else none,
    })
  }

  links
}

// Whether a region has neither a successor nor a link that waits, among the links made so far.
fn Lineage.is_open(self, region: Size) -> Bool { @outgoing[region].all(link => link.is_rejected()) }

// Compares a survey with the regions of a past one that have no successor yet. A region may only
// have been hidden or out of the picture, so it's looked for in every later survey.
fn Lineage.proposals(
  self,
  past: Size,
  stage: Size,
  decisions: Decisions,
  ruled_out: RuledOut,
) -> List<Link> {
  claim every link in result { @heeds_conservator(link, decisions) }
  claim every link in result { @admits(link, past, stage) }
  claim every link in result { link.standing is :automatic | :waiting(_) }

  open = @stages[past].regions().filter(region => @is_open(region))
  var links = List<Link>()
  if open.is_empty() { return links }
  matches = matching.compare(@patches, open, @stages[stage].regions())
  if matches.is_empty() { return links }

  treated = @descendants_of_repairs(past, stage)
  for found in matches {
    Pair { earlier, later, overlap } = found.pair
    if ruled_out.answers(found.pair) { continue }
    if found.doubt is some(:different_kind) and @is_explained(later) { continue }
    doubt = @reason_to_wait(found, treated, decisions)
    standing: Standing = if doubt is some(reason) { :waiting(reason) } else { :automatic }
    links.push(Link { earlier, later, standing, overlap })
  }

  links
}

// A link gives only the first of these reasons that applies, and holds by itself if none does.
// `treated` has the regions with an ancestor that was repaired between the link's two surveys.
fn Lineage.reason_to_wait(self, found: Match, treated: Set<Size>, decisions: Decisions) -> Doubt? {
  Pair { earlier, later, .. } = found.pair
  if found.doubt is some(from_outlines) { return from_outlines }
  if @stages[@nodes[later].stage].follows_repair_of(@nodes[earlier]) { return :recurrence }
  if @is_explained(later) { return :gap }
  if @has_rejected_ancestor(earlier, later, decisions) { return :bypass }
  if treated.has(earlier) { return :ancestor_repair }
  if @stands_rejected(later, earlier, decisions) { return :opposite }
  none
}

// Whether a link that holds or waits already leads to a region, from a more recent survey.
fn Lineage.is_explained(self, region: Size) -> Bool {
  @incoming[region].any(link => not link.is_rejected())
}

// A repair with no date only puts in doubt the surveys that come in after it, so it cuts no link.
fn Stage.follows_repair_of(self, node: Node) -> Bool {
  marked = node.repair else return false
  if node.repair_date is some(day) { day <= @date } else { marked < @entry }
}

// The regions that have an ancestor which was repaired between these two surveys.
fn Lineage.descendants_of_repairs(self, past: Size, stage: Size) -> Set<Size> {
  require past < @stages.size and stage < @stages.size
  claim every ancestor, node in @nodes {
    if node.was_repaired_before(@stages[stage]) and not node.was_repaired_before(@stages[past]) {
      every region: Size {
        if is_ancestor(self, ancestor, region) { result.has(region) }
      }
    }
  }

  from = @stages[past]
  to = @stages[stage]
  var repaired = List<Size>()
  for region, node in @nodes {
    invariant every at in 0..region {
      if @nodes[at].was_repaired_before(to) and not @nodes[at].was_repaired_before(from) {
        repaired.has(at)
      }
    }

    if to.follows_repair_of(node) and not from.follows_repair_of(node) { repaired.push(region) }
  }

  history.descendants_of_any(self, repaired)
}

// Whether an ancestor of the earlier region stands rejected as a parent of the later one. Links
// from older surveys haven't been made yet, so this goes by the decisions.
fn Lineage.has_rejected_ancestor(self, earlier: Size, later: Size, decisions: Decisions) -> Bool {
  claim result == @bypasses(earlier, later, decisions)

  // Finding ancestors is slow, and most regions have no rejection.
  if not @has_rejection(later, decisions) { return false }
  history.ancestors(self, earlier).any(ancestor => @stands_rejected(ancestor, later, decisions))
}

fn Lineage.stands_rejected(self, parent: Size, child: Size, decisions: Decisions) -> Bool {
  decisions.get((@nodes[parent].stage, @nodes[child].stage)) is some(rulings)
    and rulings.get((parent, child)) is some(ruling)
    and not ruling.is_parent
}

fn Lineage.has_rejection(self, later: Size, decisions: Decisions) -> Bool {
  claim every earlier in 0..@nodes.size {
    if is_rejected(decisions, @nodes, earlier, later) { result }
  }

  for past in 0..@stages.size {
    invariant every earlier, node in @nodes {
      if node.stage < past { not is_rejected(decisions, @nodes, earlier, later) }
    }

    rulings = decisions.get((past, @nodes[later].stage)) else continue
    if rulings.any((ends, ruling) => ends.1 == later and not ruling.is_parent) { return true }
  }

  false
}

// Asks about the past survey's other regions. Their successors needn't account for all of them, so
// each is a possible parent of any later region of its kind that it overlaps and doesn't lead to.
fn Lineage.older_damage(
  self,
  past: Size,
  stage: Size,
  chains: Chains,
  ruled_out: RuledOut,
) -> List<Link> {
  // Only a conservator can make one of these hold.
  claim every link in result { link.standing is :waiting(:older_damage) }
  claim every link in result { @admits(link, past, stage) }

  var unjoined = List<(Size, Size)>(), links = List<Link>()
  @stages[stage].layout.each_touching(@stages[past].layout, (later, earlier) => {
    invariant every pair in unjoined {
      @stages[stage].first <= pair.0 < @stages[stage].end
        and @stages[past].first <= pair.1 < @stages[past].end
    }

    if not chains.has(earlier, later) { unjoined.push((later, earlier)) }
  })

  for (later, earlier) in unjoined.sorted() {
    (from, to) = (@patches[earlier], @patches[later])
    if @is_open(earlier) or from.kind != to.kind { continue }

    // Measuring is slow, and an answer that covers the largest possible overlap covers any.
    most = matching.most_overlap_of(from.placement, to.placement) else continue
    if ruled_out.answers_older_damage(Pair { earlier, later, overlap: most }) { continue }
    overlap = matching.overlap_of(from.placement, to.placement) else continue
    if ruled_out.answers_older_damage(Pair { earlier, later, overlap }) { continue }
    links.push(Link { earlier, later, standing: :waiting(:older_damage), overlap })
  }

  links
}

fn Lineage.connect(edit self, link: Link) {
  proved require link.later < @nodes.size and @nodes[link.earlier].stage < @nodes[link.later].stage
  proved require @stops_at(@nodes[link.earlier].stage, @nodes[link.later].stage)
  proved require @admits(link, @nodes[link.earlier].stage, @nodes[link.later].stage)

  @incoming[link.later].push(link)
  @outgoing[link.earlier].push(link)
}

// The number of the region with this id.
pub fn Lineage.find(self, id: RegionId) -> Size {
  claim if succeeds { result < @nodes.size and @nodes[result].id == id }

  @numbers.get(id) else fail Refusal.no_such_region(id)
}

pub fn Lineage.stage(self, id: Str) -> read Stage {
  @stages.first_where(stage => stage.id == id) else fail Refusal.no_such_survey(id)
}

// Every link, in the order of the later regions.
pub fn Lineage.links(self) -> List<Link> {
  claim every links in @incoming {
    every link in links { is_among(link, result) }
  }

  @incoming.flat_map(links => links)
}

pub spec fn Lineage.is_parent(self, parent: Int, child: Int) -> Bool {
  0 <= child < @incoming.size and any link in @incoming[child] {
    link.earlier == parent and link.standing is :automatic | :accepted(_)
  }
}

pub fn Lineage.parents(self, region: Size) -> List<Size> {
  claim every other: Size { result.has(other) == @is_parent(other, region) }

  @incoming[region].filter(link => link.holds()).map(link => link.earlier)
}

pub fn Lineage.children(self, region: Size) -> List<Size> {
  claim every other: Size { result.has(other) == @is_parent(region, other) }

  @outgoing[region].filter(link => link.holds()).map(link => link.later)
}

// The links that the other lineage doesn't have, or has with another standing.
pub fn Lineage.links_changed_from(self, other: Lineage) -> List<Link> {
  @links().filter(link => other.counterpart(self, link)?.standing != link.standing)
}

// The links that the other lineage doesn't have at all.
pub fn Lineage.links_missing_from(self, other: Lineage) -> List<Link> {
  @links().filter(link => other.counterpart(self, link) is none)
}

// Finds a link of another lineage in this one, where the regions may have other numbers.
fn Lineage.counterpart(self, source: Lineage, link: Link) -> Link? {
  earlier = try @numbers.get(source.nodes[link.earlier].id)
  later = try @numbers.get(source.nodes[link.later].id)
  @incoming[later].first_where(own => own.earlier == earlier)
}

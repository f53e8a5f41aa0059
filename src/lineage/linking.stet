// The rules by which one survey's regions are linked to a later one's.
part of lineage

fn Lineage.connect_surveys(
  edit self,
  past: Size,
  stage: Size,
  decisions: Decisions,
  chains: Chains,
  edit ruled_out: RuledOut,
) {
  proved require past < stage and @stops_at(past, stage) and is_filed(decisions, @nodes)
  proved require @obeys_up_to(past + 1, stage, decisions)
  proved require @all_heed_conservator(@incoming, decisions)
  claim @stops_at(past, stage) and @obeys_up_to(past, stage, decisions)
  claim @all_heed_conservator(@incoming, decisions) by {
    conservator_is_still_heeded(old self, self, past, stage, decisions)
  }

  links = @links_between(past, stage, decisions, chains, ruled_out)
  for at, link in links {
    invariant @stops_at(past, stage) and @obeys_up_to(past + 1, stage, decisions)
    invariant every done in links[..at] { @has_link(done.earlier, done.later) }
    invariant every due in links { @admits(due, past, stage) }

    // The links were judged by the ancestors from before this loop, which it leaves alone.
    invariant @only_adds_to(old self, stage)
      and (old self).all_heed_conservator(@incoming, decisions)

    @connect(link)
    ruled_out.add(self, link)
  }
}

fn Lineage.connect(edit self, link: Link) {
  proved require link.later < @nodes.size and @nodes[link.earlier].stage < @nodes[link.later].stage
  proved require @stops_at(@nodes[link.earlier].stage, @nodes[link.later].stage)
  proved require @admits(link, @nodes[link.earlier].stage, @nodes[link.later].stage)

  @incoming[link.later].push(link)
  @outgoing[link.earlier].push(link)
}

// The links from one survey to a later one. A decision overrides whatever was proposed.
fn Lineage.links_between(
  self,
  past: Size,
  stage: Size,
  decisions: Decisions,
  chains: Chains,
  ruled_out: RuledOut,
) -> List<Link> {
  proved require is_filed(decisions, @nodes)
  claim every link in result { @admits(link, past, stage) }
  claim every link in result { link.agrees_with(decisions, @nodes) }
  claim every link in result { @heeds_conservator(link, decisions) }
  claim if decisions.get((past, stage)) is some(rulings) { has_each(result, rulings) }

  proposed =
    @proposals(past, stage, decisions, ruled_out) + @older_damage(past, stage, chains, ruled_out)
  rulings = decisions.get((past, stage)) else return proposed
  overrule(proposed, rulings)
}

// Whether a region has neither a successor nor a link that waits, among the links made so far.
fn Lineage.is_open(self, region: Size) -> Bool { @outgoing[region].all(link => link.is_rejected()) }

// Compares a survey with the regions of a past one that have no successor yet. A region may only
// have been hidden or out of the picture, so it's looked for in every later survey.
fn Lineage.proposals(
  self,
  past: Size,
  stage: Size,
  decisions: Decisions,
  ruled_out: RuledOut,
) -> List<Link> {
  claim every link in result { @heeds_conservator(link, decisions) }
  claim every link in result { @admits(link, past, stage) }
  claim every link in result { link.standing is :automatic | :waiting(_) }

  open = @stages[past].regions().filter(region => @is_open(region))
  var links = List<Link>()
  if open.is_empty() { return links }
  matches = matching.compare(@patches, open, @stages[stage].regions())
  if matches.is_empty() { return links }

  treated = @descendants_of_repairs(past, stage)
  for found in matches {
    Pair { earlier, later, overlap } = found.pair
    if ruled_out.answers(found.pair) { continue }
    if found.doubt is some(:different_kind) and @is_explained(later) { continue }
    doubt = @reason_to_wait(found, treated, decisions)
    standing: Standing = if doubt is some(reason) { :waiting(reason) } else { :automatic }
    links.push(Link { earlier, later, standing, overlap })
  }

  links
}

// A link gives only the first of these reasons that applies, and holds by itself if none does.
// `treated` has the regions with an ancestor that was repaired between the link's two surveys.
fn Lineage.reason_to_wait(self, found: Match, treated: Set<Size>, decisions: Decisions) -> Doubt? {
  Pair { earlier, later, .. } = found.pair
  if found.doubt is some(from_outlines) { return from_outlines }
  if @stages[@nodes[later].stage].follows_repair_of(@nodes[earlier]) { return :recurrence }
  if @is_explained(later) { return :gap }
  if @has_rejected_ancestor(earlier, later, decisions) { return :bypass }
  if treated.has(earlier) { return :ancestor_repair }
  if @stands_rejected(later, earlier, decisions) { return :opposite }
  none
}

// Whether a link that holds or waits already leads to a region, from a more recent survey.
fn Lineage.is_explained(self, region: Size) -> Bool {
  @incoming[region].any(link => not link.is_rejected())
}

// A repair with no date only puts in doubt the surveys that come in after it, so it cuts no link.
fn Stage.follows_repair_of(self, node: Node) -> Bool {
  marked = node.repair else return false
  if node.repair_date is some(day) { day <= @date } else { marked < @entry }
}

// The regions that have an ancestor which was repaired between these two surveys.
fn Lineage.descendants_of_repairs(self, past: Size, stage: Size) -> Set<Size> {
  require past < @stages.size and stage < @stages.size
  claim every ancestor, node in @nodes {
    if node.was_repaired_before(@stages[stage]) and not node.was_repaired_before(@stages[past]) {
      every region: Size {
        if is_ancestor(self, ancestor, region) { result.has(region) }
      }
    }
  }

  from = @stages[past]
  to = @stages[stage]
  var repaired = List<Size>()
  for region, node in @nodes {
    invariant every at in 0..region {
      if @nodes[at].was_repaired_before(to) and not @nodes[at].was_repaired_before(from) {
        repaired.has(at)
      }
    }

    if to.follows_repair_of(node) and not from.follows_repair_of(node) { repaired.push(region) }
  }

  history.descendants_of_any(self, repaired)
}

// Asks about the past survey's other regions. Their successors needn't account for all of them, so
// each is a possible parent of any later region of its kind that it overlaps and doesn't lead to.
fn Lineage.older_damage(
  self,
  past: Size,
  stage: Size,
  chains: Chains,
  ruled_out: RuledOut,
) -> List<Link> {
  // Only a conservator can make one of these hold.
  claim every link in result { link.standing is :waiting(:older_damage) }
  claim every link in result { @admits(link, past, stage) }

  var unjoined = List<(Size, Size)>(), links = List<Link>()
  @stages[stage].layout.each_touching(@stages[past].layout, (later, earlier) => {
    invariant every pair in unjoined {
      @stages[stage].first <= pair.0 < @stages[stage].end
        and @stages[past].first <= pair.1 < @stages[past].end
    }

    if not chains.has(earlier, later) { unjoined.push((later, earlier)) }
  })

  for (later, earlier) in unjoined.sorted() {
    (from, to) = (@patches[earlier], @patches[later])
    if @is_open(earlier) or from.kind != to.kind { continue }

    // Measuring is slow, and an answer that covers the largest possible overlap covers any.
    most = matching.most_overlap_of(from.placement, to.placement) else continue
    if ruled_out.answers_older_damage(Pair { earlier, later, overlap: most }) { continue }
    overlap = matching.overlap_of(from.placement, to.placement) else continue
    if ruled_out.answers_older_damage(Pair { earlier, later, overlap }) { continue }
    links.push(Link { earlier, later, standing: :waiting(:older_damage), overlap })
  }

  links
}

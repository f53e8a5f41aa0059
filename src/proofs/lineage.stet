// What holds while a lineage is being built. Only the proofs use these.
part of lineage

// Whether a new link between these two surveys would keep the rules above.
spec fn Lineage.admits(self, link: Link, past: Int, stage: Int) -> Bool {
  link.joins(past, stage, @nodes)
    and is_justified(link, @patches)
    and (link.standing is :waiting(:older_damage) | :accepted(_) | :rejected(_)
      or not leads_on_before(stage, @outgoing[link.earlier], @nodes))
    and if link.standing is :automatic {
      not @nodes[link.earlier].was_repaired_before(@stages[stage])
        and not comes_from_after(past, @incoming[link.later], @nodes)
    }
}

spec fn Link.joins(self, past: Int, stage: Int, nodes: [Node]) -> Bool {
  @later < nodes.size and nodes[@earlier].stage == past and nodes[@later].stage == stage
}

// Whether no link has been made yet that's due after those between these two surveys.
spec fn Lineage.stops_at(self, past: Int, stage: Int) -> Bool {
  every links in @incoming {
    every link in links {
      @nodes[link.later].stage < stage
        or (@nodes[link.later].stage == stage and @nodes[link.earlier].stage >= past)
    }
  }
}

spec fn ruling_on(decisions: Decisions, nodes: [Node], earlier: Size, later: Size) -> Ruling? {
  if earlier >= nodes.size or later >= nodes.size { return none }
  rulings = try decisions.get((nodes[earlier].stage, nodes[later].stage))
  rulings.get((earlier, later))
}

// Whether the link follows the ruling on its regions, and is undecided if there's none.
spec fn Link.agrees_with(self, decisions: Decisions, nodes: [Node]) -> Bool {
  ruling =
    ruling_on(decisions, nodes, @earlier, @later) else return @standing is :automatic | :waiting(_)
  @follows(ruling.entry, ruling.is_parent)
}

// Whether every link agrees with the decisions, and each of those that's due so far has its link.
spec fn Lineage.obeys_up_to(self, past: Int, stage: Int, decisions: Decisions) -> Bool {
  every links in @incoming {
    every link in links { link.agrees_with(decisions, @nodes) }
  }
    and every (from, to), rulings in decisions {
      if from < to and (to < stage or (to == stage and from >= past)) {
        every (earlier, later), _ in rulings { @has_link(earlier, later) }
      }
    }
}

// Whether each ruling is kept under the surveys of its own two regions.
spec fn is_filed(decisions: Decisions, nodes: [Node]) -> Bool {
  every (past, stage), rulings in decisions {
    every (earlier, later), _ in rulings {
      earlier < nodes.size
        and later < nodes.size
        and nodes[earlier].stage == past
        and nodes[later].stage == stage
    }
  }
}

// Whether each final decision among the first `count` entries has its ruling.
spec fn Lineage.has_final_rulings(
  self,
  decisions: Decisions,
  entries: [Entry],
  count: Int,
) -> Bool {
  every at, entry in entries {
    if at < count and entry.change is :decision(decision) and decision.is_final(entries, at + 1) {
      @numbers.get(decision.earlier) is some(earlier)
        and @numbers.get(decision.later) is some(later)
        and ruling_on(decisions, @nodes, earlier, later) is some(ruling)
        and ruling.entry == at + 1
        and ruling.is_parent == decision.is_parent
    }
  }
}

spec fn is_entered(decisions: Decisions, entries: [Entry], nodes: [Node]) -> Bool {
  every _, rulings in decisions {
    every (earlier, later), ruling in rulings {
      earlier < nodes.size
        and later < nodes.size
        and says(entries, ruling.entry, nodes[earlier], nodes[later], ruling.is_parent)
    }
  }
}

spec fn has_each(links: [Link], rulings: Map<(Size, Size), Ruling>) -> Bool {
  every (earlier, later), _ in rulings {
    any link in links { link.earlier == earlier and link.later == later }
  }
}

spec fn is_rejected(decisions: Decisions, nodes: [Node], earlier: Size, later: Size) -> Bool {
  ruling_on(decisions, nodes, earlier, later) is some(ruling) and not ruling.is_parent
}

spec fn Lineage.bypasses(self, earlier: Size, later: Size, decisions: Decisions) -> Bool {
  any ancestor: Size {
    is_ancestor(self, ancestor, earlier) and is_rejected(decisions, @nodes, ancestor, later)
  }
}

// An automatic link gets round no rejection or repair of an ancestor, and reverses no rejection.
spec fn Lineage.heeds_conservator(self, link: Link, decisions: Decisions) -> Bool {
  link.standing is not :automatic
    or not (@bypasses(link.earlier, link.later, decisions)
      or @crosses_repair(link.earlier, link.later)
      or is_rejected(decisions, @nodes, link.later, link.earlier))
}

spec fn Lineage.all_heed_conservator(self, incoming: [List<Link>], decisions: Decisions) -> Bool {
  every links in incoming {
    every link in links { @heeds_conservator(link, decisions) }
  }
}

// Whether the surveys, the regions and the links into the surveys before this one are as they were.
spec fn Lineage.only_adds_to(self, before: Lineage, stage: Int) -> Bool {
  identical(@stages, before.stages)
    and identical(@nodes, before.nodes)
    and every region, node in @nodes {
      if node.stage < stage { identical(@incoming[region], before.incoming[region]) }
    }
}

// Links into a survey give the regions before it no new ancestors.
proof fn no_new_ancestor(before: Lineage, after: Lineage, stage: Int, ancestor: Int, region: Size) {
  require after.only_adds_to(before, stage)
  decreases region
  claim if region < after.nodes.size
      and after.nodes[region].stage < stage
      and is_ancestor(after, ancestor, region) {
    is_ancestor(before, ancestor, region)
  }

  prove every parent in 0..region {
    if parent < after.nodes.size
        and after.nodes[parent].stage < stage
        and is_ancestor(after, ancestor, parent) {
      is_ancestor(before, ancestor, parent)
    }
  } by {
    no_new_ancestor(before, after, stage, ancestor, parent)
  }
}

proof fn conservator_is_still_heeded(
  before: Lineage,
  after: Lineage,
  past: Int,
  stage: Int,
  decisions: Decisions,
) {
  require after.only_adds_to(before, stage) and after.stops_at(past, stage)
  require before.all_heed_conservator(after.incoming, decisions)
  claim after.all_heed_conservator(after.incoming, decisions)

  prove every region, node in after.nodes {
    every ancestor: Size {
      if node.stage < stage and is_ancestor(after, ancestor, region) {
        is_ancestor(before, ancestor, region)
      }
    }
  } by {
    no_new_ancestor(before, after, stage, ancestor, region)
  }
}

// Once every link is made, each final decision has its link, unless its surveys have been swapped.
proof fn decisions_hold(lineage: Lineage, decisions: Decisions, record: Record) {
  require is_in_order(lineage.nodes, record)
  require lineage.has_final_rulings(decisions, record.entries, record.entries.size)
  require lineage.obeys_up_to(lineage.stages.size, lineage.stages.size, decisions)
  claim every at, entry in record.entries {
    if entry.change is :decision(decision)
        and decision.is_final(record.entries, at + 1)
        and record.is_before(decision.earlier.survey, decision.later.survey) {
      lineage.obeys(decision, at + 1)
    }
  }
}

// What holds of the decisions holds of the rejected links.
proof fn rejections_hold(lineage: Lineage, decisions: Decisions) {
  require lineage.all_heed_conservator(lineage.incoming, decisions)
  require every links in lineage.incoming {
    every link in links { link.agrees_with(decisions, lineage.nodes) }
  }

  claim every links in lineage.incoming {
    every link in links {
      every other in links {
        if link.standing is :automatic and other.standing is :rejected(_) {
          not is_ancestor(lineage, other.earlier, link.earlier)
        }
      }
    }
  }
}

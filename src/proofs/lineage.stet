// What holds while a lineage is being built. Only the proofs use these.
part of lineage

// Whether a new link between these two surveys would keep the rules above.
spec fn Lineage.admits(self, link: Link, past: Int, stage: Int) -> Bool {
  link.joins(past, stage, @nodes)
    and is_justified(link, @patches)
    and (link.standing is :waiting(:older_damage) | :accepted(_) | :rejected(_)
      or not leads_on_before(stage, @outgoing[link.earlier], @nodes))
    and if link.standing is :automatic {
      not @nodes[link.earlier].was_repaired_before(@stages[stage])
        and not comes_from_after(past, @incoming[link.later], @nodes)
    }
}

spec fn Link.joins(self, past: Int, stage: Int, nodes: [Node]) -> Bool {
  @later < nodes.size and nodes[@earlier].stage == past and nodes[@later].stage == stage
}

// Whether no link has been made yet that's due after those between these two surveys.
spec fn Lineage.stops_at(self, past: Int, stage: Int) -> Bool {
  every links in @incoming {
    every link in links {
      @nodes[link.later].stage < stage
        or (@nodes[link.later].stage == stage and @nodes[link.earlier].stage >= past)
    }
  }
}

spec fn ruling_on(decisions: Decisions, nodes: [Node], earlier: Size, later: Size) -> Ruling? {
  if earlier >= nodes.size or later >= nodes.size { return none }
  rulings = try decisions.get((nodes[earlier].stage, nodes[later].stage))
  rulings.get((earlier, later))
}

// Whether the link follows the ruling on its regions, and is undecided if there's none.
spec fn Link.agrees_with(self, decisions: Decisions, nodes: [Node]) -> Bool {
  ruling =
    ruling_on(decisions, nodes, @earlier, @later) else return @standing is :automatic | :waiting(_)
  @follows(ruling.entry, ruling.is_parent)
}

// Whether every link agrees with the decisions, and each of those that's due so far has its link.
spec fn Lineage.obeys_up_to(self, past: Int, stage: Int, decisions: Decisions) -> Bool {
  every links in @incoming {
    every link in links { link.agrees_with(decisions, @nodes) }
  }
    and every (from, to), rulings in decisions {
      if from < to and (to < stage or (to == stage and from >= past)) {
        every (earlier, later), _ in rulings { @has_link(earlier, later) }
      }
    }
}

// Whether each ruling is kept under the surveys of its own two regions.
spec fn is_filed(decisions: Decisions, nodes: [Node]) -> Bool {
  every (past, stage), rulings in decisions {
    every (earlier, later), _ in rulings {
      earlier < nodes.size
        and later < nodes.size
        and nodes[earlier].stage == past
        and nodes[later].stage == stage
    }
  }
}

// Whether each final decision among the first `count` entries has its ruling.
spec fn Lineage.has_final_rulings(
  self,
  decisions: Decisions,
  entries: [Entry],
  count: Int,
) -> Bool {
  every at, entry in entries {
    if at < count and entry.change is :decision(decision) and decision.is_final(entries, at + 1) {
      @numbers.get(decision.earlier) is some(earlier)
        and @numbers.get(decision.later) is some(later)
        and ruling_on(decisions, @nodes, earlier, later) is some(ruling)
        and ruling.entry == at + 1
        and ruling.is_parent == decision.is_parent
    }
  }
}

spec fn is_entered(decisions: Decisions, entries: [Entry], nodes: [Node]) -> Bool {
  every _, rulings in decisions {
    every (earlier, later), ruling in rulings {
      earlier < nodes.size
        and later < nodes.size
        and says(entries, ruling.entry, nodes[earlier], nodes[later], ruling.is_parent)
    }
  }
}

spec fn has_each(links: [Link], rulings: Map<(Size, Size), Ruling>) -> Bool {
  every (earlier, later), _ in rulings {
    any link in links { link.earlier == earlier and link.later == later }
  }
}

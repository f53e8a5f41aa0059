// Indexes the conservators' latest decisions, and applies them to the links that were proposed.
part of lineage

// For each pair of surveys, the links between them as a conservator last decided them. A pair
// that a new date has swapped holds only rejections, which get no links of their own.
type Decisions = Map<(Size, Size), Map<(Size, Size), Ruling>>

data Ruling { entry: EntryNumber, is_parent: Bool }

fn Lineage.latest_decisions(self, record: Record) -> Decisions {
  claim is_filed(result, @nodes)
  claim @has_final_rulings(result, record.entries, record.entries.size)
  claim is_entered(result, record.entries, @nodes)

  var decisions: Decisions = Map()
  for at, entry in record.entries {
    invariant is_filed(decisions, @nodes)
    invariant @has_final_rulings(decisions, record.entries, at)
    invariant is_entered(decisions, record.entries, @nodes)

    :decision(decision) = entry.change else continue
    (earlier, later) = (@numbers[decision.earlier], @numbers[decision.later])
    edit rulings = decisions.get_or_insert((@nodes[earlier].stage, @nodes[later].stage), Map())
    rulings[(earlier, later)] = Ruling { entry: at + 1, is_parent: decision.is_parent }
  }

  decisions
}

fn overrule(proposed: [Link], rulings: Map<(Size, Size), Ruling>) -> List<Link> {
  claim has_each(result, rulings)
  claim every link in result {
    if rulings.get((link.earlier, link.later)) is some(ruling) {
      link.follows(ruling.entry, ruling.is_parent)
    } else {
      is_among(link, proposed)
    }
  }

  claim every link in result {
    link.overlap is none or any source in proposed {
      source.earlier == link.earlier
        and source.later == link.later
        and identical(source.overlap, link.overlap)
    }
  }

  overlaps = Map.of(proposed, link => ((link.earlier, link.later), link.overlap))
  var links = proposed.filter(link => not rulings.has((link.earlier, link.later)))
  for (earlier, later), ruling in rulings {
    links.push(Link {
      earlier,
      later,
      standing: if ruling.is_parent { :accepted(ruling.entry) } else { :rejected(ruling.entry) },
      overlap: overlaps.get((earlier, later)) else none,
    })
  }

  links
}

// Whether an ancestor of the earlier region stands rejected as a parent of the later one. Links
// from older surveys haven't been made yet, so this goes by the decisions.
fn Lineage.has_rejected_ancestor(self, earlier: Size, later: Size, decisions: Decisions) -> Bool {
  claim result == @bypasses(earlier, later, decisions)

  // Finding ancestors is slow, and most regions have no rejection.
  if not @has_rejection(later, decisions) { return false }
  history.ancestors(self, earlier).any(ancestor => @stands_rejected(ancestor, later, decisions))
}

fn Lineage.stands_rejected(self, parent: Size, child: Size, decisions: Decisions) -> Bool {
  decisions.get((@nodes[parent].stage, @nodes[child].stage)) is some(rulings)
    and rulings.get((parent, child)) is some(ruling)
    and not ruling.is_parent
}

fn Lineage.has_rejection(self, later: Size, decisions: Decisions) -> Bool {
  claim every earlier in 0..@nodes.size {
    if is_rejected(decisions, @nodes, earlier, later) { result }
  }

  for past in 0..@stages.size {
    invariant every earlier, node in @nodes {
      if node.stage < past { not is_rejected(decisions, @nodes, earlier, later) }
    }

    rulings = decisions.get((past, @nodes[later].stage)) else continue
    if rulings.any((ends, ruling) => ends.1 == later and not ruling.is_parent) { return true }
  }

  false
}

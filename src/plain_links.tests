// The rules for links in README.md and NOTES.md, applied slowly to every two regions.
//
// This is given the shares. It uses none of the library's searches, tallies or thresholds.
import time
import ./lineage { Standing }
import ./matching { Doubt }

// `shares` has this region's share on each region, and the two numbers are those of entries.
pub data Seen {
  stage: Int,
  kind: Text,
  is_poor: Bool,
  shares: List<F64>,
  imported_in: Int,
  surveyed_on: time.Date,
  repaired_in: Int?,
  repaired_on: time.Date?,
}

pub type Standings = Map<(Int, Int), Standing>

data Rejection { parent: Int, child: Int, was_proposed: Bool }

data Model {
  regions: List<Seen>,
  decisions: Standings,
  links: Standings = Map(),
  rejections: List<Rejection> = [],
}

// The regions have to be in order of time.
pub fn links_among(regions: [Seen], decisions: Standings) -> Standings {
  var model = Model { regions, decisions }
  for stage in 0..=(regions.last()?.stage else 0) {
    for past in reverse 0..stage {
      before = copy model
      for earlier in before.survey(past) {
        for later in before.survey(stage) {
          proposed = before.proposal(earlier, later)
          standing = decisions.get((earlier, later)) else proposed else continue
          model.links[(earlier, later)] = standing
          if standing is :rejected(_) {
            model.rejections.push(Rejection {
              parent: earlier,
              child: later,
              was_proposed: proposed is not none,
            })
          }
        }
      }
    }
  }

  model.links
}

fn Model.survey(self, stage: Int) -> List<Int> {
  List.filled_by(@regions.size, at => Int(at)).filter(at => @regions[at].stage == stage)
}

fn Model.share(self, region: Int, other: Int) -> F64 { @regions[region].shares[other] }
fn Model.larger_share(self, a: Int, b: Int) -> F64 { max(@share(a, b), @share(b, a)) }
fn Model.is_one_kind(self, a: Int, b: Int) -> Bool { @regions[a].kind == @regions[b].kind }

// Whether the two are one region, or links that hold or wait lead from the first to the second.
pub fn leads(links: Standings, first: Int, last: Int) -> Bool {
  first == last or links.any((ends, standing) => {
    ends.0 == first and standing is not :rejected(_) and leads(links, ends.1, last)
  })
}

pub fn is_ancestor(links: Standings, first: Int, last: Int) -> Bool {
  links.any((ends, standing) => {
    ends.0 == first
      and standing is :automatic | :accepted(_)
      and (ends.1 == last or is_ancestor(links, ends.1, last))
  })
}

fn Model.is_open(self, region: Int) -> Bool {
  @links.all((ends, standing) => ends.0 != region or standing is :rejected(_))
}

fn Model.proposal(self, earlier: Int, later: Int) -> Standing? {
  if @larger_share(earlier, later) < 0.1 or @was_rejected(earlier, later) { return none }
  if not @is_open(earlier) {
    is_settled = leads(@links, earlier, later) or @was_descendant_rejected(earlier, later)
    return if is_settled or not @is_one_kind(earlier, later) {
      none
    } else {
      :waiting(:older_damage)
    }
  }

  (from, to) = (@regions[earlier], @regions[later])
  field = @survey(from.stage).filter(region => @is_open(region)) + @survey(to.stage)
  is_clear = @larger_share(earlier, later) >= 0.6
  has_recent = @links.any((ends, standing) => ends.1 == later and standing is not :rejected(_))
  if from.kind != to.kind {
    is_alone = [earlier, later].all(region => @partners(region, field).is_empty())
    return if is_clear and is_alone and not has_recent { :waiting(:different_kind) } else { none }
  }

  if from.is_poor or to.is_poor { return :waiting(:poor_alignment) }
  if not is_clear { return :waiting(:partial_overlap) }
  if @ambiguity(earlier, later, field) is some(doubt) { return :waiting(doubt) }
  is_back = if from.repaired_on is some(day) {
    to.surveyed_on >= day
  } else {
    from.repaired_in is some(marked) and marked < to.imported_in
  }

  if is_back { return :waiting(:recurrence) }
  if has_recent { return :waiting(:gap) }
  is_bypass = @decisions.any(((parent, child), standing) => {
    child == later and standing is :rejected(_) and is_ancestor(@links, parent, earlier)
  })

  if is_bypass { return :waiting(:bypass) }
  for ancestor, region in @regions {
    if region.is_repaired_between(from, to) and is_ancestor(@links, ancestor, earlier) {
      return :waiting(:ancestor_repair)
    }
  }

  if @decisions.get((later, earlier)) is some(:rejected(_)) { return :waiting(:opposite) }
  :automatic
}

fn Seen.is_repaired_between(self, from: Seen, to: Seen) -> Bool {
  if @repaired_on is some(day) { return from.surveyed_on < day and day <= to.surveyed_on }
  @repaired_in is some(marked) and from.imported_in < marked < to.imported_in
}

// The field is the regions of two surveys that are being matched with each other.
fn Model.partners(self, region: Int, field: [Int]) -> List<Int> {
  field.filter(other => {
    @regions[other].stage != @regions[region].stage
      and @is_one_kind(region, other)
      and @larger_share(region, other) >= 0.6
  })
}

fn Model.ambiguity(self, earlier: Int, later: Int, field: [Int]) -> Doubt? {
  var group = Set.of([earlier])
  for _ in field {
    group.extend(group.keys().flat_map(region => @partners(region, field)))
  }

  earlier_count = group.count(region => @regions[region].stage == @regions[earlier].stage)
  if earlier_count > 1 and group.size - earlier_count > 1 { return :tangle }
  if @has_rival(earlier, later, field) or @has_rival(later, earlier, field) { return :rival }
  if min(@covered(earlier, field), @covered(later, field)) < 0.2 { :size_change } else { none }
}

fn Model.covered(self, region: Int, field: [Int]) -> F64 {
  @partners(region, field).sum(other => @share(region, other))
}

fn Model.has_rival(self, region: Int, partner: Int, field: [Int]) -> Bool {
  @covered(region, field) > 1.5
    or @partners(region, field).any(other => other != partner and @share(region, other) >= 0.9)
}

fn Model.was_rejected(self, earlier: Int, later: Int) -> Bool {
  @rejections.any(rejection => {
    known = if rejection.was_proposed { @share(earlier, rejection.child) } else { 0.0 }
    rejection.parent == earlier
      and leads(@links, rejection.child, later)
      and @share(earlier, later) < known + 0.1
  })
}

fn Model.was_descendant_rejected(self, earlier: Int, later: Int) -> Bool {
  @rejections.any(rejection => {
    is_ancestor(@links, earlier, rejection.parent)
      and leads(@links, rejection.child, later)
      and @share(later, earlier) < @share(rejection.child, rejection.parent) + 0.1
  })
}

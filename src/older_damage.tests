// Draws histories in which damage comes and goes, and checks every two regions of any two surveys.
//
// Shares come from the regions' whole-number ranges, and chains from a plain search of the links.
import ./history
import ./lineage { Lineage, Link }
import ./samples { decision, stain, yearly }
import ./status
import ./survey { Region }

type Place = Int where 0 <= it <= 6
type Length = Int where 1 <= it <= 6
type Kind = stain | crack
data Drawn { place: Place, length: Length, kind: Kind }
type Sheet = List<Drawn> where it.size <= 3

// A u8 picks one of the links that there are by then, or one of the regions.
type Step = decide_link(u8, Bool) | decide_pair(u8, u8, Bool)
type Steps = List<Step> where it.size <= 6

fn Drawn.left(self) -> Int { @place * 50 }
fn Drawn.right(self) -> Int { (@place + @length) * 50 }

// Two exact alignments allow 0.4 between them, which also keeps each share off the thresholds.
fn Drawn.share_on(self, other: Drawn) -> F64 {
  right = min(F64(@right()), F64(other.right()) + 0.4)
  left = max(F64(@left()), F64(other.left()) - 0.4)
  max(right - left, 0.0) / F64(@right() - @left())
}

fn Drawn.overlaps_own_kind(self, other: Drawn) -> Bool {
  @kind == other.kind and (@share_on(other) >= 0.1 or other.share_on(self) >= 0.1)
}

fn regions_of(sheet: Sheet) -> List<Region> {
  List.filled_by(sheet.size, at => {
    Region { ..stain("{at}", sheet[at].left(), sheet[at].right()), kind: sheet[at].kind.name }
  })
}

// Whether the two are one region, or links that hold or wait lead from the first to the second.
fn leads(lineage: Lineage, from: Size, to: Size) -> Bool {
  from == to
    or lineage.outgoing[from].any(link => not link.is_rejected() and leads(lineage, link.later, to))
}

fn is_answered(lineage: Lineage, drawn: [Drawn], earlier: Size, later: Size) -> Bool {
  lineage.links().any(link => {
    if not link.is_rejected() or not leads(lineage, link.later, later) { return false }
    (parent, child) = (drawn[link.earlier], drawn[link.later])
    if link.earlier == earlier {
      covered = if link.overlap is none { 0.0 } else { parent.share_on(child) }
      return parent.share_on(drawn[later]) < covered + 0.1
    }

    history.ancestors(lineage, link.earlier).has(earlier)
      and drawn[later].share_on(drawn[earlier]) < child.share_on(parent) + 0.1
  })
}

fn is_about_older_damage(link: Link) -> Bool {
  link.standing is :waiting(doubt) and doubt.message == "older damage was outlined there"
}

fn expect_pair(lineage: Lineage, drawn: [Drawn], earlier: Size, later: Size) {
  overlaps = drawn[earlier].overlaps_own_kind(drawn[later])
  is_settled = is_answered(lineage, drawn, earlier, later)

  // Old damage is never passed over, or called new, unless a conservator has said so.
  if overlaps and not is_settled {
    is_rejected =
      lineage.incoming[later].any(link => link.earlier == earlier and link.is_rejected())
    expect leads(lineage, earlier, later) or is_rejected
    expect status.origin(lineage, later) != :appeared or is_rejected
  }

  // Nothing is asked twice, and only a conservator gives a second successor in a later survey.
  link = lineage.incoming[later].first_where(own => own.earlier == earlier)
  if link?.standing is some(:accepted(_) | :rejected(_)) { return }
  stage = lineage.nodes[later].stage
  successors = lineage.outgoing[earlier].filter(
    own => not own.is_rejected() and lineage.nodes[own.later].stage < stage
  )
  has_chain = successors.any(own => leads(lineage, own.later, later))
  is_due = not successors.is_empty() and overlaps and not has_chain and not is_settled
  expect (link is some(found) and is_about_older_damage(found)) == is_due
  if not successors.is_empty() { expect (link is not none) == is_due }
}

fn expect_every_pair(lineage: Lineage, drawn: [Drawn]) {
  for stage in lineage.stages {
    for later in stage.regions() {
      for earlier in 0..stage.first { expect_pair(lineage, drawn, earlier, later) }
    }
  }
}

// The regions that a step decides on, or none if it has nothing to pick.
fn Step.pick(self, lineage: Lineage) -> (Size, Size, Bool)? {
  match self {
    :decide_link(choice, is_parent) => {
      links = lineage.links()
      link = try links.get(Int(choice) % max(links.size, 1))
      (link.earlier, link.later, is_parent)
    }
    :decide_pair(first, second, is_parent) => {
      if lineage.nodes.is_empty() { return none }
      (a, b) = (Size(Int(first) % lineage.nodes.size), Size(Int(second) % lineage.nodes.size))
      if lineage.nodes[a].stage == lineage.nodes[b].stage { return none }
      (min(a, b), max(a, b), is_parent)
    }
  }
}

test "earlier damage is followed, asked about once, or answered" (
  sheets: [Sheet; 6],
  steps: Steps,
) {
  set_time_limit(120s)
  drawn = sheets.flat_map(sheet => sheet)
  var record = yearly(sheets.map(sheet => regions_of(sheet))), lineage = Lineage.of(record)
  expect_every_pair(lineage, drawn)
  for step in steps {
    (earlier, later, is_parent) = step.pick(lineage) else continue
    record.add(decision("{lineage.nodes[earlier].id}", "{lineage.nodes[later].id}", is_parent))
    lineage = Lineage.of(record)
    expect_every_pair(lineage, drawn)
  }
}

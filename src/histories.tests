// Draws histories with every kind of entry in any order, and after each entry compares every link,
// and its reason for waiting, with a plain model's.
import random { Rng }
import time
import ./exact
import ./lineage { Lineage, Standing }
import ./matching { Doubt }
import ./plain_links { Seen, Standings, is_ancestor, leads, links_among }
import ./record { Record, Refusal }
import ./report
import ./samples {
  correction, decision, entry_for, is_close, new_year, redating, reopening, repair, survey_in,
}
import ./sketches { Camera, Marking, Sketch, pick }
import ./status
import ./survey { Region, Survey }

data Visit {
  id: Text,
  date: time.Date,
  entry: Int,
  camera: Camera,
  marking: Marking,
  sketches: List<Sketch>,
}

data Drawn { name: Text, stage: Size, sketch: Sketch }

data Marked { entry: Int, date: time.Date? }

// Beside the record, this keeps its own account of what was entered.
data History {
  record: Record,
  visits: List<Visit> = [],  // These are in order of time.
  decisions: Map<(Text, Text), Standing> = Map(),
  repairs: Map<Text, Marked> = Map(),
  shares: Map<(Text, Text), F64> = Map(),  // These have been checked since the last correction.
}

fn History.regions(self) -> List<Drawn> {
  var regions = List<Drawn>()
  for stage, visit in @visits {
    for at, sketch in visit.sketches {
      regions.push(Drawn { name: "{visit.id}/{at}", stage, sketch })
    }
  }

  regions
}

// Years repeat, and come in any order. Some surveys find just what another did, so lines grow long.
fn History.add_survey(edit self, edit rng: Rng) {
  entry = @record.entries.size + 1
  (id, year) = ("s{entry}", 1 + rng.below(5))
  (camera, marking) = (Camera.draw(edit rng), Marking.draw(edit rng))
  sketches = if not @visits.is_empty() and rng.below(3) == 0 {
    copy @visits[rng.below(@visits.size)].sketches
  } else {
    List.filled_by(rng.below(5), _ => Sketch.draw(edit rng))
  }

  regions = List.filled_by(sketches.size, at => {
    outline = sketches[at].outline.map(spot => camera.shows(spot))
    Region { id: "{at}", kind: sketches[at].kind, outline }
  })

  survey = Survey { ..survey_in(year, regions), id, registration: marking.registration(camera) }
  @record.add(entry_for(:survey(survey)))
  position = @visits.count(visit => visit.date <= survey.date)
  @visits.insert(position, Visit { id, date: survey.date, entry, camera, marking, sketches })
}

fn History.correct(edit self, edit rng: Rng) {
  edit visit = @visits[rng.below(@visits.size)]
  visit.marking = Marking.draw(edit rng)
  registration = visit.marking.registration(visit.camera)
  @record.add(correction(visit.id, registration))
  @shares.clear()
}

// The date is refused just if an accepted link would lead backwards, or a repair precede its
// survey.
fn History.redate(edit self, edit rng: Rng) {
  (moved, date) = (rng.below(@visits.size), new_year(1 + rng.below(5)))
  id = @visits[moved].id
  var visits = copy @visits
  visits[moved].date = date
  visits.sort_by(visit => (visit.date, visit.entry))

  stages = Map.of_pairs(List.filled_by(visits.size, at => (visits[at].id, at)))
  is_backwards = @decisions.any(((earlier, later), standing) => {
    standing is :accepted(_) and stages[earlier.cut('/').0] > stages[later.cut('/').0]
  })

  is_too_late = @repairs.any((name, marked) => {
    name.cut('/').0 == id and marked.date is some(day) and day < date
  })

  if is_backwards {
    expect @record.add(redating(id, date)) fails Refusal.reverses_accepted(_)
  } else if is_too_late {
    expect @record.add(redating(id, date)) fails Refusal.passes_repairs(_)
  } else {
    @record.add(redating(id, date))
    @visits = visits
    @expect_as_if_imported()
  }
}

// Makes the same entries again, but imports each survey with its latest date and redates none.
fn History.expect_as_if_imported(self) {
  dates = Map.of(@visits, visit => (visit.id, visit.date))
  var twin = Record.new()
  for entry in @record.entries {
    match entry.change {
      :survey(survey) => twin.add(entry_for(:survey(Survey { ..survey, date: dates[survey.id] })))
      :redating(_) => {}
      // An entry that these dates rule out couldn't have been made, nor its repair taken back.
      else => twin.add(entry) catch Refusal(refusal) {
        expect refusal is :not_earlier(_, _) | :repair_before_survey(_, _) | :not_repaired(_)
      }
    }
  }

  expect twin.repairs.size == @record.repairs.size

  // The twin lacks the rejections that are now swapped. Where one holds a link back, the twin has
  // made that link, and accepting it in both leaves no difference.
  var own = copy @record
  while unnumbered_links(own).first_where(link => link.2 == :waiting(:opposite)) is some(link) {
    expect unnumbered_links(twin).has((link.0, link.1, :automatic))
    acceptance = decision(link.0, link.1, true)
    own.add(acceptance)
    twin.add(acceptance)
  }

  expect unnumbered_links(twin) == unnumbered_links(own)
}

// The twin's entries have other numbers.
fn unnumbered_links(record: Record) -> List<(Text, Text, Standing)> {
  lineage = Lineage.of(record)
  lineage.links().map(link => {
    standing: Standing = match link.standing {
      :accepted(_) => :accepted(1)
      :rejected(_) => :rejected(1)
      else => link.standing
    }

    ("{lineage.nodes[link.earlier].id}", "{lineage.nodes[link.later].id}", standing)
  })
}

fn History.decide(edit self, earlier: Drawn, later: Drawn, is_parent: Bool) {
  if earlier.stage >= later.stage {
    expect @record.add(decision(earlier.name, later.name, is_parent)) fails _
    return
  }

  @record.add(decision(earlier.name, later.name, is_parent))
  entry = @record.entries.size
  @decisions[(earlier.name, later.name)] = if is_parent {
    :accepted(entry)
  } else {
    :rejected(entry)
  }
}

// Most repairs have a date, within a day of one that a survey may have.
fn History.repair_or_reopen(edit self, edit rng: Rng) {
  Drawn { name, stage, .. } = pick(edit rng, @regions())
  if @repairs.swap_remove(name) is not none { return @record.add(reopening(name)) }

  around = new_year(1 + rng.below(5))
  var date = if rng.below(3) == 0 { none } else { around.plus_days(rng.below(3) - 1) }
  if date is some(day) and day < @visits[stage].date {
    expect @record.add(repair(name, date)) fails _
    date = @visits[stage].date
  }

  @record.add(repair(name, date))
  @repairs[name] = Marked { entry: @record.entries.size, date }
}

// `region` is an ancestor of `parent`, which has a link of any standing to `child`.
data Forebear { region: Int, parent: Int, child: Int }

fn forebears_in(links: Standings) -> List<Forebear> {
  var found = List<Forebear>()
  for (parent, child), _ in links {
    for region in 0..parent {
      if is_ancestor(links, region, parent) { found.push(Forebear { region, parent, child }) }
    }
  }

  found
}

// Rejects, as a region's parent, an ancestor of a region that has a link to it.
fn History.reject_forebear(edit self, edit rng: Rng, links: Standings) {
  forebears = forebears_in(links)
  if forebears.is_empty() { return }
  (regions, forebear) = (@regions(), pick(edit rng, forebears))
  @decide(regions[forebear.region], regions[forebear.child], false)
}

// Marks an ancestor of a link's earlier region repaired, on the day of one of the link's surveys.
fn History.repair_forebear(edit self, edit rng: Rng, links: Standings) {
  choices = forebears_in(links)
    .flat_map(found => { [(found.region, found.parent), (found.region, found.child)] })

  if choices.is_empty() { return }
  (regions, (forebear, seen)) = (@regions(), pick(edit rng, choices))
  (name, date) = (regions[forebear].name, @visits[regions[seen].stage].date)
  if @repairs.has(name) { return }
  @record.add(repair(name, date))
  @repairs[name] = Marked { entry: @record.entries.size, date }
}

fn History.step(edit self, edit rng: Rng, links: Standings) {
  regions = @regions()
  match rng.below(16) {
    0..=2 if @visits.size < 6 => @add_survey(edit rng)
    3..=5 if not links.is_empty() => {
      (earlier, later) = pick(edit rng, links.keys())
      @decide(regions[earlier], regions[later], rng.below(2) == 0)
    }
    6 if not regions.is_empty() => {
      @decide(pick(edit rng, regions), pick(edit rng, regions), rng.below(2) == 0)
    }
    7..=8 if not regions.is_empty() => @repair_or_reopen(edit rng)
    9 => @correct(edit rng)
    10..=11 => @reject_forebear(edit rng, links)
    12..=13 => @redate(edit rng)
    14..=15 => @repair_forebear(edit rng, links)
    else => {}
  }
}

// The model is given the library's share, once that's been checked against the exact one.
// Otherwise the two could fall on opposite sides of a threshold.
fn History.share(edit self, lineage: Lineage, regions: [Drawn], own: Size, other: Size) -> F64 {
  (a, b) = (regions[own], regions[other])
  if a.stage == b.stage { return 0.0 }
  if @shares.get((a.name, b.name)) is some(known) { return known }
  (first, second) = (@visits[a.stage].marking, @visits[b.stage].marking)
  expected = exact.share(
    a.sketch.outline.map(spot => first.places(spot)),
    b.sketch.outline.map(spot => second.places(spot)),
    first.accuracy(a.sketch.outline).reach + second.accuracy(b.sketch.outline).reach,
  )
  measured = matching.share_on(lineage.patches[own].placement, lineage.patches[other].placement)
  expect is_close(measured, expected, within: 0.02)
  @shares[(a.name, b.name)] = measured
  measured
}

// Returns the links.
fn History.expect_rules(edit self) -> Standings {
  (lineage, regions) = (Lineage.of(@record), @regions())
  expect lineage.nodes.map(node => "{node.id}") == regions.map(drawn => drawn.name)

  var seen = List<Seen>(), decisions: Standings = Map()
  for at, drawn in regions {
    shares = List.filled_by(regions.size, other => @share(lineage, regions, at, other))
    visit = @visits[drawn.stage]
    seen.push(Seen {
      stage: drawn.stage,
      kind: drawn.sketch.kind.lower_ascii(),
      is_poor: visit.marking.accuracy(drawn.sketch.outline).is_poor,
      shares,
      imported_in: visit.entry,
      surveyed_on: visit.date,
      repaired_in: @repairs.get(drawn.name)?.entry,
      repaired_on: @repairs.get(drawn.name)?.date,
    })

    for later, child in regions {
      if @decisions.get((drawn.name, child.name)) is some(made) { decisions[(at, later)] = made }
    }
  }

  links = Map.of(lineage.links(), link => ((Int(link.earlier), Int(link.later)), link.standing))
  expect links.size == lineage.links().size
  expect links == links_among(seen, decisions)
  expect_nothing_overlooked(seen, links)
  expect_no_bypass(links)
  expect_no_rejection_ignored(links, decisions)
  expect_no_repair_crossed(seen, links)
  expect_splits_and_merges(lineage, links)
  expect_absences(lineage, links)
  expect_warnings(lineage, seen)
  expect_pending(lineage, seen, links)
  links
}

// This doesn't go by the model's rules, in case they share a mistake with the library's.
fn expect_nothing_overlooked(seen: [Seen], links: Standings) {
  for later, to in seen {
    for earlier, from in seen[..later] {
      if from.kind != to.kind or max(from.shares[later], to.shares[earlier]) < 0.1 { continue }
      expect leads(links, earlier, later) or links.any(((parent, child), standing) => {
        standing is :rejected(_)
          and (parent == earlier or is_ancestor(links, earlier, parent))
          and leads(links, child, later)
      })
    }
  }
}

// Nor does this. No automatic link gives a region an ancestor that was rejected as its parent.
fn expect_no_bypass(links: Standings) {
  for (parent, child), standing in links {
    if standing is not :automatic { continue }
    for other in 0..parent {
      expect not (is_ancestor(links, other, parent)
        and links.get((other, child)) is some(:rejected(_)))
    }
  }
}

// Nor does this. Two regions that stand rejected have no automatic link, in either direction.
fn expect_no_rejection_ignored(links: Standings, decisions: Standings) {
  for (first, second), standing in decisions {
    if standing is not :rejected(_) { continue }
    for ends in [(first, second), (second, first)] {
      expect links.get(ends) is not some(:automatic)
    }
  }
}

// Nor does this. Only an accepted link leads from repaired damage to a survey after the repair.
fn expect_no_repair_crossed(seen: [Seen], links: Standings) {
  var unasked = copy links
  unasked.retain((_, standing) => standing is :automatic)
  for repaired, region in seen {
    marked = region.repaired_in else continue
    for later, other in seen {
      if not is_ancestor(unasked, repaired, later) { continue }
      if region.repaired_on is some(day) {
        expect other.surveyed_on < day
      } else {
        expect other.imported_in < marked
      }
    }
  }
}

fn expect_splits_and_merges(lineage: Lineage, links: Standings) {
  held = links.keys().filter(ends => links[ends] is :automatic | :accepted(_))
  direct = held.filter(((parent, child)) => {
    not held.any(other => other.1 == child and is_ancestor(links, parent, other.0))
  })

  for (parent, child) in direct {
    is_split = direct.count(other => other.0 == parent) > 1
    is_merge = direct.count(other => other.1 == child) > 1
    (fate, origin) = (status.fate(lineage, parent), status.origin(lineage, child))
    expect (fate is :split(_)) == is_split and (fate is :merged(_)) == (is_merge and not is_split)
    expect (origin is :merged(_)) == is_merge
      and (origin is :split(_)) == (is_split and not is_merge)
  }
}

// A history says that a survey didn't show the damage only if no answer to a waiting link could
// join it to one of that survey's regions. Of a later survey it then has to.
fn expect_absences(lineage: Lineage, links: Standings) {
  for region in 0..lineage.nodes.size {
    lines = report.region_history(lineage, region).lines()
    text = lines.filter(line => not line.starts_with("  alignment is poor")).join("\n") + "\n"
    for stage in lineage.stages {
      may_show = stage.regions().any(other => leads(links, min(region, other), max(region, other)))
      says_unseen = text.contains("\n{stage.id} ({stage.date})\n  not seen\n")
      if may_show or region < stage.first { expect says_unseen == (not may_show) }
    }
  }
}

// A history gives the alignment of just the surveys that have a poorly aligned region. A region
// that's not seen since names the first later survey that has one of its kind.
fn expect_warnings(lineage: Lineage, seen: [Seen]) {
  statuses = lineage.stages.map(stage => report.surveys(lineage, stage.id))
  for region, own in seen {
    lines = report.region_history(lineage, region).lines()
    for at, text in statuses {
      heading = lines.find(text.lines()[0]) else continue
      is_poor = seen.any(other => other.stage == at and other.is_poor)
      expect (lines[heading + 1] == text.lines()[1]) == is_poor
    }

    line = statuses[own.stage].lines()[2 + region - lineage.stages[own.stage].first]
    expect lines.has(line)
    (_, some(rest)) = line.cut_text("not seen since, and not marked repaired") else continue
    poor = seen.first_where(other => {
      other.stage > own.stage and other.kind == own.kind and other.is_poor
    })

    warning = poor.map(other => "; {lineage.stages[other.stage].id} is poorly aligned") else ""
    waiting = lineage.incoming[region].count(link => link.is_waiting())
    tail = if waiting == 0 { "" } else { "; {waiting.with_noun("link waits", "links wait")}" }
    expect rest == warning + tail
  }
}

// `pending` has all that needs attention, and nothing else: first each survey with a poorly aligned
// region, as `status` describes it, and then each link that waits.
fn expect_pending(lineage: Lineage, seen: [Seen], links: Standings) {
  var expected = List<Text>()
  for at, stage in lineage.stages {
    if not seen.any(region => region.stage == at and region.is_poor) { continue }
    expected.push("{stage.id}: {report.surveys(lineage, stage.id).lines()[1].trim()}")
  }

  waiting = links.keys().filter(ends => links[ends] is :waiting(_))
  for (earlier, later) in waiting {
    expected.push("{lineage.nodes[earlier].id} -> {lineage.nodes[later].id}")
  }

  if waiting.is_empty() { expected.push("no links are waiting") }
  expect report.pending(lineage).lines().map(line => "{line.cut_text(": waits, as ").0}")
    == expected
}

// Returns the standings that came up.
fn check_history(seed: u32) -> List<Standing> {
  var rng = random.new(seed), history = History { record: Record.new() }
  var links: Standings = Map(), standings = List<Standing>()
  history.add_survey(edit rng)
  for _ in 0..32 {
    history.step(edit rng, links)
    links = history.expect_rules()
    for _, standing in links { standings.push_unique(standing) }
  }

  standings
}

test "every link is the plain model's, after every entry" (seed: u32) {
  set_time_limit(120s)
  _ = check_history(seed)
}

test "the drawn histories have every reason to wait" {
  set_time_limit(120s)
  var standings = List<Standing>()
  for seed in 1000..1150 { standings.append(check_history(u32(seed))) }
  expect standings.count(standing => standing is :automatic) >= 5
  for doubt in Doubt.all {
    expect standings.count(standing => standing == :waiting(doubt)) >= 5
  }
}

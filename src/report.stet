// Words the library's answers for a person at a terminal.
import json { Json }
import printf
import time
import ./advice { Suggestion }
import ./history
import ./lineage { Lineage, Link, Stage, Standing }
import ./record { Change, EntryNumber, Record }
import ./registration { Alignment, Stray }
import ./spot { Spot, trace_back }
import ./status

// Names and notes come from other people's files, so they mustn't be able to drive the terminal.
fn page(lines: [Text]) -> Text {
  lines.map(line => printf.replace_control_chars(line) + "\n").join("")
}

// Here such characters are escaped and not replaced, so that the value reads back unchanged.
pub fn json_line<T: Json>(value: T) -> Text {
  json.encode(value).char_list().map(escaped_if_unsafe).join("") + "\n"
}

fn escaped_if_unsafe(c: Char) -> Text {
  if not c.is_unsafe_to_print() { return "{c}" }
  if Int(c) < 0x10000 { return "\\u{Int(c).hex(4)}" }

  // JSON writes the higher ones as surrogate pairs.
  offset = Int(c) - 0x10000
  "\\u{(0xd800 + offset / 0x400).hex(4)}\\u{(0xdc00 + offset % 0x400).hex(4)}"
}

pub fn log(record: Record) -> Text {
  page(List.filled_by(record.entries.size, at => entry_line(record, at + 1)))
}

// The latest entry, and every link that it made, changed or undid.
pub fn latest_entry(record: Record) -> Text {
  number = record.entries.size
  (before, after) = (Lineage.of(record.as_of(number - 1)), Lineage.of(record))
  var lines: List<Text> = [entry_line(record, number)]
  match record.entry(number).change {
    :survey(survey) => lines.push("  {stage_alignment_text(after.stage(survey.id))}")
    :correction(correction) =>
      lines.push("  {stage_alignment_text(after.stage(correction.survey))}")
    :decision(_) | :repair(_) | :reopening(_) | :redating(_) => {}
  }

  for link in after.links_changed_from(before) { lines.push("  {link_text(after, link)}") }
  for link in before.links_missing_from(after) { lines.push("  {ends(before, link)}: dropped") }
  page(lines)
}

fn entry_line(record: Record, number: EntryNumber) -> Text {
  entry = record.entry(number)
  note = entry.note.map(text => ": {text}") else ""
  "#{number} {time.date(entry.at)} {entry.by} {change_text(entry.change)}{note}"
}

fn change_text(change: Change) -> Text {
  match change {
    :survey(survey) => "imported {survey.id} ({survey.regions.size.with_noun("region", "regions")})"
    :correction(correction) => "corrected the registration of {correction.survey}"
    :decision(decision) => {
      verdict = if decision.is_parent { "accepted" } else { "rejected" }
      "{verdict} {decision.earlier} -> {decision.later}"
    }
    :repair(mark) => {
      day = mark.date.map(date => " on {date}") else ""
      "marked {mark.region} repaired{day}"
    }
    :reopening(mark) => "took back the repair of {mark.region}"
    :redating(redating) => "corrected the date of {redating.survey} to {redating.date}"
  }
}

// The regions of one survey, or of them all.
pub fn surveys(lineage: Lineage, only: Text?) -> Text {
  if only is some(id) { return page(stage_lines(lineage, lineage.stage(id))) }
  page(lineage.stages.flat_map(stage => stage_lines(lineage, stage)))
}

fn stage_lines(lineage: Lineage, stage: Stage) -> List<Text> {
  var lines: List<Text> = [stage_heading(stage), "  {stage_alignment_text(stage)}"]
  for region in stage.regions() { lines.push("  {region_text(lineage, region)}") }
  lines
}

fn stage_heading(stage: Stage) -> Text {
  treatment = stage.treatment.map(text => ", after {text}") else ""
  "{stage.id} ({stage.date}){treatment}"
}

// What a survey seems to show, or not to show, may be down to a poor alignment.
fn heading_with_warning(stage: Stage) -> List<Text> {
  var lines: List<Text> = [stage_heading(stage)]
  if stage.is_poorly_aligned() { lines.push("  {stage_alignment_text(stage)}") }
  lines
}

// How well each of a survey's landmarks agrees with the others, and what would mend a poor fit.
pub fn landmarks(record: Record, id: Str) -> Text {
  registration = record.registration(id)
  alignment = Alignment.fit(registration)
  summary = alignment_text(alignment, record.poor_count(id))
  var lines: List<Text> = ["{id} ({alignment.mapping.name}): {summary}"]
  for at, mark in registration.landmarks {
    name = mark.name.map(text => " ({text})") else ""
    verdict =
      alignment.misses[at].map(miss => "missed by {miss.to_fixed(2)}") else "can't be checked"
    lines.push("  landmark {at + 1}{name}: {verdict}")
  }

  page(lines + advice.suggestions(record, id).map(suggestion_text))
}

fn suggestion_text(suggestion: Suggestion) -> Text {
  change = match suggestion.remedy {
    :other_mapping(mapping) => "as {mapping.name}"
    :without_landmark(number) => "without landmark {number}"
  }

  "{change} the error would be {suggestion.error.to_fixed(2)}"
}

fn stage_alignment_text(stage: Stage) -> Text { alignment_text(stage.alignment, stage.poor_count) }

fn alignment_text(alignment: Alignment, poor_count: Size) -> Text {
  needed = alignment.mapping.to_check
  error = alignment.error
    else return "alignment is poor: checking it takes {needed} landmarks with no 3 in a line"
  figures = "error {error.to_fixed(2)}, tolerance {alignment.tolerance}"
  if error > alignment.tolerance { return "alignment is poor: {figures}" }
  strays = alignment.strays.map(stray_text).join("")
  if poor_count == 0 { return "alignment is good: {figures}{strays}" }
  regions = poor_count.with_noun("region", "regions")
  cause = if strays.is_empty() { " far from the landmarks" } else { "" }
  "alignment is poor for {regions}{cause}: {figures}{strays}"
}

fn stray_text(stray: Stray) -> Text {
  "; landmark {stray.number} is missed by {stray.miss.to_fixed(2)}"
}

fn region_text(lineage: Lineage, region: Size) -> Text {
  node = lineage.nodes[region]
  var parts: List<Text> = [origin_text(lineage, region), fate_text(lineage, region)]
  if node.repair is some(entry) and not lineage.children(region).is_empty() {
    parts.push("though marked repaired in #{entry}")
  }

  waiting = (lineage.incoming[region] + lineage.outgoing[region]).count(link => link.is_waiting())
  if waiting > 0 { parts.push(waiting.with_noun("link waits", "links wait")) }
  "{node.id} ({node.kind}): {parts.join("; ")}"
}

fn names(lineage: Lineage, regions: [Size]) -> Text {
  regions.map(region => "{lineage.nodes[region].id}").join(", ")
}

fn origin_text(lineage: Lineage, region: Size) -> Text {
  match status.origin(lineage, region) {
    :baseline => "in the first survey"
    :appeared => "appeared"
    :poorly_aligned => "no earlier match, but the alignment is poor"
    :undecided => "origin undecided"
    :continued(parent) => "continues {lineage.nodes[parent].id}"
    :split(parent) => "split from {lineage.nodes[parent].id}"
    :merged(parents) => "merged from {names(lineage, parents)}"
  }
}

fn fate_text(lineage: Lineage, region: Size) -> Text {
  unseen = "not seen since, and not marked repaired"
  match status.fate(lineage, region) {
    :current => "current"
    :unseen => unseen
    :poorly_aligned(stage) => "{unseen}; {lineage.stages[stage].id} is poorly aligned"
    :undecided => "fate undecided"
    :repaired(entry) => "marked repaired in #{entry}"
    :continued(child) => "continued as {lineage.nodes[child].id}"
    :split(children) => "split into {names(lineage, children)}"
    :merged(child) => "merged into {lineage.nodes[child].id}"
  }
}

// A poor alignment may match nothing, and so leave no link to wait. Its survey is listed anyway.
pub fn pending(lineage: Lineage) -> Text {
  poor = lineage.stages.filter(stage => stage.is_poorly_aligned())
  var lines = poor.map(stage => "{stage.id}: {stage_alignment_text(stage)}")
  waiting = lineage.links().filter(link => link.is_waiting())
  if waiting.is_empty() { lines.push("no links are waiting") }
  page(lines + waiting.map(link => link_text(lineage, link)))
}

fn link_text(lineage: Lineage, link: Link) -> Text {
  overlap = link.overlap.map(shares => {
    " (overlap {percent(shares.of_earlier)} and {percent(shares.of_later)})"
  })

  "{ends(lineage, link)}: {standing_text(link.standing)}{overlap else ""}"
}

fn ends(lineage: Lineage, link: Link) -> Text {
  "{lineage.nodes[link.earlier].id} -> {lineage.nodes[link.later].id}"
}

fn percent(share: F64) -> Text { "{(share * 100.0).to_fixed(0)}%" }

fn standing_text(standing: Standing) -> Text {
  match standing {
    :automatic => "linked"
    :waiting(doubt) => "waits, as {doubt.message}"
    :accepted(entry) => "accepted in #{entry}"
    :rejected(entry) => "rejected in #{entry}"
  }
}

// A region's family, survey by survey, and then the links into and out of it, of whatever standing.
pub fn region_history(lineage: Lineage, region: Size) -> Text {
  members = history.family(lineage, region)
  possible = history.possible_family(lineage, region)
  first = lineage.nodes[members[0]].stage
  var lines = List<Text>()
  for stage in lineage.stages[first..] {
    lines.append(heading_with_warning(stage))
    present = members.filter(member => stage.first <= member < stage.end)
    for member in present { lines.push("  {region_text(lineage, member)}") }
    if present.is_empty() {
      may_show = stage.regions().any(other => possible.has(other))
      lines.push(if may_show { "  undecided, as a link waits" } else { "  not seen" })
    }
  }

  family = Set.of(members)
  links = lineage.links().filter(link => family.has(link.earlier) or family.has(link.later))
  if not links.is_empty() { lines.push("links") }
  page(lines + links.map(link => "  {link_text(lineage, link)}"))
}

pub fn spot_history(lineage: Lineage, spot: Spot) -> Text {
  caveat = if spot.accuracy.is_poor { ", by a poor alignment" } else { "" }
  var lines: List<Text> = ["spot {coordinate(spot.point.x)}, {coordinate(spot.point.y)}{caveat}"]
  for at, sightings in trace_back(lineage, spot) {
    stage = lineage.stages[at]
    lines.append(heading_with_warning(stage))
    if sightings.is_empty() { lines.push("  nothing outlined here") }
    for seen in sightings {
      lines.push("  {seen.relation.name}: {region_text(lineage, seen.region)}")
    }
  }

  page(lines)
}

fn coordinate(value: F64) -> Text { value.round_to(2).to_fixed(2) }

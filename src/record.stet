// The record of one object: a list of entries that only ever grows. All else is worked out from it.
import json { Json }
import time
import ./registration { Alignment, Registration, Revision }
import ./survey { Name, Region, RegionId, Survey }

pub data Entry { at: Moment, by: Name, note: Text? = none, change: Change }

pub type Change =
  | survey(Survey)
  | correction(Correction)
  | decision(Decision)
  | repair(Repair)
  | reopening(Mark)  // This takes back a repair that was marked by mistake.
  | redating(Redating)

// A new registration for a survey. It's used in place of the earlier ones, which are kept.
pub data Correction { survey: Text, registration: Registration }

// A new date for a survey. The latest one counts, and the survey keeps the one that it came with.
pub data Redating { survey: Text, date: time.Date }

// Whether one region is another's parent. The latest decision about the two is the one that counts.
pub data Decision { earlier: RegionId, later: RegionId, is_parent: Bool }

// `date` is the day of the repair itself, which may be long before it's entered.
pub data Repair { region: RegionId, date: time.Date? = none }

pub data Mark { region: RegionId }

pub Entry is Json
pub Change is Json { tag = :member("type") }

// Entries are numbered from 1.
pub type EntryNumber = Int where it >= 1

pub type Refusal =
  | survey_exists(Text)
  | repeated_region(RegionId)
  | no_such_survey(Text)
  | no_such_region(RegionId)
  | no_such_entry(Int)
  | not_earlier(RegionId, RegionId)
  | already_repaired(RegionId)
  | not_repaired(RegionId)
  | repair_before_survey(RegionId, time.Date)
  | reverses_accepted(List<(RegionId, RegionId)>)
  | passes_repairs(List<RegionId>)

pub Refusal is Shown {
  fn text(self) -> Text {
    match self {
      :survey_exists(id) => "there is already a survey {id}"
      :repeated_region(id) => "two regions are called {id}"
      :no_such_survey(id) => "there is no survey {id}"
      :no_such_region(id) => "there is no region {id}"
      :no_such_entry(number) => "there is no entry {number}"
      :not_earlier(earlier, later) => "{earlier} isn't from an earlier survey than {later}"
      :already_repaired(id) => "{id} is already marked repaired"
      :not_repaired(id) => "{id} isn't marked repaired"
      :repair_before_survey(id, date) => "{id} can't have been repaired before its survey of {date}"
      :reverses_accepted(links) => {
        names = links.map(((earlier, later)) => "{earlier} -> {later}").join(", ")
        "that date would put a child before its accepted parent, so first reject {names}"
      }
      :passes_repairs(ids) => {
        names = ids.map(id => "{id}").join(", ")
        "that date would put a repair before its own survey, so first reopen {names}"
      }
    }
  }
}

// Where to find a survey, its regions, and its current date and registration.
data Filing {
  entry: EntryNumber,
  date: time.Date,
  dated_in: EntryNumber,
  regions: Map<Text, Size>,
  registered_in: EntryNumber,
  poor_count: Size,  // That registration leaves this many of the regions poorly aligned.
}

pub type Record {
  pub readonly entries: List<Entry> = [],
  pub readonly repairs: Map<RegionId, EntryNumber> = Map(),  // These haven't been taken back.
  filings: Map<Text, Filing> = Map(),
}
  // The repairs are just those that somebody entered, and that nobody has taken back.
  claim every id, number in @repairs { repair_stands(@entries, number, id) }
  claim every at, entry in @entries {
    if entry.change is :repair(mark) and repair_stands(@entries, at + 1, mark.region) {
      @repairs.get(mark.region) is some(number) and number == at + 1
    }
  }

  // Each filing leads to its own survey and to that survey's latest date and registration.
  claim every id, filing in @filings {
    filing.entry <= @entries.size
      and @entries[filing.entry - 1].change is :survey(survey)
      and survey.id == id
      and date_stands(@entries, filing.dated_in, id, filing.date)
      and is_index_of(filing.regions, survey.regions)
      and registration_stands(@entries, filing.registered_in, id)
  }

  // Every survey that was imported is filed, so none is ever replaced by another.
  claim every at, entry in @entries {
    if entry.change is :survey(survey) {
      @filings.get(survey.id) is some(filing) and filing.entry == at + 1
    }
  }

  // A decision is about two different surveys, though a new date may have swapped them.
  claim every entry in @entries {
    if entry.change is :decision(decision) {
      @filings.has(decision.earlier.survey)
        and @filings.has(decision.later.survey)
        and decision.earlier.survey != decision.later.survey
    }
  }

  // An accepted parent comes before its child, whatever dates have been corrected.
  claim every at, entry in @entries {
    if entry.change is :decision(decision)
        and decision.is_parent
        and decision.is_final(@entries, at + 1) {
      @is_before(decision.earlier.survey, decision.later.survey)
    }
  }

  // Nor is a repair ever dated before its own survey.
  claim every id, number in @repairs {
    @filings.get(id.survey) is some(filing) and not is_repair_before(@entries, number, filing.date)
  }

  // No entry is ever changed, moved or removed.
  claim every method {
    @entries.size >= (old @entries).size
      and identical(@entries[..(old @entries).size], (old @entries)[..])
  }

// Whether an entry marks this very region repaired, and no later one takes that back.
pub spec fn repair_stands(entries: [Entry], number: Int, id: RegionId) -> Bool {
  1 <= number <= entries.size
    and entries[number - 1].change is :repair(mark)
    and mark.region == id
    and every at in number..entries.size { not entries[at].reopens(id) }
}

spec fn is_repair_before(entries: [Entry], number: Int, date: time.Date) -> Bool {
  1 <= number <= entries.size
    and entries[number - 1].change is :repair(mark)
    and mark.date is some(day)
    and day < date
}

spec fn Entry.reopens(self, id: RegionId) -> Bool {
  @change is :reopening(mark) and mark.region == id
}

// Whether no entry after this number decides on the same two regions.
pub spec fn Decision.is_final(self, entries: [Entry], number: Int) -> Bool {
  every at, entry in entries {
    if at >= number and entry.change is :decision(other) {
      other.earlier != @earlier or other.later != @later
    }
  }
}

pub spec fn Record.is_before(self, first: Str, second: Str) -> Bool {
  @filings.get(first) is some(earlier)
    and @filings.get(second) is some(later)
    and (earlier.date < later.date or (earlier.date == later.date and earlier.entry < later.entry))
}

// Whether an entry gives this survey this date, and no later one gives it any.
pub spec fn date_stands(entries: [Entry], number: Int, id: Str, date: time.Date) -> Bool {
  1 <= number <= entries.size
    and entries[number - 1].date_of(id) == date
    and every at in number..entries.size { entries[at].date_of(id) is none }
}

spec fn Entry.date_of(self, id: Str) -> time.Date? {
  match @change {
    :survey(survey) if survey.id == id => survey.date
    :redating(redating) if redating.survey == id => redating.date
    else => none
  }
}

// Whether an entry registers this survey, and no later one does.
spec fn registration_stands(entries: [Entry], number: Int, id: Str) -> Bool {
  1 <= number <= entries.size
    and entries[number - 1].registration_of(id) is not none
    and every at in number..entries.size { entries[at].registration_of(id) is none }
}

spec fn Entry.registration_of(self, id: Str) -> Registration? {
  match @change {
    :survey(survey) if survey.id == id => survey.registration
    :correction(correction) if correction.survey == id => correction.registration
    else => none
  }
}

spec fn is_index_of(positions: Map<Text, Size>, regions: [Region]) -> Bool {
  every name, at in positions { at < regions.size and regions[at].id == name }
    and every at, region in regions { positions.get(region.id) is some(found) and found == at }
}

pub spec fn Record.can_register(self, id: Str, registration: Registration) -> Bool {
  @survey(id) returns survey and survey.can_take(registration)
}

pub fn Record.new() -> Record { Record {} }

pub fn Record.add(edit self, take entry: Entry) {
  // An entry is kept just as it was given, and one that's refused changes nothing.
  claim if succeeds { identical(@entries, old @entries + [old entry]) }
  claim if fails { identical(self, old self) }

  // A correction is accepted just if all of its survey can be placed, and an import only then.
  claim if (old entry).change is :correction(correction) {
    succeeds == (old self).can_register(correction.survey, correction.registration)
  }

  claim if succeeds and (old entry).change is :survey(survey) {
    survey.can_take(survey.registration)
  }

  // Two regions can only be decided on in the order that their surveys then have.
  claim if succeeds and (old entry).change is :decision(decision) {
    @is_before(decision.earlier.survey, decision.later.survey)
  }

  number = @entries.size + 1
  match entry.change {
    :survey(survey) => {
      if @filings.has(survey.id) { fail Refusal.survey_exists(survey.id) }
      regions = index_regions(survey)
      poor_count = survey.check_placement(Alignment.fit(survey.registration))
      @filings[survey.id] = Filing {
        entry: number,
        date: survey.date,
        dated_in: number,
        regions,
        registered_in: number,
        poor_count,
      }
    }
    :correction(correction) => {
      poor_count =
        @survey(correction.survey).check_placement(Alignment.fit(correction.registration))
      edit filing = @filings[correction.survey]
      filing.registered_in = number
      filing.poor_count = poor_count
    }
    :decision(decision) => {
      (_, _) = (@region(decision.earlier), @region(decision.later))
      if @filing(decision.earlier.survey).rank() >= @filing(decision.later.survey).rank() {
        fail Refusal.not_earlier(decision.earlier, decision.later)
      }
    }
    :repair(mark) => {
      _ = @region(mark.region)
      if @repairs.has(mark.region) { fail Refusal.already_repaired(mark.region) }
      surveyed = @filing(mark.region.survey).date
      if mark.date is some(date) and date < surveyed {
        fail Refusal.repair_before_survey(mark.region, surveyed)
      }

      @repairs[mark.region] = number
    }
    :reopening(mark) => {
      _ = @region(mark.region)
      if not @repairs.has(mark.region) { fail Refusal.not_repaired(mark.region) }
      _ = @repairs.swap_remove(mark.region)
    }
    :redating(redating) => {
      _ = @filing(redating.survey)
      reversed = @accepted_links_reversed_by(redating)
      if not reversed.is_empty() { fail Refusal.reverses_accepted(reversed) }
      passed = @repairs_passed_by(redating)
      if not passed.is_empty() { fail Refusal.passes_repairs(passed) }

      edit filing = @filings[redating.survey]
      filing.date = redating.date
      filing.dated_in = number
    }
  }

  @entries.push(entry)
}

// A rejection is never in the way, since a region that comes later is still no parent.
fn Record.accepted_links_reversed_by(self, redating: Redating) -> List<(RegionId, RegionId)> {
  claim every at, entry in @entries {
    if entry.change is :decision(decision)
        and decision.is_parent
        and decision.is_final(@entries, at + 1)
        and @is_reversed_by(redating, decision.earlier.survey, decision.later.survey) {
      not result.is_empty()
    }
  }

  var verdicts = Map<(RegionId, RegionId), Bool>()
  for done, entry in @entries {
    invariant every at, past in @entries {
      if at < done
          and past.change is :decision(made)
          and made.is_final(@entries, at + 1)
          and @is_reversed_by(redating, made.earlier.survey, made.later.survey) {
        verdicts.get((made.earlier, made.later)) == made.is_parent
      }
    }

    :decision(decision) = entry.change else continue
    if @is_reversed_by(redating, decision.earlier.survey, decision.later.survey) {
      verdicts[(decision.earlier, decision.later)] = decision.is_parent
    }
  }

  verdicts.keys().filter(ends => verdicts[ends])
}

// Whether one of the two surveys is being redated, and the first would no longer come first.
fn Record.is_reversed_by(self, redating: Redating, first: Str, second: Str) -> Bool {
  if first != redating.survey and second != redating.survey { return false }
  @rank_after(redating, first) >= @rank_after(redating, second)
}

fn Record.rank_after(self, redating: Redating, id: Str) -> (time.Date, Int) {
  filing = @filings[id]
  if id == redating.survey { (redating.date, filing.entry) } else { filing.rank() }
}

// The survey's regions whose repairs are dated before its new date.
fn Record.repairs_passed_by(self, redating: Redating) -> List<RegionId> {
  @repairs.keys().filter(id => {
    id.survey == redating.survey and @repair_date(id) is some(day) and day < redating.date
  })
}

fn index_regions(survey: Survey) -> Map<Text, Size> {
  claim if succeeds { is_index_of(result, survey.regions) }

  var positions = Map<Text, Size>()
  for at, region in survey.regions {
    if positions.has(region.id) {
      fail Refusal.repeated_region(RegionId { survey: survey.id, region: region.id })
    }

    positions[region.id] = at
  }

  positions
}

// The record as it stood just after one of its entries.
pub fn Record.as_of(self, number: Int) -> Record {
  claim succeeds == (0 <= number <= @entries.size)
  claim if succeeds { identical(result.entries[..], @entries[..number]) }

  if not 0 <= number <= @entries.size { fail Refusal.no_such_entry(number) }
  var past = Record.new()
  for entry in @entries[..number] {
    past.add(entry) catch _ { panic("these entries were accepted in this order before") }
  }

  past
}

pub fn Record.entry(self, number: EntryNumber) -> read Entry { @entries[number - 1] }

// The number of the entry that imported a survey.
pub fn Record.imported_in(self, id: Str) -> EntryNumber { @filing(id).entry }

// The latest date of a survey.
pub fn Record.date(self, id: Str) -> time.Date { @filing(id).date }

// How many of a survey's regions are poorly aligned, under its latest registration.
pub fn Record.poor_count(self, id: Str) -> Size { @filing(id).poor_count }

fn Record.filing(self, id: Str) -> read Filing {
  @filings.get(id) else fail Refusal.no_such_survey(id)
}

// A survey just as it was imported.
pub fn Record.survey(self, id: Str) -> read Survey {
  claim every entry in @entries {
    if entry.change is :survey(imported) and imported.id == id {
      succeeds and identical(result, imported)
    }
  }

  claim if succeeds { result.id == id }

  :survey(survey) = @entry(@filing(id).entry).change else panic("a filing leads to its survey")
  survey
}

// A region just as it was drawn.
pub fn Record.region(self, id: RegionId) -> read Region {
  // Every region that was ever imported comes back, whatever has been entered since.
  claim never panics
  claim every entry in @entries {
    if entry.change is :survey(imported) and imported.id == id.survey {
      every drawn in imported.regions {
        if drawn.id == id.region { succeeds and identical(result, drawn) }
      }
    }
  }

  at = @filing(id.survey).regions.get(id.region) else fail Refusal.no_such_region(id)
  @survey(id.survey).regions[at]
}

// The latest registration of a survey.
pub fn Record.registration(self, id: Str) -> read Registration {
  claim every at, entry in @entries {
    if entry.registration_of(id) is some(latest)
        and registration_stands(@entries, at + 1, id)
        and succeeds {
      identical(result, latest)
    }
  }

  match @entry(@filing(id).registered_in).change {
    :survey(survey) => survey.registration
    :correction(correction) => correction.registration
    else => panic("a filing leads to a registration")
  }
}

// The correction that a revision comes to, if it's the next entry.
pub fn Record.correction(self, id: Str, take revision: Revision) -> Correction {
  // The tolerance is the survey's latest, unless a new one is given.
  claim if succeeds {
    result.survey == id
      and @registration(id) returns latest
      and identical(result.registration.tolerance, (old revision).tolerance else latest.tolerance)
  }

  Revision { landmarks, tolerance, mapping } = take revision
  latest = @registration(id).tolerance
  Correction {
    survey: id,
    registration: Registration { landmarks, tolerance: tolerance else latest, mapping },
  }
}

// The day on which a region was repaired. It's none if no mark stands, or the mark has no date.
pub fn Record.repair_date(self, id: RegionId) -> time.Date? {
  :repair(mark) = @entry(try @repairs.get(id)).change else panic("a repair leads to its mark")
  mark.date
}

// The surveys' ids in order of date, and those of one date in the order that they were imported.
pub fn Record.timeline(self) -> List<Text> {
  claim every at, first in result {
    every other_at, second in result {
      if @is_before(first, second) { at < other_at }
    }
  }

  @filings.keys().sorted_by(id => @filings[id].rank())
}

fn Filing.rank(self) -> (time.Date, Int) { (@date, @entry) }

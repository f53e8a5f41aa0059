// Takes random steps on a record, and after each one checks the rules in NOTES.md.
//
// What's expected comes from the steps and from the stains' whole-number ranges, and not from the
// library's geometry.
import ./history
import ./lineage { Lineage }
import ./record { Entry, Record }
import ./samples {
  correction, decision, entry_for, id, reopening, repair, shifted, sloppy, stain, survey_in,
}
import ./status
import ./survey { Survey }

type Year = Int where 1 <= it <= 4
type Place = Int where 0 <= it <= 8
type Length = Int where 1 <= it <= 6
type Stains = List<(Place, Length)> where it.size <= 3
type Fit = exact | off_by_100 | poor

// A u8 picks one of the regions that there are by then.
type Step =
  | survey(Year, Stains, Fit)
  | correct(u8, Fit)
  | decide(u8, u8, Bool)
  | repair(u8)
  | reopen(u8)

type Steps = List<Step> where it.size <= 20

data Drawn { name: Text, year: Int, left: Int, right: Int }

data Model {
  surveys: Map<Int, Survey> = Map(),
  regions: List<Drawn> = [],
  fits: Map<Int, Fit> = Map(),
  decisions: Map<(Text, Text), Bool> = Map(),
  repaired: Set<Text> = Set(),
}

fn with_fit(take survey: Survey, fit: Fit) -> Survey {
  survey.registration = match fit {
    :exact => shifted(0)
    :off_by_100 => shifted(100)
    :poor => sloppy()
  }

  survey
}

fn Model.pick(self, choice: u8) -> Drawn? { @regions.get(Int(choice) % max(@regions.size, 1)) }

// Returns the step's entry and whether it has to be accepted, or none if there's no region to pick.
fn Model.apply(edit self, step: Step) -> (Entry, Bool)? {
  match step {
    :survey(year, stains, fit) => {
      regions = List.filled_by(stains.size, at => {
        Drawn {
          name: "{year}/{at}",
          year,
          left: stains[at].0 * 50,
          right: (stains[at].0 + stains[at].1) * 50,
        }
      })

      outlines = regions.map(drawn => stain(id(drawn.name).region, drawn.left, drawn.right))
      survey = with_fit(survey_in(year, outlines), fit)
      is_new = not @surveys.has(year)
      if is_new {
        @surveys[year] = survey
        @fits[year] = fit
        @regions.extend(regions)
      }

      (entry_for(:survey(survey)), is_new)
    }
    :correct(choice, fit) => {
      year = (try @pick(choice)).year
      @fits[year] = fit
      registration = with_fit(@surveys[year], fit).registration
      (correction("{year}", registration), true)
    }
    :decide(first, second, is_parent) => {
      (earlier, later) = (try @pick(first), try @pick(second))
      if earlier.year < later.year { @decisions[(earlier.name, later.name)] = is_parent }
      (decision(earlier.name, later.name, is_parent), earlier.year < later.year)
    }
    :repair(choice) => {
      name = (try @pick(choice)).name
      (repair(name), @repaired.add(name))
    }
    :reopen(choice) => {
      name = (try @pick(choice)).name
      was_repaired = @repaired.has(name)
      @repaired.retain(other => other != name)
      (reopening(name), was_repaired)
    }
  }
}

// The length that two regions share. If it's above 0, it's at least a sixth of each.
fn Model.common(self, a: Drawn, b: Drawn) -> Int {
  shift = 100 * (Int(@fits[a.year] == :off_by_100) - Int(@fits[b.year] == :off_by_100))
  min(a.right, b.right + shift) - max(a.left, b.left + shift)
}

// Whether two regions are well aligned, and over half of one is on the other.
fn Model.clearly_overlap(self, a: Drawn, b: Drawn) -> Bool {
  if @fits[a.year] == :poor or @fits[b.year] == :poor { return false }
  @common(a, b) * 10 >= 6 * min(a.right - a.left, b.right - b.left)
}

// Whether links of any standing lead from one region to the other.
fn is_raised(lineage: Lineage, from: Size, to: Size) -> Bool {
  lineage.outgoing[from].any(link => link.later == to or is_raised(lineage, link.later, to))
}

fn expect_links(model: Model, lineage: Lineage) {
  for parent in model.regions {
    for child in model.regions {
      (earlier, later) = (lineage.find(id(parent.name)), lineage.find(id(child.name)))
      links = lineage.incoming[later].filter(link => link.earlier == earlier)
      expect links.size <= 1
        and links == lineage.outgoing[earlier].filter(link => link.later == later)
      is_parent = lineage.parents(later).has(earlier)
      expect history.ancestors(lineage, later).has(earlier)
        == history.descendants(lineage, earlier).has(later)
      if model.decisions.get((parent.name, child.name)) is some(decided) {
        expect is_parent == decided
        continue
      }

      if is_parent {
        expect parent.year < child.year and model.clearly_overlap(parent, child)
      }

      // No piece of a split or a merge is overlooked: it's linked, or it waits.
      is_next = parent.year < child.year
        and not model.fits.any((year, _) => parent.year < year < child.year)
      if is_next and model.clearly_overlap(parent, child) { expect links.size == 1 }

      // Nor is damage from any earlier survey, however that was aligned.
      if parent.year < child.year and model.common(parent, child) > 0 {
        expect is_raised(lineage, earlier, later)
      }
    }
  }
}

fn expect_rules(model: Model, record: Record) {
  for year, survey in model.surveys { expect record.survey("{year}") == survey }
  lineage = Lineage.of(record)
  expect_links(model, lineage)
  for drawn in model.regions {
    region = lineage.find(id(drawn.name))
    expect (status.fate(lineage, region) is :repaired(_))
      == (model.repaired.has(drawn.name) and lineage.children(region).is_empty())
  }
}

test "the rules hold after every step" (first: Stains, second: Stains, steps: Steps) {
  set_time_limit(120s)
  var model = Model {}, record = Record.new()
  opening: List<Step> = [:survey(1, first, :exact), :survey(3, second, :exact)]
  for step in opening + steps {
    (entry, is_allowed) = model.apply(step) else continue
    before = copy record
    if is_allowed { record.add(entry) } else { expect record.add(entry) fails _ }
    expect record.entries == if is_allowed { before.entries + [entry] } else { before.entries }
    if step is :repair(_) {
      expect Lineage.of(record).links() == Lineage.of(before).links()
    }

    expect_rules(model, record)
  }
}

// lineage ARCHIVE COMMAND
//
// The command that drives the library. It reads its input, makes one call and prints the answer.
import cli
import io
import json { Json }
import system
import time
import ./archive
import ./geometry { Point }
import ./lineage { Lineage }
import ./record { Change, Decision, Entry, Mark, Record, Redating, Repair }
import ./registration { Revision }
import ./report
import ./spot { Spot }
import ./survey { Name, RegionId, Survey }

// Follows damaged areas of an artwork through treatments, splits and merges.
data Options {
  archive: cli.File,  // the file that holds one object's record
  command: Command,
}

type Command =
  | import_survey(file: cli.File, Signature)  // add a survey from a JSON file
  | register(survey: Text, file: cli.File, Signature)  // correct a survey's registration
  | redate(survey: Text, date: time.Date, Signature)  // correct a survey's date
  | accept(earlier: RegionId, later: RegionId, Signature)  // make one region another's parent
  | reject(earlier: RegionId, later: RegionId, Signature)  // rule that it isn't
  | repair(region: RegionId, Signature, Repairing)  // mark a region repaired
  | reopen(region: RegionId, Signature)  // take that mark back
  | original(name: Text)  // print SURVEY or SURVEY/REGION as drawn
  | status(survey: Text?, View)  // show what became of each region, in one survey or all
  | pending(View)  // list poorly aligned surveys, and the links that wait for a decision
  | landmarks(survey: Text, View)  // show each landmark's miss, and what would mend a poor fit
  | history(region: RegionId, View)  // show a region's ancestors and descendants
  | trace_spot(x: F64, y: F64, Trace, View)  // follow a spot back through its treatments
  | log(View)  // list the record's entries

data Signature {
  by: Name,     // who is making this entry
  note: Text?,  // why, or what was done
}

data Repairing {
  date: time.Date?,  // the day of the repair, such as 2010-09-14
}

data View {
  as_of: Int?,  // answer as the record stood after this entry
}

data Trace {
  image: Text?,  // take X and Y from this survey's image, and not the shared coordinates
}

Options is cli.Cli { archive as "ARCHIVE", command as "COMMAND" }
Command is cli.Cli { import_survey as "import", trace_spot as "trace" }
Signature is cli.Cli { by as "--by NAME" }
Repairing is cli.Cli { date as "--date DATE" }
View is cli.Cli { as_of as "--as-of ENTRY" }
Trace is cli.Cli { image as "--in SURVEY" }

// The archive is only ever written by adding an entry.
claim never uses files except [files.read, archive.append_with]

data BadInput { file: Text, reason: Text }

BadInput is Shown {
  fn text(self) -> Text { "{@file}: {@reason}" }
}

// A misspelled field is refused, since skipping it would leave something out of the record.
fn read_json<T: Json + Owned>(file: cli.File) -> T {
  contents = io.read(file.path())
  json.decode_strict<T>(contents) catch e { fail BadInput { file: file.text(), reason: "{e}" } }
}

// Signs, saves and reports a change, which may depend on the record as it then stands.
fn add_with<E>(
  path: Path,
  signature: Signature,
  change_for: readonly fn(Record) -> Change fails E,
) -> Text {
  now = Clock.now()
  report.latest_entry(archive.append_with(path, record => {
    Entry { at: now, by: signature.by, note: signature.note, change: change_for(record) }
  }))
}

fn add(path: Path, signature: Signature, change: Change) -> Text {
  add_with(path, signature, _ => change)
}

fn load(path: Path, view: View) -> Record {
  record = archive.load(path)
  if view.as_of is some(number) { record.as_of(number) } else { record }
}

fn original(record: Record, name: Str) -> Text {
  if RegionId.read(name) is some(id) { return report.json_line(record.region(id)) }
  report.json_line(record.survey(name))
}

fn trace_spot(lineage: Lineage, point: Point, image: Text?) -> Text {
  spot = if image is some(id) { Spot.in_image(lineage.stage(id), point) } else { Spot.at(point) }
  report.spot_history(lineage, spot)
}

fn run(options: Options) -> Text {
  path = options.archive.path()
  match options.command {
    :import_survey(file, signature) => add(path, signature, :survey(read_json<Survey>(file)))
    :register(survey, file, signature) => {
      revision = read_json<Revision>(file)
      add_with(path, signature, record => :correction(record.correction(survey, revision)))
    }
    :redate(survey, date, signature) => add(path, signature, :redating(Redating { survey, date }))
    :accept(earlier, later, signature) => {
      add(path, signature, :decision(Decision { earlier, later, is_parent: true }))
    }
    :reject(earlier, later, signature) => {
      add(path, signature, :decision(Decision { earlier, later, is_parent: false }))
    }
    :repair(region, signature, Repairing { date }) => {
      add(path, signature, :repair(Repair { region, date }))
    }
    :reopen(region, signature) => add(path, signature, :reopening(Mark { region }))
    :original(name) => original(archive.load(path), name)
    :status(survey, view) => report.surveys(Lineage.of(load(path, view)), survey)
    :pending(view) => report.pending(Lineage.of(load(path, view)))
    :landmarks(survey, view) => report.landmarks(load(path, view), survey)
    :history(id, view) => {
      lineage = Lineage.of(load(path, view))
      report.region_history(lineage, lineage.find(id))
    }
    :trace_spot(x, y, Trace { image }, view) => {
      trace_spot(Lineage.of(load(path, view)), Point { x, y }, image)
    }
    :log(view) => report.log(load(path, view))
  }
}

fn report_error(message: Str) -> u8 { io.report(1, "lineage: {system.unquoted_line(message)}") }

fn main() -> u8 {
  options = cli.read<Options>("lineage") catch e { return cli.report(e) }
  output = run(options) catch e { return report_error("{e}") }
  io.with_stdout(print => print(output)) catch e {
    return report_error("the command was carried out, but its output was lost: {e}")
  }

  0
}

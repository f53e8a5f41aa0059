// Words the library's answers for a person at a terminal.
import printf
import time
import ./record { Change, EntryNumber, Record }

// Names and notes come from other people's files, so they mustn't be able to drive the terminal.
fn page(lines: [Text]) -> Text {
  lines.map(line => printf.replace_control_chars(line) + "\n").join("")
}

pub fn log(record: Record) -> Text {
  page(List.filled_by(record.entries.size, at => entry_line(record, at + 1)))
}

// What a command that has just added an entry prints.
pub fn latest_entry(record: Record) -> Text { page([entry_line(record, record.entries.size)]) }

fn entry_line(record: Record, number: EntryNumber) -> Text {
  entry = record.entry(number)
  note = entry.note.map(text => ": {text}") else ""
  "#{number} {time.date(entry.at)} {entry.by} {change_text(entry.change)}{note}"
}

fn change_text(change: Change) -> Text {
  match change {
    :survey(survey) => "imported {survey.id} ({survey.regions.size.with_noun("region", "regions")})"
    :correction(correction) => "corrected the registration of {correction.survey}"
  }
}

// Keeps a record in a file, with one line of JSON for each entry.
import io
import json { Json }
import ./record { Entry, Record }

// The number shows up a line that has been lost, repeated or moved.
data Line { number: Int, entry: Entry }

Line is Json { is_saved = true }

pub data Damaged { entry: Int, reason: Text }

pub Damaged is Shown {
  fn text(self) -> Text { "the archive is damaged at entry {@entry}: {@reason}" }
}

pub fn load(path: Path) -> Record { parse(io.read(path)) }

// Adds an entry, and returns the record that now ends with it. The file is made if it's missing.
// Runs take turns, and a crash leaves the file either as it was or with the whole entry.
pub fn append(path: Path, entry: Entry) -> Record { append_with(path, _ => entry) }

// The same, for an entry that depends on the record. No other run's entry can come in between.
pub fn append_with<E>(path: Path, next_entry: readonly fn(Record) -> Entry fails E) -> Record {
  var record = Record.new()
  io.update(path, contents => {
    saved = contents else []
    record = parse(saved)
    entry = next_entry(record)
    record.add(entry)
    with_line(saved, json.encode(Line { number: record.entries.size, entry }))
  })

  record
}

fn with_line(saved: [u8], line: Str) -> List<u8> {
  // Every byte that was saved stays where it was.
  claim result.size > saved.size and result[..saved.size] == saved

  var contents = copy saved
  if saved.last() is some(last) and last != '\n' { contents.push('\n') }
  contents.extend(line)
  contents.push('\n')
  contents
}

fn parse(saved: [u8]) -> Record {
  var record = Record.new()
  for text in saved.split('\n') {
    if text.trim().is_empty() { continue }
    number = record.entries.size + 1
    line = json.decode_saved<Line>(text) catch e { fail Damaged { entry: number, reason: "{e}" } }
    if line.number != number {
      fail Damaged { entry: number, reason: "its line is numbered {line.number}" }
    }

    record.add(line.entry) catch e { fail Damaged { entry: number, reason: "{e}" } }
  }

  record
}

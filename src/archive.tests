import system { FakeDisk }
import ./geometry { Point }
import ./lineage { Lineage }
import ./samples { entry_for, stain, survey_in }

fn reread(entry: Entry) -> Record { parse(with_line([], json.encode(Line { number: 1, entry }))) }

test "an appended entry is loaded again" with Fs, Disk, FileInfo, FileControl = FakeDisk.new() {
  entries = [2001, 2002].map(year => entry_for(:survey(survey_in(year, [stain("a", 0, 100)]))))
  expect append("art", entries[0]).entries == entries[..1]
  expect append("art", entries[1]).entries == entries
  expect load("art").entries == entries
}

test "an outline is saved bit for bit, with its note" (x: F64, y: F64, note: Text?) {
  var region = stain("a", 0, 100)
  region.note = note
  for point in [Point { x, y }, Point { x: x / 3e5, y: -0.0 }] {
    if point.x.abs() < 1e6 and point.y.abs() < 1e6 { region.outline.push(point) }
  }

  entry = entry_for(:survey(survey_in(2001, [region])))
  record = reread(entry)
  expect record.entries == [entry]
  expect record.survey("2001").regions[0].outline.map(point => (point.x.bits(), point.y.bits()))
    == region.outline.map(point => (point.x.bits(), point.y.bits()))
}

test "a changed byte is either reported as damage or gives a usable record" (at: u16, byte: u8) {
  entry = entry_for(:survey(survey_in(2001, [stain("a", 0, 100)])))
  var saved = with_line([], json.encode(Line { number: 1, entry }))
  saved[Int(at) % saved.size] = byte
  record = parse(saved) catch _ { return }
  expect Lineage.of(record).nodes.size == 1
}

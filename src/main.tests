// Runs the real main on a simulated machine, for the tests in commands/.
import time
import server/scenarios { CommandResult, read_file, run_command, write_file }
import ./registration { Registration }
import ./samples { shifted, sloppy, stain, survey_in }
import ./survey { Region }

pub fn with_no_archive(scene: fn()) { scenarios.run(main, autostart: false, scene) }

// Starts with an archive of one survey a year.
pub fn with_surveys(first_year: Int, surveys: [List<Region>], scene: fn()) {
  with_no_archive(() => {
    for at, regions in surveys { _ = import_survey(survey_in(first_year + at, regions)) }
    scene()
  })
}

// Starts with an archive of one survey, and with files for more.
pub fn with_tool(scene: fn()) {
  with_no_archive(() => {
    write_file("2001.json", json.encode(survey_in(2001, [
      stain("a", 0, 300),
      stain("b", 500, 600),
    ])))
    write_file("2002.json", json.encode(survey_in(2002, [
      stain("l", 0, 100),
      stain("r", 200, 300),
    ])))
    write_file("2003.json", json.encode(survey_in(2003, [
      stain("m", 0, 300),
      stain("n", 560, 660),
    ])))
    write_file("good.json", json.encode(shifted(0)))
    write_file("sloppy.json", json.encode(sloppy()))
    _ = lineage("import 2001.json --by Ana")
    scene()
  })
}

// What a command that has to succeed prints, with TODAY for the date and no last newline.
pub fn lineage(arguments: Str) -> Text {
  result = run_command("art {arguments}")
  expect result.stderr == "" and result.exit_code == 0
  result.stdout.replace("{time.date(Clock.now())}", "TODAY").trim_end()
}

// Each of these four leaves its input in the file "in", and returns what was printed.
pub fn import_survey(survey: Survey) -> Text { import_json(json.encode(survey)) }

pub fn import_json(text: Str) -> Text {
  write_file("in", text)
  lineage("import in --by Ana")
}

pub fn register(survey: Str, registration: Registration) -> Text {
  register_json(survey, json.encode(registration))
}

pub fn register_json(survey: Str, text: Str) -> Text {
  write_file("in", text)
  lineage("register {survey} in --by Ana")
}

// The JSON of a value whose tolerance is 2, with another in its place or with none.
pub fn json_with_tolerance<T: Json>(value: T, tolerance: F64?) -> Text {
  field = tolerance.map(figure => ",\"tolerance\":{figure}") else ""
  json.encode(value).replace(`,"tolerance":2`, field)
}

pub fn expect_refusal(arguments: Str, message: Str) {
  before = read_file("art")
  expect run_command("art {arguments}")
    == CommandResult { exit_code: 1, stderr: "lineage: {message}\n" }
  expect read_file("art") == before
}

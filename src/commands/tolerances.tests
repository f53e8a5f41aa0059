// What a correction does to a survey's tolerance.
import server/scenarios { check_concurrent, read_file, run_command, write_file }
import /src/main {
  import_json, json_with_tolerance, lineage, register_json, with_no_archive, with_surveys,
  with_tool,
}
import /src/registration { Mapping, Registration }
import /src/samples { correction, grid, shifted, sloppy, stain, survey_in }

type Year = Int where 2001 <= it <= 2002
type Quarters = Int where 1 <= it <= 12
type Step = survey(Quarters?) | correction(Quarters?, Mapping?) | new_date(Year) | repair
type Steps = List<(Year, Step)> where it.size <= 8

test "a correction with no tolerance keeps the survey's own" with scenarios {
  var survey = survey_in(2010, [stain("p", 100, 160)])
  survey.registration.landmarks[0].shared.x = 1.0
  with_surveys(2000, [copy survey.regions], () => {
    _ = import_json(json_with_tolerance(survey, 0.2))
    expect register_json("2010", json_with_tolerance(survey.registration, none)) == """
      #3 TODAY Ana corrected the registration of 2010
        alignment is poor: error 1.00, tolerance 0.2
      """
    expect lineage("pending").contains("2000/p -> 2010/p: waits, as the alignment is poor")
    expect read_file("art") is some(saved) and saved.lines()[2].contains(`"tolerance":0.2`)
  })
}

test "a correction that's already recorded keeps its tolerance" with scenarios {
  var survey = survey_in(2010, [stain("p", 100, 160)])
  survey.registration.landmarks[0].shared.x = 1.0
  recorded = correction("2010", survey.registration)
  with_surveys(2000, [copy survey.regions], () => {
    _ = import_json(json_with_tolerance(survey, 0.2))
    saved = read_file("art") else panic("it was imported")
    entry = json_with_tolerance(recorded, each(some(2.0), none))
    write_file("art", saved + `{"number":3,"entry":` + entry + "}\n")
    expect lineage("status 2010") == """
      2010 (2010-01-01)
        alignment is good: error 1.00, tolerance 2
        2010/p (stain): continues 2000/p; current
      """
  })
}

test "a survey's tolerance changes only when a new one is given" (steps: Steps) with scenarios {
  with_no_archive(() => {
    var tolerances = Map<Int, F64>()
    opening: List<(Year, Step)> = [(2001, :survey(1))]
    for (year, step) in opening + steps {
      var given: F64? = none
      arguments = match step {
        :survey(quarters) => {
          given = quarters.map(count => F64(count) / 4.0)
          write_file("in", json_with_tolerance(survey_in(year, [stain("a", 0, 100)]), given))
          "import in"
        }
        :correction(quarters, mapping) => {
          given = quarters.map(count => F64(count) / 4.0)
          write_file("in", json_with_tolerance(Registration { ..grid(0), mapping }, given))
          "register {year} in"
        }
        :new_date(other) => "redate {year} {other}-06-01"
        :repair => "repair {year}/a"
      }

      if run_command("art {arguments} --by Ana").exit_code == 0 {
        tolerances[year] = given else tolerances.get(year) else 2.0
      } else {
        expect step is :repair or tolerances.has(year) == (step is :survey(_))
      }

      for id, tolerance in tolerances {
        expect lineage("status {id}").lines()[1].ends_with(", tolerance {tolerance}")
      }
    }
  })
}

test "a correction with no tolerance doesn't undo one that's given at the same time"
    with scenarios {
  with_tool(() => {
    write_file("plain", json_with_tolerance(sloppy(), none))
    write_file("strict", json_with_tolerance(shifted(0), 0.2))
    check_concurrent(
      "art register 2001 plain --by Ana",
      "art register 2001 strict --by Ben",
      reads: ["art log", "art status"],
    )
  })
}

// What the archive keeps and gives back, despite refusals, damage, failures and other runs.
import json
import server/scenarios {
  check_all_or_nothing, check_concurrent, read_file, run_command, write_file,
}
import /src/main {
  expect_refusal, import_json, import_survey, json_with_tolerance, lineage, register, with_surveys,
  with_tool,
}
import /src/samples { shifted, sloppy, stain, survey_in }
import /src/survey { Region, Survey }

table Concurrent | arguments: Str {
  second         | "art import 2002.json --by Ana"
  third          | "art import 2003.json --by Ben"
  register       | "art register 2001 sloppy.json --by Cy"
  repair         | "art repair 2001/a --by Di"
  log            | "art log"
}

test "each change is logged, and only adds to the file" with scenarios {
  with_tool(() => {
    before = read_file("art") else panic("it was imported")
    _ = lineage("register 2001 sloppy.json --by Ben --note rechecked")
    expect lineage("log") == """
      #1 TODAY Ana imported 2001 (2 regions)
      #2 TODAY Ben corrected the registration of 2001: rechecked
      """
    expect lineage("log --as-of 1") == "#1 TODAY Ana imported 2001 (2 regions)"
    expect read_file("art") is some(after) and after.starts_with(before)
  })
}

test "the log keeps the entries that later ones took back" with scenarios {
  with_surveys(2000, [[stain("a", 10, 110)]], () => {
    _ = import_survey(survey_in(2010, [stain("a", 70, 170)]))
    for verdict in ["accept", "reject"] { _ = lineage("{verdict} 2000/a 2010/a --by Ana") }
    _ = lineage("repair 2000/a --date 2005-06-01 --by Ana")
    _ = lineage("reopen 2000/a --by Ana")
    _ = register("2010", shifted(60))
    expect lineage("log") == """
      #1 TODAY Ana imported 2000 (1 region)
      #2 TODAY Ana imported 2010 (1 region)
      #3 TODAY Ana accepted 2000/a -> 2010/a
      #4 TODAY Ana rejected 2000/a -> 2010/a
      #5 TODAY Ana marked 2000/a repaired on 2005-06-01
      #6 TODAY Ana took back the repair of 2000/a
      #7 TODAY Ana corrected the registration of 2010
      """
  })
}

test "an outline comes back as drawn after a correction" with scenarios {
  with_tool(() => {
    region =
      `{"id":"c/1","kind":"Riß","outline":[[0.1,7],[33.333333333333336,-2.5],[9,80],[0.1,7]]}`
    survey = json.encode(survey_in(2005, [])).replace(`"regions":[]`, "\"regions\":[{region}]")
    _ = import_json(survey)
    _ = register("2005", sloppy())
    expect lineage("original 2005/c/1") == region
    expect lineage("original 2005") == survey
  })
}

test "an original's note can't drive the terminal" with scenarios {
  with_tool(() => {
    region = Region { ..stain("a", 0, 9), note: "\u{9b}2J\u{202e}ß" }
    _ = import_survey(survey_in(2005, [region]))
    expect lineage("original 2005/a").ends_with(`"note":"\u009b2J\u202eß"}`)
  })
}

test "no command prints an unsafe character, and an original loses none" with scenarios {
  var text = "a\\"
  for code in 0..=0x10ffff {
    if Char.of(u32(code)) is some(c) and c.is_unsafe_to_print() { text.push_char(c) }
  }

  region = Region { ..stain(text, 0, 300), kind: text, note: text }
  var survey = Survey { ..survey_in(2005, [region]), image: text, treatment: text }
  survey.registration.landmarks[0].name = text
  with_tool(() => {
    var printed = import_survey(survey) + import_survey(Survey { ..survey, id: text })
    refusal = run_command("art import in --by Ana").stderr  // That file still has the second.
    printed += refusal.replace("\t", " ")  // A refusal keeps its tabs, which do no harm.
    for question in ["status", "pending", "history 2001/a", "trace 5 5", "log", "original 2005"] {
      printed += lineage(question)
    }

    printed += lineage("landmarks 2005")
    expect printed.char_list().filter(c => c.is_unsafe_to_print() and c != '\n') == []
    expect json.decode_strict<Survey>(lineage("original 2005")) == survey
  })
}

test "a refusal says why, and changes nothing" with scenarios {
  with_tool(() => {
    expect_refusal("import 2001.json --by Ana", "there is already a survey 2001")
    expect_refusal("import x --by Ana", "\"x\": no such file or folder")
    expect_refusal("register 1999 good.json --by Ana", "there is no survey 1999")
    expect_refusal("original 2001/z", "there is no region 2001/z")
    expect_refusal("log --as-of 7", "there is no entry 7")
    write_file("typo", `{"landmarks":[],"tolerence":1}`)
    expect_refusal(
      "register 2001 typo --by Ana",
      "typo: line 1: tolerence isn't allowed here. Did you mean tolerance?",
    )
    write_file(
      "null",
      json_with_tolerance(shifted(0), 1.0).replace(`"tolerance":1`, `"tolerance":null`),
    )
    expect run_command("art register 2001 null --by Ana").exit_code == 1
    expect run_command("art import 2002.json").exit_code == 2
  })
}

test "a damaged archive is reported, and isn't written over" with scenarios {
  with_tool(() => {
    saved = read_file("art") else panic("it was imported")
    write_file("art", saved + saved)
    expect_refusal(
      "import 2002.json --by Ana",
      "the archive is damaged at entry 2: its line is numbered 1",
    )

    write_file("art", saved.first_bytes(40))
    expect run_command("art import 2002.json --by Ana").stderr.contains("damaged at entry 1")
    expect read_file("art") == saved.first_bytes(40)

    write_file("art", saved.trim_end())  // An editor may drop the last newline, which does no harm.
    _ = lineage("import 2002.json --by Ana")
    expect lineage("log").lines().size == 2
  })
}

test "an archive that has lost a line from its middle takes no more entries" with scenarios {
  with_surveys(2000, [[stain("a", 10, 110)], [stain("a", 70, 170)]], () => {
    for verdict in ["accept", "reject"] { _ = lineage("{verdict} 2000/a 2001/a --by Ana") }
    saved = read_file("art") else panic("it was imported")
    write_file("art", saved.replace("{saved.lines()[2]}\n", ""))
    expect_refusal(
      "repair 2000/a --by Ana",
      "the archive is damaged at entry 3: its line is numbered 4",
    )
  })
}

test "two commands at once act as if one ran after the other" (
  first: Concurrent,
  second: Concurrent,
) with scenarios {
  with_tool(() => check_concurrent(first.arguments, second.arguments, reads: ["art log"]))
}

test "whatever fails, an entry is added whole or not at all" with scenarios {
  with_tool(() => check_all_or_nothing("art import 2002.json --by Ana", reads: ["art log"]))
}

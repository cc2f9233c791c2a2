import tasks
import server/scenarios { CommandResult, remove_file, run_command, wait, write_file }
import ./helpers {
  folder_of, hold_lock, import_lines, page_file, text_of, version_file, with_election,
}
import ./tampering { Damage, replace_in }

const provo = "Utah/Provo"
const west = "Utah/Provo/West"

fn with_corrected_report(scene: fn()) {
  with_election(() => {
    expect import_lines(["Utah,Provo,West,1,final,7,2"]).exit_code == 0
    expect import_lines(["Utah,Provo,West,2,final,2,7"]).exit_code == 0
    scene()
  })
}

fn expect_fault(message: Str) {
  expect run_command("audit site") == CommandResult { exit_code: 3, stderr: "totals: {message}\n" }
}

test "a sound site passes" with scenarios {
  with_corrected_report(() => {
    expect run_command("audit site") == CommandResult {
      stdout: "10 regions and 18 versions add up, with 0 climbing and 0 unfinished imports\n",
    }
  })
}

// The other tests rely on these counts to say that a site has settled.
test "a change that's on its way is counted" with scenarios {
  (held, counts) = each(
    (provo, "11 versions add up, with 1 climbing"),
    ("", "13 versions add up, with 1 climbing"),
  )
  with_election(() => {
    _ = tasks.all(
      () => hold_lock(folder_of(held)),
      () => import_lines(["Utah,Provo,West,1,final,7,2"]),
      () => {
        wait(500ms)
        expect run_command("audit site").stdout
          == "10 regions and {counts} and 1 unfinished import\n"
      },
    )
  })
}

test "a page that leaves out a child is found" with scenarios {
  with_corrected_report(() => {
    write_file(
      version_file(provo, 0),
      `{"region":{"names":["Utah","Provo"]},"version":0,"candidates":["Ada","Bo"],`
        + `"total":{"electorate":0,"outstanding":0,"votes":[0,0]},"rows":{}}`,
    )
    expect_fault("version 0 of Utah/Provo doesn't have a row for each child")
  })
}

test "a page that adds up, but not to what it names, is found" with scenarios {
  with_corrected_report(() => {
    replace_in(version_file(provo, 1), "[7,2]", "[8,1]")
    expect_fault("version 1 of Utah/Provo doesn't match version 1 of West")

    shown = run_command("show site --version 1 --depth 2")
    expect shown.exit_code == 3
    expect shown.stderr == "totals: Utah/Provo has no version 1 that matches its parent's row\n"
  })
}

test "a revision that went back or stood still is found" with scenarios {
  with_corrected_report(() => {
    replace_in(page_file(west), `"revision":2`, `"revision":` + each("0", "1"))
    expect_fault("version 2 of Utah/Provo/West has no higher revision than the version before it")
  })
}

test "a row that went back is found" with scenarios {
  with_corrected_report(() => {
    first = text_of(version_file(provo, 0))
    write_file(
      page_file(provo),
      first.replace(`"version":0,"candidates"`, `"version":2,"candidates"`),
    )
    expect_fault("version 2 of Utah/Provo went back to an older West")
  })
}

test "a lost or misplaced version is found" with scenarios {
  with_corrected_report(() => {
    write_file(version_file(provo, 1), text_of(version_file(provo, 0)))
    expect_fault("version 0 of Utah/Provo is filed as 1")
    write_file(version_file(provo, 1), text_of(version_file("", 1)))
    expect_fault("a page of Nation is filed under Utah/Provo")
    remove_file(version_file(provo, 1))
    expect_fault("{version_file(provo, 1)}: no such file or folder")
  })
}

test "a page that gives its votes to other candidates is found" with scenarios {
  with_corrected_report(() => {
    Damage.other_candidates.inflict(provo)
    expect_fault("version 2 of Utah/Provo doesn't have the nation's candidates")

    shown = run_command("show site --depth 2")
    expect shown.exit_code == 3 and not shown.stdout.contains("Ada leads")
    expect shown.stderr == "totals: Utah/Provo has no version 2 that matches its parent's row\n"
  })
}

// No other page repeats a report's revision or status, so a change to those can pass for the truth.
test "any one number or name that's changed in any page is found" with scenarios {
  set_time_limit(10m)
  run_as_written()
  region = each("", "Utah", provo, west)
  file = each(version_file(region, 0), version_file(region, 1), page_file(region))
  with_corrected_report(() => {
    sound = text_of(file)
    for at in 0..sound.cut_text(`"report"`).0.size {
      // Only names have capitals.
      other = match sound[at] {
        '0'..='8' => "9"
        '9' => "0"
        'A'..='Y' => "Z"
        else => continue
      }

      write_file(file, sound[..at] + other + sound[at + 1..])
      expect run_command("audit site").exit_code == 3
    }
  })
}

// West's versions 1 to 4 each bring one of these contents. The last two leave its total as it was.
fn with_dispute(scene: fn()) {
  with_election(() => {
    expect import_lines([
      "Utah,Provo,West,1,final,7,2", "Utah,Provo,West,1,final,2,7", "Utah,Provo,West,1,final,3,3",
      "Utah,Provo,West,1,final,4,4",
    ]).exit_code == 4
    expect run_command("audit site").exit_code == 0
    scene()
  })
}

fn rivals_json(votes: [Str]) -> Text {
  reports = votes.map(each => `{"revision":1,"status":"final","votes":[` + each + "]}")
  `"rivals":[` + reports.join(",") + "]"
}

const west_rivals: [Str] = ["2,7", "3,3", "4,4"]

test "a content that's dropped, altered, moved or doubled is found" with scenarios {
  rivals: List<Str> = each(
    ["2,7", "3,3"],
    ["2,7", "4,4"],
    ["2,7"],
    ["2,7", "3,4", "4,4"],
    ["3,3", "2,7", "4,4"],
    ["2,7", "4,4", "3,3"],
    ["2,7", "3,3", "3,3"],
    ["2,7", "3,3", "4,4", "5,4"],
  )
  with_dispute(() => {
    replace_in(page_file(west), rivals_json(west_rivals), rivals_json(rivals))
    expect_fault("version 4 of Utah/Provo/West has no higher revision than the version before it")
  })
}

test "a first content that's altered is found" with scenarios {
  with_dispute(() => {
    replace_in(page_file(west), "[7,2]", "[6,2]")
    expect_fault("version 4 of Utah/Provo/West has no higher revision than the version before it")
  })
}

test "a higher revision that doesn't settle the dispute is found" with scenarios {
  with_dispute(() => {
    replace_in(page_file(west), `"revision":1`, `"revision":2`)
    expect_fault("version 4 of Utah/Provo/West is disputed as soon as its revision begins")
  })
}

test "a disputed page that breaks the rules for counting is never shown" with scenarios {
  (sound, damaged): (Text, Text) = each(
    (`,"disputed":1`, ""),
    (`"disputed":1`, `"disputed":2`),
    (`"outstanding":5`, `"outstanding":4`),
    (`"outstanding":5`, `"outstanding":6`),
    (`"outstanding":5,"votes":[2,2]`, `"outstanding":4,"votes":[3,2]`),
    (`"outstanding":5,"votes":[2,2]`, `"outstanding":6,"votes":[1,2]`),
    (`"final","votes":[4,4]`, `"partial","votes":[4,4]`),
    (`1,"status":"final","votes":[4,4]`, `2,"status":"final","votes":[4,4]`),
    ("[4,4]", "[4]"),
    ("[4,4]", "[7,2]"),
    (rivals_json(west_rivals), rivals_json([])),
    (",{rivals_json(west_rivals)}", ""),
  )
  with_dispute(() => {
    replace_in(page_file(west), sound, damaged)
    result = run_command(each("audit site", "show site Utah/Provo/West"))
    expect result.exit_code == 3 and result.stdout == ""
    expect result.stderr.starts_with("totals: a page of Utah/Provo/West is damaged: ")
  })
}

test "a parent's count of disputes has to match its rows, and they their children" with scenarios {
  count = each("", `,"disputed":2`)
  with_dispute(() => {
    file = page_file(provo)
    sound = text_of(file)
    write_file(file, sound.replace(`,"disputed":1},"rows"`, count + `},"rows"`))
    expect run_command("audit site").stderr.starts_with("totals: a page of Utah/Provo is damaged: ")
    write_file(file, sound.replace(`,"disputed":1`, count))
    expect_fault("version 1 of Utah/Provo doesn't match version 4 of West")
  })
}

test "a dispute that's counted where there's none is found" with scenarios {
  file = version_file(west, each(0, 1))
  with_dispute(() => {
    replace_in(file, `]},"rows"`, `],"disputed":1},"rows"`)
    result = run_command("audit site")
    expect result.exit_code == 3
    expect result.stderr.starts_with("totals: a page of Utah/Provo/West is damaged: ")
  })
}

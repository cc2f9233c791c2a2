import system
import tasks
import server/scenarios { CommandResult, read_file, remove_file, run_command, wait, write_file }
import ./helpers { hold_lock, import_lines, with_election }

const provo = "site/nation/regions/Utah/regions/Provo"

fn with_corrected_report(scene: fn()) {
  with_election(() => {
    expect import_lines(["Utah,Provo,West,1,final,7,2"]).exit_code == 0
    expect import_lines(["Utah,Provo,West,2,final,2,7"]).exit_code == 0
    scene()
  })
}

fn contents(file: Str) -> Text { read_file(file) else panic("{file} was published") }

fn expect_fault(message: Str) {
  expect run_command("audit site") == CommandResult { exit_code: 3, stderr: "totals: {message}\n" }
}

test "a sound site passes" with scenarios {
  with_corrected_report(() => {
    expect run_command("audit site") == CommandResult {
      stdout: "10 regions and 18 versions add up, with 0 climbing and 0 unfinished imports\n",
    }
  })
}

// The other tests rely on these counts to say that a site has settled.
test "a change that's on its way is counted" with scenarios {
  (held, counts) = each(
    (provo, "11 versions add up, with 1 climbing"),
    ("site/nation", "13 versions add up, with 1 climbing"),
  )
  with_election(() => {
    _ = tasks.all(
      () => hold_lock(system.any_path(held)),
      () => import_lines(["Utah,Provo,West,1,final,7,2"]),
      () => {
        wait(500ms)
        expect run_command("audit site").stdout
          == "10 regions and {counts} and 1 unfinished import\n"
      },
    )
  })
}

test "a page that leaves out a child is found" with scenarios {
  with_corrected_report(() => {
    write_file(
      "{provo}/version-0.json",
      `{"region":{"names":["Utah","Provo"]},"version":0,"candidates":["Ada","Bo"],`
        + `"total":{"electorate":0,"outstanding":0,"votes":[0,0]},"rows":{}}`,
    )
    expect_fault("version 0 of Utah/Provo doesn't have a row for each child")
  })
}

test "a page that adds up, but not to what it names, is found" with scenarios {
  with_corrected_report(() => {
    write_file(
      "{provo}/version-1.json",
      contents("{provo}/version-1.json").replace("[7,2]", "[8,1]"),
    )
    expect_fault("version 1 of Utah/Provo doesn't match version 1 of West")

    shown = run_command("show site --version 1 --depth 2")
    expect shown.exit_code == 3
    expect shown.stderr == "totals: Utah/Provo has no version 1 that matches its parent's row\n"
  })
}

test "a revision that went back or stood still is found" with scenarios {
  with_corrected_report(() => {
    file = "{provo}/regions/West/page.json"
    write_file(file, contents(file).replace(`"revision":2`, `"revision":` + each("0", "1")))
    expect_fault("version 2 of Utah/Provo/West has no higher revision than the version before it")
  })
}

test "a row that went back is found" with scenarios {
  with_corrected_report(() => {
    first = contents("{provo}/version-0.json")
    write_file(
      "{provo}/page.json",
      first.replace(`"version":0,"candidates"`, `"version":2,"candidates"`),
    )
    expect_fault("version 2 of Utah/Provo went back to an older West")
  })
}

test "a lost or misplaced version is found" with scenarios {
  with_corrected_report(() => {
    write_file("{provo}/version-1.json", contents("{provo}/version-0.json"))
    expect_fault("version 0 of Utah/Provo is filed as 1")
    write_file("{provo}/version-1.json", contents("site/nation/version-1.json"))
    expect_fault("a page of Nation is filed under Utah/Provo")
    remove_file("{provo}/version-1.json")
    expect_fault("{provo}/version-1.json: no such file or folder")
  })
}

test "a page that gives its votes to other candidates is found" with scenarios {
  with_corrected_report(() => {
    file = "{provo}/page.json"
    write_file(file, contents(file).replace(`["Ada","Bo"]`, `["Bo","Ada"]`))
    expect_fault("version 2 of Utah/Provo doesn't have the nation's candidates")

    shown = run_command("show site --depth 2")
    expect shown.exit_code == 3 and not shown.stdout.contains("Ada leads")
    expect shown.stderr == "totals: Utah/Provo has no version 2 that matches its parent's row\n"
  })
}

// No other page repeats a report's revision or status, so a change to those can pass for the truth.
test "any one number or name that's changed in any page is found" with scenarios {
  set_time_limit(10m)
  run_as_written()
  folder = each("site/nation", "site/nation/regions/Utah", provo, "{provo}/regions/West")
  file = "{folder}/{each("version-0.json", "version-1.json", "page.json")}"
  with_corrected_report(() => {
    sound = contents(file)
    for at in 0..sound.cut_text(`"report"`).0.size {
      // Only names have capitals.
      other = match sound[at] {
        '0'..='8' => "9"
        '9' => "0"
        'A'..='Y' => "Z"
        else => continue
      }

      write_file(file, sound[..at] + other + sound[at + 1..])
      expect run_command("audit site").exit_code == 3
    }
  })
}

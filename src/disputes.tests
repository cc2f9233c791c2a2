// Places that were sent different reports of one revision.
import server/scenarios { CommandResult, kill, power_loss, read_file, run_command }
import ./helpers { expect_settled, import_lines, page_file, rival, version_file, with_full_count }
import ./interruptions { at_each_file_operation }

const south_conflict = "totals: Ohio/Dayton/South already has a different revision 1\n"

test "a conflict opens the lead, and every page above it says so" with scenarios {
  with_full_count(() => {
    utah = run_command("show site Utah --depth 2")
    expect import_lines([rival]) == CommandResult {
      exit_code: 4,
      stdout: "0 applied, 0 repeated, 0 outdated, 1 conflicting\n",
      stderr: south_conflict,
    }

    expect run_command("show site") == CommandResult {
      stdout: """
        Nation, version 2
               Version  Ada   Bo  Outstanding  Electorate
        Ohio         2   60   50          140         300
        Utah         1   30   90            0         150
        Total            90  140          140         450
        Bo leads by 50, with 140 outstanding. The lead could still change.
        1 place is disputed.

        """,
    }

    expect run_command("show site --depth 3").stdout.count("\n1 place is disputed.\n") == 4
    expect run_command("show site Utah --depth 2") == utah
  })
}

test "JSON has a dispute's contents, and its count where that isn't zero" with scenarios {
  with_full_count(() => {
    expect import_lines([rival]).exit_code == 4
    lines =
      run_command("show site Ohio/Dayton --depth 1 --json").stdout.lines().map(line => Text(line))
    expect lines[0]
      == `{"region":{"names":["Ohio","Dayton"]},"version":2,"candidates":["Ada","Bo"],`
        + `"total":{"electorate":300,"outstanding":140,"votes":[60,50],"disputed":1},"rows":{`
        + `"North":{"version":1,"tally":{"electorate":100,"outstanding":0,"votes":[50,40]}},`
        + `"South":{"version":2,"tally":{"electorate":200,"outstanding":140,"votes":[10,10],`
        + `"disputed":1}}},"lead":{"candidate":"Ada","margin":10,"is_secure":false}}`
    expect not lines[1].contains("disputed") and not lines[1].contains("rivals")
    expect lines[2]
      == `{"region":{"names":["Ohio","Dayton","South"]},"version":2,"candidates":["Ada","Bo"],`
        + `"total":{"electorate":200,"outstanding":140,"votes":[10,10],"disputed":1},"rows":{},`
        + `"report":{"revision":1,"status":"final","votes":[150,10]},`
        + `"rivals":[{"revision":1,"status":"final","votes":[10,150]}],"lead":null}`
  })
}

// South gets both of its contents again and a third, and West gets two for a new revision.
fn with_two_disputes(scene: fn()) {
  with_full_count(() => {
    expect import_lines([rival]).exit_code == 4
    expect import_lines([
      rival,
      "Ohio,Dayton,South,1,final,150,10",
      "Ohio,Dayton,South,1,final,20,160",
      "Ohio,Dayton,North,2,partial,50,30",
      "Utah,Provo,West,2,withdrawn,,",
      "Utah,Provo,West,2,partial,30,80",
    ])
      == CommandResult {
        exit_code: 4,
        stdout: "2 applied, 1 repeated, 0 outdated, 3 conflicting\n",
        stderr: south_conflict.repeat(2)
          + "totals: Utah/Provo/West already has a different revision 2\n",
      }

    scene()
  })
}

test "pending lists each dispute's contents, in order of arrival" with scenarios {
  with_two_disputes(() => {
    expect run_command("pending site") == CommandResult {
      stdout: """
        Nation, version 3: 0 of 3 final
        Ohio/Dayton/South: disputed at revision 1, 160 outstanding
          final: Ada 150, Bo 10
          final: Ada 10, Bo 150
          final: Ada 20, Bo 160
        Utah/Provo/West: disputed at revision 2, 150 outstanding
          withdrawn
          partial: Ada 30, Bo 80
        Ohio/Dayton/North: partial at revision 2, 20 outstanding

        """,
    }
  })
}

test "a higher revision settles a dispute, which its old versions still show" with scenarios {
  with_two_disputes(() => {
    expect run_command("show site").stdout.ends_with("\n2 places are disputed.\n")
    expect import_lines(["Ohio,Dayton,South,2,final,10,150", "Ohio,Dayton,South,1,final,5,5"])
      == CommandResult { stdout: "1 applied, 0 repeated, 1 outdated, 0 conflicting\n" }
    expect not run_command("show site Ohio --depth 2").stdout.contains("disputed")
    expect run_command("show site").stdout.ends_with("\n1 place is disputed.\n")
    expect run_command("show site Ohio/Dayton/South --version 3") == CommandResult {
      stdout: """
        Ohio/Dayton/South, version 3: revision 1, disputed
               Version  Ada  Bo  Outstanding  Electorate
        Total            10  10          160         200
        Nobody leads, with 160 outstanding.
        1 place is disputed.

        """,
    }

    expect run_command("audit site") == CommandResult {
      stdout: "8 regions and 33 versions add up, with 0 climbing and 0 unfinished imports\n",
    }
  })
}

test "a lead that no content could overturn stays secure" with scenarios {
  with_full_count(() => {
    expect import_lines(["Ohio,Dayton,South,1,final,149,11"]).exit_code == 4
    expect run_command("show site").stdout
      .ends_with("Ada leads by 89, with 1 outstanding. The lead is secure.\n1 place is disputed.\n")
  })
}

// This is South's page as it was saved before disputes were kept.
const old_south = `{"region":{"names":["Ohio","Dayton","South"]},"version":1,`
  + `"candidates":["Ada","Bo"],"total":{"electorate":200,"outstanding":0,"votes":[150,10]},`
  + `"rows":{},"report":{"revision":1,"status":"final","votes":[150,10]}}`

test "a page without a dispute is saved as it always was, and can become disputed" with scenarios {
  south = "Ohio/Dayton/South"
  with_full_count(() => {
    expect read_file(page_file(south)) == old_south
    expect import_lines([rival]).exit_code == 4
    expect read_file(version_file(south, 1)) == old_south
  })
}

const third = "Ohio,Dayton,South,1,final,20,160"

// South has one version for each of its three contents, and the nation has the last of them.
fn expect_three_contents() {
  shown = run_command("show site --depth 3").stdout
  expect shown.contains(
    "Bo leads by 50, with 160 outstanding. The lead could still change.\n1 place"
  )
  expect shown.contains("Ohio/Dayton/South, version 3: revision 1, disputed\n")
  expect_settled()
}

test "wherever its importer dies, each new content makes one version" with scenarios {
  set_time_limit(10m)
  run_as_written()
  cuts_power = each(false, true)
  with_full_count(() => {
    untouched = run_command("show site Ohio/Dayton/South")
    _ = at_each_file_operation(
      1s,
      () => import_lines([rival, third]),
      _ => if cuts_power { power_loss() } else { kill() },
    )

    expect run_command("audit site").exit_code == 0
    is_unfinished = read_file("site/journal/0/changes.json") is not none
    expect run_command("recover site").exit_code == if is_unfinished { 4 } else { 0 }
    if is_unfinished or run_command("show site Ohio/Dayton/South") != untouched {
      expect_three_contents()
    }

    expect import_lines([third, rival]).exit_code == 4
    expect_three_contents()
  })
}

test "however two importers overlap, the place keeps each of their contents once" with scenarios {
  set_time_limit(10m)
  run_as_written()
  pause = each(20ms, 1s)
  with_full_count(() => {
    (first, second) =
      at_each_file_operation(pause, () => import_lines([rival]), _ => import_lines([third, rival]))

    expect first.exit_code == 4 and (second else import_lines([third, rival])).exit_code == 4
    expect_three_contents()
  })
}

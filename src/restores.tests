// Sites with a page that was put back, as from a backup.
import io
import server/scenarios { CommandResult, kill, main_host, run_command, write_file }
import ./helpers {
  expect_settled, files_in, header, import_lines, nation_votes, page_file, text_of, west_reports,
  with_two_places,
}
import ./interruptions { at_each_file_operation }
import ./tampering { put_back }

const north_report = "Ohio,Dayton,North,1,partial,50,40"

fn with_three_versions(scene: fn()) {
  with_two_places(() => {
    for line in west_reports { expect import_lines([line]).exit_code == 0 }
    scene()
  })
}

fn gone_back(title: Str, version: Int) -> CommandResult {
  CommandResult {
    exit_code: 3,
    stderr: "totals: the page of {title} has gone back to version {version}, "
      + "since version {version + 1} is kept\n",
  }
}

test "a nation's page that was put back is damage, and nothing is built on it" with scenarios {
  with_three_versions(() => {
    put_back("", 1)
    before = files_in("site")
    expect run_command("audit site") == gone_back("Nation", 1)
    expect import_lines([north_report]) == gone_back("Nation", 1)
    expect files_in("site") == before
  })
}

test "a state's page that was put back isn't shown" with scenarios {
  with_three_versions(() => {
    put_back("Utah", 1)
    expect run_command("show site Utah") == gone_back("Utah", 1)
  })
}

table Level | path: Str         | title: Str {
  nation    | ""                | "Nation"
  state     | "Utah"            | "Utah"
  town      | "Utah/Provo"      | "Utah/Provo"
  place     | "Utah/Provo/West" | "Utah/Provo/West"
}

test "any page that was put back stops just the commands that need it, by name" with scenarios {
  level = each(Level.all)
  version = each(0, 1)
  with_three_versions(() => {
    put_back(level.path, version)
    before = files_in("site")
    damage = gone_back(level.title, version)
    for command in ["show", "pending"] {
      expect run_command("{command} site {level.path}") == damage
      expect run_command("{command} site {level.path} --version 0") == damage
    }

    for command in ["audit site", "recover site", "pending site", "show site --turnout 60"] {
      expect run_command(command) == damage
    }

    expect import_lines([north_report, "Utah,Provo,West,4,final,1,1"]) == damage
    expect files_in("site") == before
    expect run_command("show site Ohio").exit_code == 0
    expect import_lines([north_report]).exit_code == if level == :nation { 3 } else { 0 }
  })
}

// These are the steps that README.md gives.
test "a nation's page that was put back is mended by its last kept version and recover"
    with scenarios {
  with_three_versions(() => {
    sound = files_in("site")
    put_back("", each(0, 1))
    put_back("", 2)
    expect run_command("recover site") == CommandResult {}
    expect files_in("site") == sound
  })
}

fn correct_west(revision: Int) -> CommandResult {
  import_lines(["Utah,Provo,West,{revision},final,{revision},0"])
}

// Some pages are put back and perhaps built on, and then the ones that they replaced are restored.
test "whatever is put back, a version that's kept never changes" with scenarios {
  set_time_limit(10m)
  levels = Level.all.filter(_ => each(false, true))
  version = each(0..3)
  import_count = each(0..3)
  with_three_versions(() => {
    files = levels.map(level => page_file(level.path))
    originals = files.map(file => text_of(file))
    for level in levels { put_back(level.path, version) }
    for at in 0..import_count { expect_versions_kept(() => correct_west(4 + at)) }
    for at, file in files { write_file(file, originals[at]) }
    expect_versions_kept(() => run_command("recover site"))
    for at in 0..2 { expect_versions_kept(() => correct_west(10 + at)) }
  })
}

fn expect_versions_kept(command: fn() -> CommandResult) {
  before = files_in("site")
  _ = command()
  after = files_in("site")
  for name, page in before {
    if name.contains("/version-") { expect after.get(name) == page }
  }
}

test "a page isn't built on if another is kept under its number" with scenarios {
  with_three_versions(() => {
    third = text_of(page_file(""))
    put_back("", 2)
    for revision in [4, 5] { expect correct_west(revision).exit_code == 0 }
    write_file(page_file(""), third)
    expect correct_west(6).exit_code == 3

    complaint = "the page of Nation isn't the version 3 that's kept\n"
    for command in ["audit site", "recover site"] {
      result = run_command(command)
      expect result.exit_code == 3 and result.stderr.contains(complaint)
    }
  })
}

test "a command that stalls while two versions go by doesn't take that for damage" with scenarios {
  set_time_limit(10m)
  run_as_written()
  command = each(
    "show site",
    "show site Utah/Provo/West",
    "pending site",
    "audit site",
    "recover site",
    "import site north.csv",
  )
  with_two_places(() => {
    write_file("north.csv", "{header}\n{north_report}\n")
    (stalled, others) = at_each_file_operation(
      5s,
      () => run_command(command),
      _ => west_reports.map(line => import_lines([line]).exit_code),
    )

    expect stalled.exit_code == 0 and stalled.stderr == ""
    expect (others else []).all(exit_code => exit_code == 0)
  })
}

// As an importer leaves it that's killed between its rename and its sync.
fn unsync_nation_page() {
  main_host().run_function(() => {
    nation = io.Folder.open_to_edit("site/nation")
    nation.save("next", nation.read("page.json"))
    nation.save("page.json", nation.read("version-2.json"))
    nation.rename("next", "page.json", durable: false)
  })
}

// A power cut may keep a later change to a folder, and lose an earlier one that wasn't synced.
test "a power cut over a killed importer's page isn't taken for damage" with scenarios {
  set_time_limit(10m)
  run_as_written()
  luck = each(0..16)
  with_three_versions(() => {
    unsync_nation_page()
    _ = at_each_file_operation(
      1m,
      () => import_lines([north_report]),
      _ => {
        kill()
        main_host().edit_disk(disk => disk.restart(luck))
      },
    )

    expect run_command("audit site").exit_code == 0
    expect import_lines([north_report, west_reports[2]]).exit_code == 0
    expect nation_votes() == "60,179"
    expect_settled()
  })
}

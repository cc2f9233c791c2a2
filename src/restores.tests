// Sites with a page that was put back, as from a backup.
import server/scenarios { CommandResult, run_command, write_file }
import ./helpers { contents, files_in, folder_of, import_lines, west_reports, with_two_places }

const north_report = "Ohio,Dayton,North,1,partial,50,40"

fn with_three_versions(scene: fn()) {
  with_two_places(() => {
    for line in west_reports { expect import_lines([line]).exit_code == 0 }
    scene()
  })
}

fn put_back(region: Str, version: Int) {
  folder = folder_of(region)
  write_file("{folder}/page.json", contents("{folder}/version-{version}.json"))
}

fn gone_back(title: Str, version: Int) -> CommandResult {
  CommandResult {
    exit_code: 3,
    stderr: "totals: the page of {title} has gone back to version {version}, "
      + "since version {version + 1} is kept\n",
  }
}

test "a nation's page that was put back is damage, and nothing is built on it" with scenarios {
  with_three_versions(() => {
    put_back("", 1)
    before = files_in("site")
    expect run_command("audit site") == gone_back("Nation", 1)
    expect import_lines([north_report]) == gone_back("Nation", 1)
    expect files_in("site") == before
  })
}

test "a state's page that was put back isn't shown" with scenarios {
  with_three_versions(() => {
    put_back("Utah", 1)
    expect run_command("show site Utah") == gone_back("Utah", 1)
  })
}

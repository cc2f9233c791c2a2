// Versions that are still climbing, with no journal entry that could carry them.
import server/scenarios { CommandResult, remove_file, run_command, write_file }
import ./helpers {
  abandon, expect_settled, files_in, folder_of, import_lines, west_reports, with_two_places,
}

// Gives the region the files of its own that it has in `backup`, and leaves its children alone.
fn restore(region: Str, backup: Map<Text, Text>) {
  folder = folder_of(region)
  for name, _ in files_in("site") {
    if "site/{name}".cut_last('/').0 != folder { continue }
    if backup.get(name) is some(page) {
      write_file("site/{name}", page)
    } else {
      remove_file("site/{name}")
    }
  }
}

// The nation's pages were copied before West's second report, and the states after it.
fn with_torn_backup(scene: fn()) {
  with_two_places(() => {
    expect import_lines([west_reports[0]]).exit_code == 0
    backup = files_in("site")
    expect import_lines([west_reports[1]]).exit_code == 0
    restore("", backup)
    scene()
  })
}

const corrected = """
  Nation, version 2
         Version  Ada   Bo  Outstanding  Electorate
  Ohio         0    0    0          100         100
  Utah         2   10  140            0         150
  Total            10  140          100         250
  Bo leads by 130, with 100 outstanding. The lead is secure.

  """

test "recover carries a correction that a backup left stranded" with scenarios {
  with_torn_backup(() => {
    expect run_command("recover site") == CommandResult {}
    expect run_command("show site").stdout == corrected
    expect_settled()
  })
}

test "recover carries a correction whose entry is damaged" with scenarios {
  with_torn_backup(() => {
    abandon("0", `{"cha`)
    recovered = run_command("recover site")
    expect recovered.exit_code == 3 and recovered.stdout == ""
    expect recovered.stderr.starts_with("totals: can't finish the change in journal/0: ")
    expect run_command("show site").stdout == corrected
  })
}

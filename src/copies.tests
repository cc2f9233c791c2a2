// Copies of a site that have all of its files, but not all of its empty folders.
import io
import tasks
import server/scenarios { CommandResult, main_host, read_file, run_command, write_file }
import ./helpers {
  abandon, correction, expect_settled, import_lines, nation_votes, remove_tree, with_full_count,
}

const dayton = "site/nation/regions/Ohio/regions/Dayton"
const one_applied = "1 applied, 0 repeated, 0 outdated, 0 conflicting\n"

// The deepest go first, so a folder that had only empty folders goes too.
fn remove_empty_folders() {
  main_host().run_function(() => {
    for entry in io.walk("site", _ => true).reversed() { _ = io.remove_folder_if_empty(entry.path) }
  })
}

// The contents of each file, by its path below the folder.
fn files_in(folder: Path) -> Map<Text, Text> {
  main_host().run_function(() => {
    files = io.walk(folder, _ => true).filter(entry => entry.stat.kind == :file)
    Map.of(files, file => (file.name, io.read_text(file.path)))
  })
}

fn expect_corrected() {
  expect run_command("show site").stdout == """
    Nation, version 2
           Version  Ada   Bo  Outstanding  Electorate
    Ohio         2   60  190            0         300
    Utah         1   30   90            0         150
    Total            90  280            0         450
    Bo leads by 190, with 0 outstanding. The lead is secure.

    """
  expect run_command("audit site") == CommandResult {
    stdout: "8 regions and 20 versions add up, with 0 climbing and 0 unfinished imports\n",
  }
}

test "a site without its empty folders takes a correction" with scenarios {
  with_full_count(() => {
    remove_empty_folders()
    expect import_lines([correction]) == CommandResult { stdout: one_applied }
    expect_corrected()
  })
}

// Leaves the correction in the journal and on South's page, with no mark in Dayton.
fn strand_correction() {
  abandon(
    "0",
    `{"changes":[{"place":{"names":["Ohio","Dayton","South"]},`
      + `"report":{"revision":2,"status":"final","votes":[10,150]}}]}`,
  )
  page = read_file("{dayton}/regions/South/page.json") else panic("South has a page")
  write_file("{dayton}/regions/South/version-1.json", page)
  write_file(
    "{dayton}/regions/South/page.json",
    page
      .replace(`"version":1`, `"version":2`)
      .replace(`"revision":1`, `"revision":2`)
      .replace("[150,10]", "[10,150]"),
  )
}

test "a correction that's stuck on such a site is finished, once" with scenarios {
  with_full_count(() => {
    strand_correction()
    remove_empty_folders()
    finished = if each(true, false) { run_command("recover site") } else { import_lines([]) }
    expect finished.stderr
      == "totals: finished an abandoned change: 0 applied, 1 repeated, 0 outdated, 0 conflicting\n"
    expect finished.exit_code == 0
    expect run_command("show site Ohio/Dayton/South").stdout.contains("version 2: revision 2")
    expect_corrected()
  })
}

fn correct_every_place_at_once() {
  lines = [correction, "Ohio,Dayton,North,2,final,51,40", "Utah,Provo,West,2,final,30,91"]
  for imported in tasks.map(lines, line => import_lines([line])) {
    expect imported == CommandResult { stdout: one_applied }
  }

  expect nation_votes() == "91,281"
  expect_settled()
}

test "three importers can start on such a site at once" with scenarios {
  with_full_count(() => {
    remove_empty_folders()
    correct_every_place_at_once()
  })
}

test "a town that's lost along with the empty folders is still damage" with scenarios {
  with_full_count(() => {
    remove_tree(dayton)
    remove_empty_folders()
    before = files_in("site")
    expect import_lines([correction]) == CommandResult {
      exit_code: 3,
      stderr: "totals: {dayton}/page.json: no such file or folder\n",
    }

    expect files_in("site") == before
  })
}

// Sites that are moved or replaced while a command is at work on them.
import file_details
import io
import tasks
import server/scenarios { CommandResult, main_host, run_command, wait }
import ./helpers { expect_settled, files_in, hold_lock, import_lines, nation_votes, with_election }

const two_reports: [Str] = ["Ohio,Dayton,North,1,final,90,10", "Utah,Provo,West,1,final,90,10"]

// The other site lists Bo first, so it would take Ada's votes for his.
const other_init = "init other map.csv -c Bo -c Ada"

fn rename(from: Path, to: Path) { main_host().run_function(() => io.rename(from, to)) }

fn link_site_to(target: Path) {
  main_host().run_function(() => {
    io.remove("site")
    file_details.make_symlink(target, "site")
  })
}

// Runs `meanwhile` once North has its report, and before West has.
fn expect_import_despite(meanwhile: concurrent fn()) {
  (_, imported, _) = tasks.all(
    () => hold_lock("site/nation/regions/Utah/regions/Provo/regions/West"),
    () => import_lines(two_reports),
    () => {
      wait(500ms)
      meanwhile()
    },
  )

  expect imported == CommandResult { stdout: "2 applied, 0 repeated, 0 outdated, 0 conflicting\n" }
}

test "an import finishes where it began if its link is switched" with scenarios {
  with_election(() => {
    expect run_command(other_init).exit_code == 0
    untouched = files_in("other")
    rename("site", "first")
    link_site_to("first")
    expect_import_despite(() => link_site_to("other"))
    expect files_in("other") == untouched
    link_site_to("first")
    expect nation_votes() == "180,20"
    expect_settled()
  })
}

test "an import follows a site that's moved, and makes nothing at its old path" with scenarios {
  with_election(() => {
    expect_import_despite(() => rename("site", "first"))
    expect not main_host().run_function(() => io.exists("site"))
    rename("first", "site")
    expect nation_votes() == "180,20"
    expect_settled()
  })
}

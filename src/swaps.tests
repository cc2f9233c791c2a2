// Sites that are moved or replaced while a command is at work on them.
import file_details
import io
import tasks
import server/scenarios { CommandResult, main_host, run_command, wait, write_file }
import ./helpers {
  abandon, expect_settled, files_in, folder_of, hold_lock, import_lines, names_in, nation_votes,
  remove_tree, two_reports, utah_entry, with_election,
}
import ./interruptions { at_each_file_operation }

// The other site lists Bo first, so it would take Ada's votes for his.
const other_init = "init other map.csv -c Bo -c Ada"

fn rename(from: Path, to: Path) { main_host().run_function(() => io.rename(from, to)) }

fn exists(path: Path) -> Bool { main_host().run_function(() => io.exists(path)) }

fn link_site_to(target: Path) {
  main_host().run_function(() => {
    io.remove("site")
    file_details.make_symlink(target, "site")
  })
}

// Runs `meanwhile` once North has its report, and before West has.
fn expect_import_despite(meanwhile: concurrent fn()) {
  (_, imported, _) = tasks.all(
    () => hold_lock(folder_of("Utah/Provo/West")),
    () => import_lines(two_reports),
    () => {
      wait(500ms)
      meanwhile()
    },
  )

  expect imported == CommandResult { stdout: "2 applied, 0 repeated, 0 outdated, 0 conflicting\n" }
}

test "an import finishes where it began if its link is switched" with scenarios {
  with_election(() => {
    expect run_command(other_init).exit_code == 0
    untouched = files_in("other")
    rename("site", "first")
    link_site_to("first")
    expect_import_despite(() => link_site_to("other"))
    expect files_in("other") == untouched
    link_site_to("first")
    expect nation_votes() == "8,5"
    expect_settled()
  })
}

test "an import follows a site that's moved, and makes nothing at its old path" with scenarios {
  with_election(() => {
    expect_import_despite(() => rename("site", "first"))
    expect not exists("site")
    rename("first", "site")
    expect nation_votes() == "8,5"
    expect_settled()
  })
}

type Swap = relink | move_away | move_both | move_parts | remove_and_move

// Leaves what was the site at `first`, unless it's removed, and as a rule the other at `site`.
fn Swap.carry_out(self) {
  match self {
    :relink => link_site_to("other")
    :move_away => rename("site", "first")
    :move_both => {
      rename("site", "first")
      rename("other", "site")
    }
    :move_parts => {
      main_host().run_function(() => io.make_folders("first"))
      for part in ["nation", "journal"] {
        rename("site/{part}", "first/{part}")
        rename("other/{part}", "site/{part}")
      }
    }
    :remove_and_move => {
      remove_tree("site")
      rename("other", "site")
    }
  }
}

// Each site has an abandoned change of its own, which mustn't cross over either.
test "whenever its site is swapped, a command changes just one site, rightly" with scenarios {
  set_time_limit(10m)
  run_as_written()
  swap = each(Swap.all)
  imports = each(false, true)
  with_election(() => {
    expect run_command(other_init).exit_code == 0
    abandon("0", utah_entry)
    write_file("other/journal/0/changes.json", utah_entry.replace("[1,3]", "[5,7]"))
    (first_files, other_files, other_names) =
      (files_in("site"), files_in("other"), names_in("other"))
    if swap == :relink {
      rename("site", "first")
      link_site_to("first")
    }

    (result, swapped) = at_each_file_operation(
      1m,
      () => if imports { import_lines(two_reports[..1]) } else { run_command("recover site") },
      _ => swap.carry_out(),
    )

    if swapped is none { swap.carry_out() }

    if swap == :move_away {
      expect not exists("site")
    } else if files_in("site") != other_files {
      // The swap came before the command looked at the site.
      expect result.exit_code == 0 and nation_votes() == if imports { "7,14" } else { "5,7" }
      if swap != :remove_and_move { expect files_in("first") == first_files }
      return
    } else if swap != :move_parts {
      expect names_in("site") == other_names
    }

    if swap == :remove_and_move { return }
    if result.exit_code == 1 {
      expect swap == :move_away and files_in("first") == first_files
      return
    }

    finished = if imports { "8,5" } else { "1,3" }
    if result.exit_code == 0 {
      expect nation_votes("first") == finished
    } else {
      expect result.exit_code == 3
    }

    has_begun = run_command("show first Ohio/Dayton/North").stdout.contains("revision 1")
    expect run_command("recover first").exit_code == 0
    expect nation_votes("first") == finished or (not has_begun and nation_votes("first") == "1,3")
    expect run_command("audit first").stdout.ends_with("0 climbing and 0 unfinished imports\n")
  })
}

test "whenever an election is started over, it gets no reports meant for the last" with scenarios {
  set_time_limit(10m)
  run_as_written()
  removed = each<Text>("site", folder_of(""))
  with_election(() => {
    (imported, started) = at_each_file_operation(
      1m,
      () => import_lines(two_reports[..1]),
      _ => {
        remove_tree(removed)
        run_command(other_init.replace("other", "site"))
      },
    )

    // It's refused once the reports are in the journal.
    if started?.exit_code != 0 { return }
    expect run_command("recover site") == CommandResult {}
    expect nation_votes() == "0,0" or (imported.exit_code == 0 and nation_votes() == "2,7")
    expect_settled()
  })
}

test "whenever its link is switched, init changes just one folder" with scenarios {
  set_time_limit(10m)
  run_as_written()
  with_election(() => {
    rename("site", "other")
    untouched = names_in("other")
    main_host().run_function(() => io.make_folders("first"))
    link_site_to("first")
    (started, swapped) = at_each_file_operation(
      1m,
      () => run_command("init site map.csv -c Cy"),
      _ => link_site_to("other"),
    )

    expect names_in("other") == untouched
    if started.exit_code == 0 {
      expect run_command("audit first").exit_code == 0
    } else {
      expect started.exit_code == 1 and names_in("first").is_empty()
    }
  })
}

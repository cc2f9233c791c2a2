// Importers that die.
import file_details
import io
import sim
import tasks
import server/scenarios {
  CommandResult, kill, main_host, power_loss, read_file, run_command, start_command, wait,
}
import ./helpers {
  abandon, expect_settled, folder_of, header, hold_lock, import_lines, refusal, remove_tree,
  two_reports, utah_entry, with_election,
}
import ./interruptions { at_each_file_operation }

test "the next importer finishes an abandoned change, once" with scenarios {
  with_election(() => {
    abandon("0", utah_entry)
    expect import_lines(["Ohio,Dayton,North,1,final,7,2"]) == CommandResult {
      stdout: "1 applied, 0 repeated, 0 outdated, 0 conflicting\n",
      stderr: "totals: finished an abandoned change: 1 applied, 0 repeated, 0 outdated, 0 conflicting\n",
    }

    expect run_command("recover site") == CommandResult {}
    expect run_command("show site").stdout.contains("Ada leads by 3, with 250 outstanding")
  })
}

test "a damaged entry is kept and reported, and holds nobody up" with scenarios {
  with_election(() => {
    abandon("0", "\{")
    abandon("1", utah_entry)
    expect run_command("recover site").exit_code == 3
    imported = import_lines(["Ohio,Dayton,North,1,final,7,2"])
    expect imported.exit_code == 0
    expect imported.stderr.starts_with("totals: can't finish the change in journal/0: ")
    expect read_file("site/journal/0/changes.json") == "\{"
    expect run_command("show site").stdout.contains("Ada leads by 3, with 250 outstanding")
  })
}

fn set_denied(take paths: List<Text>) {
  main_host().edit_disk(disk => { disk.denied = paths })
}

test "an entry that can't be opened is kept and reported, and holds nobody up" with scenarios {
  slot = each("0", "1")
  denied = "site/journal/{slot}{each("", "/changes.json")}"
  with_election(() => {
    abandon(slot, `{"changes":[]}`)
    abandon("2", utah_entry)
    set_denied([denied])
    complaint = "totals: can't finish the change in journal/{slot}: "
    recovered = run_command("recover site")
    expect recovered.exit_code == 3 and recovered.stderr.starts_with(complaint)
    imported = import_lines(["Ohio,Dayton,North,1,final,7,2"])
    expect imported.exit_code == 0 and imported.stderr.starts_with(complaint)
    expect run_command("show site").stdout.contains("Ada leads by 3, with 250 outstanding")

    set_denied([])
    expect run_command("recover site").stderr.starts_with("totals: finished an abandoned change")
    expect_settled()
  })
}

type Mode = Int where 0 <= it <= 0o777

// With fewer rights for its owner, a slot stands in for another user's.
fn make_slot(slot: Str, mode: Mode) {
  main_host().run_function(() => {
    io.make_folders("site/journal/{slot}")
    file_details.chmod("site/journal/{slot}", mode)
  })
}

test "an importer passes over an empty slot that's read-only" with scenarios {
  with_election(() => {
    make_slot("0", 0o555)
    expect import_lines(two_reports)
      == CommandResult { stdout: "2 applied, 0 repeated, 0 outdated, 0 conflicting\n" }
    expect summaries() == after_two_reports
    expect_settled()
  })
}

test "an import succeeds whatever the modes of the slots that are there" with scenarios {
  set_time_limit(10m)
  with_election(() => {
    for slot in ["0", "1"] { make_slot(slot, 0o100 * each(0..8)) }
    expect import_lines(two_reports).exit_code == 0
    expect summaries() == after_two_reports
  })
}

test "an import succeeds whenever another user makes the slot that it would take" with scenarios {
  set_time_limit(10m)
  run_as_written()
  mode: Mode = each(0, 0o555)
  with_election(() => {
    (imported, _) = at_each_file_operation(
      1s,
      () => import_lines(two_reports),
      _ => {
        if not main_host().run_function(() => io.exists("site/journal/0")) { make_slot("0", mode) }
      },
    )

    expect imported.exit_code == 0 and summaries() == after_two_reports
  })
}

test "an importer that can't make a slot of its own gives up, and changes no page" with scenarios {
  with_election(() => {
    untouched = summaries()
    make_slot("0", 0o555)
    if each(true, false) {
      main_host().run_function(() => file_details.chmod("site/journal", 0o555))
    } else {
      main_host().edit_disk(disk => { disk.default_umask = 0o222 })
    }

    imported = import_lines(two_reports)
    expect imported.exit_code == 3 and imported.stderr.ends_with("access is denied\n")
    expect summaries() == untouched
  })
}

test "a journal that can't be read isn't taken for an empty one" with scenarios {
  with_election(() => {
    abandon("0", utah_entry)
    set_denied(["site/journal"])
    expect run_command(each("recover site", "audit site"))
      == CommandResult { exit_code: 3, stderr: "totals: site/journal: access is denied\n" }
  })
}

test "whatever fails, recover only succeeds if the change is finished" with scenarios {
  set_time_limit(10m)
  with_election(() => {
    abandon("0", utah_entry)
    recovered = simulate(() => run_command("recover site"))
    if recovered.exit_code != 0 { expect run_command("recover site").exit_code == 0 }
    power_loss()
    shown = run_command("show site")
    expect shown.stdout.contains("Bo leads by 2, with 350 outstanding")

    // The power cut can bring back an entry whose removal wasn't synced. It's then only a repeat.
    expect run_command("recover site").exit_code == 0
    expect run_command("show site") == shown
    expect_settled()
  })
}

// This makes `utah_entry` a conflict.
fn import_other_utah_report() {
  expect import_lines(["Utah,Provo,West,1,final,3,1"]).exit_code == 0
}

const utah_conflict =
  "totals: finished an abandoned change: 0 applied, 0 repeated, 0 outdated, 1 conflicting\n"
    + "totals: Utah/Provo/West already has a different revision 1\n"

test "whoever finishes an abandoned change reports its conflict, once" with scenarios {
  with_election(() => {
    import_other_utah_report()
    abandon("0", utah_entry)
    if each(true, false) {
      expect run_command("recover site") == CommandResult { exit_code: 4, stderr: utah_conflict }
    } else {
      expect import_lines(["Ohio,Dayton,North,1,final,7,2"]) == CommandResult {
        stdout: "1 applied, 0 repeated, 0 outdated, 0 conflicting\n",
        stderr: utah_conflict,
      }
    }

    expect run_command("recover site") == CommandResult {}
    expect run_command("show site Utah").stdout.contains("Nobody leads, with 2 outstanding")
  })
}

test "recover exits with the worst of what it finds, in any order" with scenarios {
  (other, exit_code) = each((`{"changes":[]}`, 4), ("\{", 3))
  (conflict_slot, other_slot) = each(("0", "1"), ("1", "0"))
  with_election(() => {
    import_other_utah_report()
    abandon(conflict_slot, utah_entry)
    abandon(other_slot, other)
    recovered = run_command("recover site")
    expect recovered.exit_code == exit_code and recovered.stderr.contains(utah_conflict)
  })
}

test "recover reports the conflict of an importer that dies while it waits" with scenarios {
  with_election(() => {
    import_other_utah_report()
    abandon("0", utah_entry)
    expect recover_beside(["0"]) == CommandResult { exit_code: 4, stderr: utah_conflict }
  })
}

test "wherever its importer or its recovery is killed, a conflict is reported" with scenarios {
  set_time_limit(10m)
  run_as_written()
  kills_recovery = each(false, true)
  with_election(() => {
    import_other_utah_report()
    if kills_recovery { leave_unsynced_entry() }
    (victim, _) = at_each_file_operation(
      1s,
      () => if kills_recovery { run_command("recover site") } else { import_lines(two_reports) },
      _ => kill(),
    )

    errors = victim.stderr + run_command("recover site").stderr

    // The other report shows whether the change had got as far as the journal.
    is_applied = run_command("show site Ohio/Dayton/North").stdout.contains("revision 1")
    expect errors.contains("Utah/Provo/West already has a different revision 1") == is_applied
  })
}

// The versions in the headings show that nothing was applied twice.
fn summaries() -> List<Text> {
  ["", "Ohio/Dayton/North", "Utah/Provo/West"].map(region => {
    lines = run_command("show site {region}").stdout.lines().map(line => Text(line))
    "{lines[0]}. {lines[lines.size - 1]}"
  })
}

const after_two_reports: List<Text> = [
  "Nation, version 1. Ada leads by 3, with 250 outstanding. The lead could still change.",
  "Ohio/Dayton/North, version 1: revision 1, final. Ada leads by 5, with 0 outstanding. The lead is secure.",
  "Utah/Provo/West, version 1: revision 1, final. Bo leads by 2, with 0 outstanding. The lead is secure.",
]

test "whatever fails, recovery applies all of an import once, or none of it" with scenarios {
  set_time_limit(10m)
  with_election(() => {
    untouched = summaries()
    imported = simulate(() => import_lines(two_reports))
    if imported.exit_code == 0 {
      power_loss()
      expect summaries() == after_two_reports
    }

    expect run_command("audit site").exit_code == 0

    // Once a place has shown its report, the import can no longer be dropped.
    has_begun = summaries() != untouched
    expect run_command("recover site").exit_code == 0
    power_loss()
    expect summaries() == after_two_reports or (not has_begun and summaries() == untouched)

    expect import_lines(two_reports).exit_code == 0
    power_loss()
    expect summaries() == after_two_reports
    expect_settled()
  })
}

// A killed importer can leave a page that's visible but not yet synced, for the next to build on.
test "what's built on a killed importer's work survives a power cut" with scenarios {
  set_time_limit(10m)
  with_election(() => {
    _ = at_each_file_operation(1s, () => import_lines(two_reports[..1]), _ => kill())

    // If the next importer only repeats the report, it may have nothing of its own to publish.
    (count, verdict) = each((1, "Ada leads by 5, with 400"), (2, "Ada leads by 3, with 250"))
    expect import_lines(two_reports[..count]).exit_code == 0
    power_loss()
    expect run_command("audit site").exit_code == 0
    expect run_command("show site").stdout.contains(verdict)
    expect run_command("show site Ohio/Dayton/North").stdout.contains("version 1: revision 1")
  })
}

// Kills an importer as soon as its entry can be seen, which is before that's synced.
fn leave_unsynced_entry() {
  var operation = 0
  while read_file("site/journal/0/changes.json") is none {
    operation += 1
    _ = sim.pause_at_file_operation(operation, 1s, () => import_lines(two_reports), _ => kill())
  }
}

test "a power cut during recovery doesn't leave half of a change" with scenarios {
  set_time_limit(10m)
  run_as_written()
  with_election(() => {
    untouched = summaries()
    leave_unsynced_entry()
    (_, has_begun) = at_each_file_operation(
      1m,
      () => run_command("recover site"),
      _ => {
        is_changed = summaries() != untouched
        power_loss()
        is_changed
      },
    )

    expect run_command("audit site").exit_code == 0
    expect run_command("recover site").exit_code == 0
    expect_settled()
    expect summaries() == after_two_reports or (has_begun == false and summaries() == untouched)
  })
}

test "recover waits for an importer that's alive, and leaves its change to it" with scenarios {
  with_election(() => {
    (imported, recovered) = sim.pause_at_file_operation(
      100,
      1s,
      () => import_lines(two_reports),
      _ => {
        expect read_file("site/journal/0/changes.json") is not none
        result = run_command("recover site")
        expect summaries() == after_two_reports
        result
      },
    )

    expect imported.stdout == "2 applied, 0 repeated, 0 outdated, 0 conflicting\n"
    expect recovered == CommandResult {}
  })
}

test "recover finishes a dead importer's change before it waits for a live one" with scenarios {
  with_election(() => {
    abandon("0", `{"changes":[]}`)
    abandon("1", utah_entry)
    _ = tasks.all(
      () => hold_lock("site/journal/0", 5m),
      () => {
        wait(500ms)
        recovery = start_command("recover site")
        expect recovery.wait_for_exit(4m) is none
        expect run_command("show site").stdout.contains("Bo leads by 2, with 350 outstanding")
        expect recovery.wait_for_exit(2m) == 0
      },
    )

    expect_settled()
  })
}

test "an importer never takes the slot of one that has just died" with scenarios {
  set_time_limit(10m)
  run_as_written()
  with_election(() => {
    (imported, died) =
      at_each_file_operation(1m, () => import_lines(two_reports[..1]), _ => die_below_utah())

    if died is none { die_below_utah() }
    expect imported.exit_code == 0
    expect run_command("recover site").exit_code == 0
    expect run_command("show site").stdout.contains("Ada leads by 3, with 250 outstanding")
    expect_settled()
  })
}

// Kills an importer whose report has got as far as its town.
fn die_below_utah() {
  _ = tasks.all(
    () => hold_lock(folder_of("Utah")),
    () => {
      importer = start_command("import site -", piped_input: "{header}\n{two_reports[1]}\n")
      wait(500ms)
      importer.signal(:kill)
    },
  )
}

const second_init = "init site map.csv -c Cy -c Di"
const stale_journal = "the site's journal has an unfinished import from an earlier election"

test "init refuses a folder that still has another election's change" with scenarios {
  with_election(() => {
    abandon("0", utah_entry)
    expect run_command(second_init) == refusal("the site already has an election")
    remove_tree(folder_of(""))
    expect run_command(second_init) == refusal(stale_journal)
    remove_tree("site/journal")
    expect run_command(second_init).exit_code == 0
  })
}

test "wherever an importer died, the next election in its folder gets no votes" with scenarios {
  set_time_limit(10m)
  run_as_written()
  with_election(() => {
    (_, killed) = at_each_file_operation(1s, () => import_lines(two_reports), _ => kill())

    remove_tree(folder_of(""))
    started = run_command(second_init)
    if started.exit_code == 0 {
      expect run_command("recover site") == CommandResult {}
      expect run_command("show site").stdout.starts_with("Nation, version 0\n")
    } else {
      expect started == refusal(stale_journal) and killed is not none
    }
  })
}

// Runs recover while the importers of these slots are alive. They die without finishing.
fn recover_beside(live_slots: [Text]) -> CommandResult {
  (_, recovered) = tasks.all(
    () => tasks.map(live_slots, slot => hold_lock("site/journal/{slot}")),
    () => {
      wait(500ms)
      run_command("recover site")
    },
  )

  recovered
}

test "a damaged entry doesn't keep recover from waiting for a live importer" with scenarios {
  with_election(() => {
    abandon("0", "\{")
    abandon("1", utah_entry)
    expect recover_beside(["1"]).exit_code == 3
    expect run_command("show site").stdout.contains("Bo leads by 2, with 350 outstanding")
  })
}

data Slot { name: Text, is_damaged: Bool, is_alive: Bool }

test "recover finishes every sound entry, and names each other one once" with scenarios {
  set_time_limit(10m)
  run_as_written()
  all = ["0", "1", "2"].map(name => Slot {
    name,
    is_damaged: each(false, true),
    is_alive: each(false, true),
  })

  with_election(() => {
    for slot in all {
      abandon(slot.name, if slot.is_damaged { "\{" } else { utah_entry })
    }

    recovered = recover_beside(all.filter(slot => slot.is_alive).map(slot => slot.name))
    expect recovered.exit_code == if all.any(slot => slot.is_damaged) { 3 } else { 0 }
    for slot in all {
      expect (read_file("site/journal/{slot.name}/changes.json") is not none) == slot.is_damaged
      expect recovered.stderr.count("journal/{slot.name}:") == if slot.is_damaged { 1 } else { 0 }
    }
  })
}

// Several importers at once.
import sim
import tasks
import server/scenarios {
  HostProcess, power_loss, read_file, run_command, start_command, wait, write_file,
}
import ./helpers {
  expect_settled, folder_of, header, hold_lock, import_lines, nation_votes, with_election,
}
import ./interruptions { at_each_file_operation }

test "whoever gets a level first absorbs the others, and readers don't wait" with scenarios {
  lines = [
    "Ohio,Dayton,North,1,final,7,2", "Ohio,Akron,East,1,final,1,3", "Utah,Provo,West,1,final,2,2",
  ]
  with_election(() => {
    _ = tasks.all(
      () => hold_lock(folder_of("")),
      () => tasks.map(lines, line => { expect import_lines([line]).exit_code == 0 }),
      () => {
        wait(500ms)
        expect run_command("show site").stdout.starts_with("Nation, version 0\n")
      },
    )

    shown = run_command("show site").stdout
    expect shown.starts_with("Nation, version 1\n")
    expect shown.ends_with("Ada leads by 3, with 200 outstanding. The lead could still change.\n")
  })
}

// The first importer brings a report and the second corrects it, or they share only a town, a state
// or the nation.
test "however two importers overlap, the nation gets the newest of both" with scenarios {
  set_time_limit(10m)
  (second, verdict) = each(
    ("Ohio,Dayton,North,2,final,1,9", "Bo leads by 8, with 400"),
    ("Ohio,Dayton,South,1,final,1,9", "Bo leads by 3, with 200"),
    ("Ohio,Akron,East,1,final,1,9", "Bo leads by 3, with 350"),
    ("Utah,Provo,West,1,final,1,9", "Bo leads by 3, with 250"),
  )

  // After the short pause they run side by side. In the long one, the second gets as far as it can.
  pause = each(20ms, 1s)
  with_election(() => {
    (first_result, second_result) = at_each_file_operation(
      pause,
      () => import_lines(["Ohio,Dayton,North,1,final,7,2"]),
      _ => import_lines([second]),
    )

    expect first_result.exit_code == 0
    expect (second_result else import_lines([second])).exit_code == 0
    expect run_command("show site").stdout.contains(verdict)
    expect_settled()
  })
}

// Starts an import, and suspends it where it has left its mark for `parent` and holds no region.
fn suspend_below(parent: Str, line: Str) -> HostProcess {
  (_, importer) = tasks.all(
    () => hold_lock(folder_of(parent)),
    () => {
      process = start_command("import site -", piped_input: "{header}\n{line}\n")
      wait(500ms)
      process.signal(:stop)
      process
    },
  )

  importer
}

// The live importer's climb meets the other's in a town, a state or the nation.
test "an importer arrives even if the one that took its mark is killed" with scenarios {
  set_time_limit(10m)
  run_as_written()
  (place, parent, mark) = each(
    ("Ohio,Dayton,South", "Ohio/Dayton", "South"),
    ("Ohio,Akron,East", "Ohio", "Akron"),
    ("Utah,Provo,West", "", "Utah"),
  )
  with_election(() => {
    survivor = suspend_below(parent, "{place},1,final,0,9")
    mark_file = "{folder_of(parent)}/waiting/{mark}"
    expect read_file(mark_file) is not none

    (_, killed) = at_each_file_operation(
      1s,
      () => import_lines(["Ohio,Dayton,North,1,final,7,0"]),
      caller => sim.kill(caller),
    )

    // Taking the mark was among those operations.
    if killed is none { expect read_file(mark_file) is none }

    survivor.signal(:cont)
    expect survivor.wait_for_exit(1m) == 0
    power_loss()

    // Nobody has recovered yet, and only the survivor has votes for Bo.
    expect nation_votes() is "0,9" | "7,9"
    expect run_command("audit site").exit_code == 0

    has_begun = run_command("show site Ohio/Dayton/North").stdout.contains("revision 1")
    expect run_command("recover site").exit_code == 0
    expect nation_votes() == "7,9" or (not has_begun and nation_votes() == "0,9")
    expect_settled()
  })
}

test "an importer waits for a region's lock, however long it's held" with scenarios {
  with_election(() => {
    (_, imported) = tasks.all(
      () => hold_lock(folder_of("Utah"), 5m),
      () => import_lines(["Utah,Provo,West,1,final,7,2"]),
    )

    expect imported.exit_code == 0 and nation_votes() == "7,2"
  })
}

test "a stray file among the marks is left alone" with scenarios {
  with_election(() => {
    file = "{folder_of("")}/waiting/{each("Iowa", ".hidden")}"
    write_file(file, "")
    expect import_lines(["Utah,Provo,West,1,final,7,2"]).exit_code == 0
    expect nation_votes() == "7,2" and read_file(file) == ""
  })
}

// Several importers at once.
import sim
import tasks
import server/scenarios { run_command, wait }
import ./helpers { expect_settled, hold_lock, import_lines, with_election }

test "whoever gets a level first absorbs the others, and readers don't wait" with scenarios {
  lines = [
    "Ohio,Dayton,North,1,final,7,2", "Ohio,Akron,East,1,final,1,3", "Utah,Provo,West,1,final,2,2",
  ]
  with_election(() => {
    _ = tasks.all(
      () => hold_lock("site/nation"),
      () => tasks.map(lines, line => { expect import_lines([line]).exit_code == 0 }),
      () => {
        wait(500ms)
        expect run_command("show site").stdout.starts_with("Nation, version 0\n")
      },
    )

    shown = run_command("show site").stdout
    expect shown.starts_with("Nation, version 1\n")
    expect shown.ends_with("Ada leads by 3, with 200 outstanding. The lead could still change.\n")
  })
}

// The first importer brings a report and the second corrects it, or they share only a town, a state
// or the nation.
test "however two importers overlap, the nation gets the newest of both" with scenarios {
  set_time_limit(10m)
  (second, verdict) = each(
    ("Ohio,Dayton,North,2,final,1,9", "Bo leads by 8, with 400"),
    ("Ohio,Dayton,South,1,final,1,9", "Bo leads by 3, with 200"),
    ("Ohio,Akron,East,1,final,1,9", "Bo leads by 3, with 350"),
    ("Utah,Provo,West,1,final,1,9", "Bo leads by 3, with 250"),
  )
  with_election(() => {
    operation = each(1..=200)
    (first_result, second_result) = sim.pause_at_file_operation(
      operation,
      20ms,
      () => import_lines(["Ohio,Dayton,North,1,final,7,2"]),
      _ => import_lines([second]),
    )

    if operation == 200 { expect second_result is none }  // So no operation was left out.
    expect first_result.exit_code == 0
    expect (second_result else import_lines([second])).exit_code == 0
    expect run_command("show site").stdout.contains(verdict)
    expect_settled()
  })
}

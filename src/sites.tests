// Readers beside an importer.
import server/scenarios { CommandResult, run_command }
import ./helpers { import_lines, with_election }
import ./interruptions { at_each_file_operation }

const reads: [Str] = [
  "show site --depth 3",
  "show site Ohio --depth 2",
  "show site Ohio/Dayton --depth 1",
  "show site Ohio/Dayton/North",
  "show site Ohio --version 1 --depth 2 --json",
  "show site --turnout 60",
  "show site Ohio --turnout 60 --depth 2 --json",
  "pending site",
  "pending site Ohio/Dayton",
]

fn with_first_report(scene: fn()) {
  with_election(() => {
    expect import_lines(["Ohio,Dayton,North,1,partial,7,2"]).exit_code == 0
    scene()
  })
}

fn correct_it() -> CommandResult { import_lines(["Ohio,Dayton,North,2,final,8,30"]) }

fn read_all() -> List<CommandResult> { reads.map(command => run_command(command)) }

// Only a wait for the paused process could take this long.
const pause = 1m

fn without_waiting<T: Owned>(work: fn() -> T) -> T {
  start = Clock.monotonic()
  answer = work()
  expect Clock.monotonic() - start < pause / 2
  answer
}

test "wherever an importer stalls, readers get whole pages at once" with scenarios {
  set_time_limit(10m)
  run_as_written()
  with_first_report(() => {
    before = read_all()
    (imported, seen) = at_each_file_operation(
      pause,
      () => correct_it(),
      _ => without_waiting(() => {
        expect run_command("audit site").exit_code == 0
        read_all()
      }),
    )

    expect imported.exit_code == 0
    after = read_all()
    for at, shown in seen else after {
      expect shown.exit_code == 0 and (shown == before[at] or shown == after[at])
    }
  })
}

test "wherever a reader stalls, it gets one picture and holds no importer up" with scenarios {
  set_time_limit(10m)
  run_as_written()
  command = each(
    "show site --depth 3",
    "show site --turnout 60",
    "show site --turnout 60 --depth 3",
    "pending site",
    "audit site",
  )
  with_first_report(() => {
    before = run_command(command)
    (shown, imported) = at_each_file_operation(
      pause,
      () => run_command(command),
      _ => without_waiting(() => correct_it()),
    )

    expect (imported else correct_it()).exit_code == 0
    expect shown.exit_code == 0

    // An audit reads each region's latest page, so it may count versions from either side.
    if command != "audit site" { expect shown == before or shown == run_command(command) }
  })
}

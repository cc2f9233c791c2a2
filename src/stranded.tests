// Versions that are still climbing, with no journal entry that could carry them.
import server/scenarios {
  CommandResult, kill, main_host, power_loss, remove_file, run_command, write_file,
}
import ./helpers {
  abandon, correction, expect_settled, files_in, folder_of, header, import_lines, nation_votes,
  page_file, remove_tree, rival, west_reports, with_full_count, with_two_places,
}
import ./interruptions { at_each_file_operation }
import ./tampering { Damage }

// Gives the region the files of its own that it has in `backup`, and leaves its children alone.
fn restore(region: Str, backup: Map<Text, Text>) {
  folder = folder_of(region)
  for name, _ in files_in("site") {
    if "site/{name}".cut_last('/').0 != folder { continue }
    if backup.get(name) is some(page) {
      write_file("site/{name}", page)
    } else {
      remove_file("site/{name}")
    }
  }
}

// The nation's pages were copied before West's second report, and the states after it.
fn with_torn_backup(scene: fn()) {
  with_two_places(() => {
    expect import_lines([west_reports[0]]).exit_code == 0
    backup = files_in("site")
    expect import_lines([west_reports[1]]).exit_code == 0
    restore("", backup)
    scene()
  })
}

const corrected = """
  Nation, version 2
         Version  Ada   Bo  Outstanding  Electorate
  Ohio         0    0    0          100         100
  Utah         2   10  140            0         150
  Total            10  140          100         250
  Bo leads by 130, with 100 outstanding. The lead is secure.

  """

test "recover carries a correction that a backup left stranded" with scenarios {
  with_torn_backup(() => {
    expect run_command("recover site") == CommandResult {}
    expect run_command("show site").stdout == corrected
    expect_settled()
  })
}

test "recover carries a correction whose entry is damaged" with scenarios {
  with_torn_backup(() => {
    abandon("0", `{"cha`)
    recovered = run_command("recover site")
    expect recovered.exit_code == 3 and recovered.stdout == ""
    expect recovered.stderr.starts_with("totals: can't finish the change in journal/0: ")
    expect run_command("show site").stdout == corrected
  })
}

const places: [Str] = ["Ohio/Dayton/North", "Ohio/Dayton/South", "Utah/Provo/West"]
const parents: [Str] = ["Ohio/Dayton", "Utah/Provo", "Ohio", "Utah", ""]

fn latest_places() -> List<Text> {
  places.map(place => run_command("show site {place} --json").stdout)
}

// Recover leaves the places as they are and the nation with all of them, and then has no more to
// do.
fn expect_recovery() {
  latest = latest_places()
  expect run_command("recover site") == CommandResult {}
  power_loss()
  expect latest_places() == latest
  named = run_command("show site --depth 3 --json").stdout
  for page in latest { expect named.contains(page) }
  expect_settled()

  files = files_in("site")
  expect run_command("recover site") == CommandResult {}
  expect files_in("site") == files
}

const west_correction = "Utah,Provo,West,2,final,30,91"

test "wherever an importer died, recover needs no journal to bring every place up" with scenarios {
  set_time_limit(10m)
  run_as_written()
  south = each(correction, rival)
  with_full_count(() => {
    _ = at_each_file_operation(1s, () => import_lines([south, west_correction]), _ => kill())
    remove_tree("site/journal")
    expect_recovery()
  })
}

test "whenever each level of a backup was copied, recover brings every place up" with scenarios {
  set_time_limit(10m)
  nation_time = each(0..=3)
  state_time = each(nation_time..=3)
  town_time = each(state_time..=3)
  with_full_count(() => {
    var backups: List<Map<Text, Text>> = [files_in("site")]
    for line in [rival, west_correction, "Ohio,Dayton,North,2,withdrawn,,"] {
      _ = import_lines([line])
      backups.push(files_in("site"))
    }

    for at, time in [town_time, town_time, state_time, state_time, nation_time] {
      restore(parents[at], backups[time])
    }

    expect_recovery()

    // However many versions it had missed, the nation takes them in one.
    version = 1 + min(nation_time + 1, 3)
    expect run_command("show site").stdout.starts_with("Nation, version {version}\n")
  })
}

// South and West each have a correction that their town hasn't heard of.
fn with_stranded_places(scene: fn()) {
  with_full_count(() => {
    backup = files_in("site")
    expect import_lines([correction, west_correction]).exit_code == 0
    for parent in parents { restore(parent, backup) }
    scene()
  })
}

test "a stranded change climbs just when it needn't pass a damaged page" with scenarios {
  set_time_limit(10m)
  run_as_written()

  // No parent names a stranded version, so nothing would show that its place had lost it.
  damage = each(Damage.all.filter(kind => kind != :one_version_back))
  (region, votes) = each(
    ("Ohio/Dayton/North", "90,281"),
    ("Ohio/Dayton/South", "230,141"),
    ("Ohio/Dayton", "230,141"),
    ("Ohio", "230,141"),
    ("Utah/Provo/West", "90,280"),
    ("Utah", "90,280"),
  )
  with_stranded_places(() => {
    damage.inflict(region)
    recovered = run_command("recover site")
    expect recovered.exit_code == 3 and recovered.stdout == ""
    expect recovered.stderr.lines().size == 1
    is_lost = damage is :lost_page | :lost_folder
    expect recovered.stderr.contains(if is_lost { folder_of(region) } else { region })
    expect nation_votes() == votes
  })
}

test "recover names a place that's cut short, and carries another state's correction"
    with scenarios {
  with_two_places(() => {
    expect import_lines([west_reports[0]]).exit_code == 0
    backup = files_in("site")
    expect import_lines([west_reports[1]]).exit_code == 0
    for parent in parents { restore(parent, backup) }
    remove_tree("site/journal")
    write_file(page_file("Ohio/Dayton/North"), `{"region":`)

    recovered = run_command("recover site")
    expect recovered.exit_code == 3 and recovered.stdout == ""
    expect recovered.stderr.starts_with("totals: a page of Ohio/Dayton/North is damaged: ")
    expect run_command("show site --depth 2") == CommandResult {
      stdout: """
        Nation, version 2
               Version  Ada   Bo  Outstanding  Electorate
        Ohio         0    0    0          100         100
        Utah         2   10  140            0         150
        Total            10  140          100         250
        Bo leads by 130, with 100 outstanding. The lead is secure.

        Ohio, version 0
                Version  Ada  Bo  Outstanding  Electorate
        Dayton        0    0   0          100         100
        Total              0   0          100         100
        Nobody leads, with 100 outstanding.

        Ohio/Dayton, version 0
               Version  Ada  Bo  Outstanding  Electorate
        North        0    0   0          100         100
        Total             0   0          100         100
        Nobody leads, with 100 outstanding.

        Utah, version 2
               Version  Ada   Bo  Outstanding  Electorate
        Provo        2   10  140            0         150
        Total            10  140            0         150
        Bo leads by 130, with 0 outstanding. The lead is secure.

        Utah/Provo, version 2
               Version  Ada   Bo  Outstanding  Electorate
        West         2   10  140            0         150
        Total            10  140            0         150
        Bo leads by 130, with 0 outstanding. The lead is secure.

        """,
    }
  })
}

test "a journal that can't be read doesn't keep a stranded change from climbing" with scenarios {
  with_stranded_places(() => {
    main_host().edit_disk(disk => { disk.denied = ["site/journal"] })
    expect run_command("recover site").exit_code == 3
    expect nation_votes() == "90,281"
  })
}

test "wherever recover dies, the next one finishes the climb" with scenarios {
  set_time_limit(10m)
  run_as_written()
  cuts_power = each(false, true)
  with_stranded_places(() => {
    _ = at_each_file_operation(
      1s,
      () => run_command("recover site"),
      _ => if cuts_power { power_loss() } else { kill() },
    )

    expect_recovery()
    expect run_command("show site").stdout.starts_with("Nation, version 2\n")
  })
}

test "whatever fails, recover only succeeds if every stranded change has climbed" with scenarios {
  set_time_limit(10m)
  with_stranded_places(() => {
    recovered = simulate(() => run_command("recover site"))
    power_loss()
    if recovered.exit_code == 0 { expect nation_votes() == "90,281" }
    expect_recovery()
  })
}

test "however recover overlaps with an importer or another recover, all arrives" with scenarios {
  set_time_limit(10m)
  run_as_written()
  pause = each(20ms, 1s)
  (other, votes) = each(("recover site", "90,281"), ("import site north.csv", "91,281"))
  with_stranded_places(() => {
    write_file("north.csv", "{header}\nOhio,Dayton,North,2,final,51,40\n")
    (recovered, second) =
      at_each_file_operation(pause, () => run_command("recover site"), _ => run_command(other))

    expect recovered == CommandResult {} and (second else run_command(other)).exit_code == 0
    expect nation_votes() == votes
    expect_settled()
  })
}

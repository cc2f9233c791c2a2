// Copies of a site that have all of its files, but not all of its empty folders.
import io
import sim
import system
import tasks
import server/scenarios { CommandResult, kill, main_host, power_loss, run_command, write_file }
import ./helpers {
  abandon, correction, expect_settled, files_in, folder_of, header, hold_lock, import_lines,
  names_in, nation_votes, page_file, remove_tree, text_of, version_file, with_full_count,
}
import ./interruptions { at_each_file_operation }

const one_applied = "1 applied, 0 repeated, 0 outdated, 0 conflicting\n"

// The deepest go first, so a folder that had only empty folders goes too.
fn remove_empty_folders() {
  main_host().run_function(() => {
    for entry in io.walk("site", _ => true).reversed() { _ = io.remove_folder_if_empty(entry.path) }
  })
}

fn expect_corrected() {
  expect run_command("show site").stdout == """
    Nation, version 2
           Version  Ada   Bo  Outstanding  Electorate
    Ohio         2   60  190            0         300
    Utah         1   30   90            0         150
    Total            90  280            0         450
    Bo leads by 190, with 0 outstanding. The lead is secure.

    """
  expect run_command("audit site") == CommandResult {
    stdout: "8 regions and 20 versions add up, with 0 climbing and 0 unfinished imports\n",
  }
}

test "a site without its empty folders takes a correction" with scenarios {
  with_full_count(() => {
    remove_empty_folders()
    expect import_lines([correction]) == CommandResult { stdout: one_applied }
    expect_corrected()
  })
}

// Leaves the correction in the journal and on South's page, with no mark in Dayton.
fn strand_correction() {
  abandon(
    "0",
    `{"changes":[{"place":{"names":["Ohio","Dayton","South"]},`
      + `"report":{"revision":2,"status":"final","votes":[10,150]}}]}`,
  )
  south = "Ohio/Dayton/South"
  page = text_of(page_file(south))
  write_file(version_file(south, 1), page)
  write_file(
    page_file(south),
    page
      .replace(`"version":1`, `"version":2`)
      .replace(`"revision":1`, `"revision":2`)
      .replace("[150,10]", "[10,150]"),
  )
}

test "a correction that's stuck on such a site is finished, once" with scenarios {
  with_full_count(() => {
    strand_correction()
    remove_empty_folders()
    finished = if each(true, false) { run_command("recover site") } else { import_lines([]) }
    expect finished.stderr
      == "totals: finished an abandoned change: 0 applied, 1 repeated, 0 outdated, 0 conflicting\n"
    expect finished.exit_code == 0
    expect run_command("show site Ohio/Dayton/South").stdout.contains("version 2: revision 2")
    expect_corrected()
  })
}

fn correct_every_place_at_once() {
  lines = [correction, "Ohio,Dayton,North,2,final,51,40", "Utah,Provo,West,2,final,30,91"]
  for imported in tasks.map(lines, line => import_lines([line])) {
    expect imported == CommandResult { stdout: one_applied }
  }

  expect nation_votes() == "91,281"
  expect_settled()
}

test "three importers can start on such a site at once" with scenarios {
  with_full_count(() => {
    remove_empty_folders()
    correct_every_place_at_once()
  })
}

test "a town that's lost along with the empty folders is still damage" with scenarios {
  with_full_count(() => {
    remove_tree(folder_of("Ohio/Dayton"))
    remove_empty_folders()
    before = files_in("site")
    expect import_lines([correction]) == CommandResult {
      exit_code: 3,
      stderr: "totals: {page_file("Ohio/Dayton")}: no such file or folder\n",
    }

    expect files_in("site") == before
  })
}

table Place | path: Str {
  north     | "Ohio/Dayton/North"
  south     | "Ohio/Dayton/South"
  west      | "Utah/Provo/West"
}

type Small = Int where 0 <= it <= 4
data Sent { place: Place, revision: Small, votes: Small }
type Batch = List<Sent> where it.size <= 3
type Step = send(Batch) | recover | show_all | show(Place) | pending | audit | init
type Steps = List<Step> where it.size <= 5

fn Sent.line(self) -> Text {
  "{@place.path.replace("/", ",")},{@revision},final,{@votes},0\n"
}

fn Step.run(self, site: Str) -> CommandResult {
  match self {
    :send(batch) =>
      run_command("import {site} -", input: "{header}\n{batch.map(sent => sent.line()).join("")}")
    :recover => run_command("recover {site}")
    :show_all => run_command("show {site} --depth 3")
    :show(place) => run_command("show {site} {place.path}")
    :pending => run_command("pending {site}")
    :audit => run_command("audit {site}")
    :init => run_command("init {site} map.csv -c Cy")
  }
}

// Copies every file of the site, and each empty folder with this chance in four.
fn back_up(chance: Small) {
  main_host().run_function(() => {
    for entry in io.walk("site", _ => true) {
      target = "backup/{entry.name}"
      if entry.stat.kind == :file {
        io.make_folders(system.any_path(target.cut_last('/').0))

        // io.copy_file would tidy away the temporary file of a save that was killed.
        io.open_to_write(system.any_path(target)).add(io.read(entry.path))
      } else if Sim.below(4) < chance {
        io.make_folders(system.any_path(target))
      }
    }
  })
}

test "every command does the same on a copy as on the original" (
  interrupted: Batch,
  chance: Small,
  steps: Steps,
) with scenarios {
  set_time_limit(10m)
  with_full_count(() => {
    _ = sim.pause_at_file_operation(
      1 + Sim.below(300),
      1s,
      () => Step.send(interrupted).run("site"),
      _ => kill(),
    )

    back_up(chance)
    expect files_in("backup") == files_in("site")
    for step in steps + [:recover, :audit] {
      names = names_in("backup")
      expect step.run("backup") == step.run("site")
      expect files_in("backup") == files_in("site")
      if step is :show_all | :show(_) | :pending | :audit { expect names_in("backup") == names }
    }
  })
}

test "on such a site, whoever gets a level first still absorbs the others" with scenarios {
  with_full_count(() => {
    remove_empty_folders()
    _ = tasks.all(() => hold_lock(folder_of("")), () => correct_every_place_at_once())
    expect run_command("show site").stdout.starts_with("Nation, version 2\n")
  })
}

test "however two importers overlap on such a site, both arrive" with scenarios {
  set_time_limit(10m)
  run_as_written()
  with_full_count(() => {
    remove_empty_folders()
    neighbor = "Ohio,Dayton,North,2,final,51,40"
    (first, second) =
      at_each_file_operation(1s, () => import_lines([correction]), _ => import_lines([neighbor]))

    expect first == CommandResult { stdout: one_applied }
    expect (second else import_lines([neighbor])) == first
    expect nation_votes() == "91,280"
    expect_settled()
  })
}

test "whatever fails on such a site, sending the correction again applies it once" with scenarios {
  set_time_limit(10m)
  with_full_count(() => {
    remove_empty_folders()
    imported = simulate(() => import_lines([correction]))
    power_loss()
    if imported.exit_code == 0 { expect nation_votes() == "90,280" }
    expect import_lines([correction]).exit_code == 0
    expect_corrected()
  })
}

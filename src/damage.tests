// Sites whose files aren't as this program left them.
import server/scenarios { CommandResult, read_file, run_command, write_file }
import ./helpers {
  abandon, folder_of, import_lines, nation_votes, page_file, remove_tree, text_of, utah_entry,
  version_file, with_election,
}
import ./tampering { Damage, replace_in }

test "a page with no next version is damaged, and holds no other import up" with scenarios {
  region = each("Utah", "Utah/Provo/West")
  with_election(() => {
    // The version that its parent names is still there, so nothing else is found first.
    write_file(version_file(region, 0), text_of(page_file(region)))
    replace_in(page_file(region), `"version":0,"cand`, `"version":9223372036854775807,"cand`)
    abandon("0", utah_entry)
    imported = import_lines(["Ohio,Dayton,North,1,final,7,2"])
    expect imported.exit_code == 0
    expect imported.stderr
      == "totals: can't finish the change in journal/0: {region} has run out of versions\n"
  })
}

test "a town whose folder is lost is damage, and not a mistake in the input" with scenarios {
  with_election(() => {
    remove_tree(folder_of("Utah/Provo"))
    lost = CommandResult {
      exit_code: 3,
      stderr: "totals: {page_file("Utah/Provo")}: no such file or folder\n",
    }

    expect import_lines(["Utah,Provo,West,1,final,7,2"]) == lost
    expect run_command("show site Utah/Provo") == lost
  })
}

fn mark_waiting(region: Str) {
  names = region.split('/').list()
  parent = names[..names.size - 1].join("/")
  write_file("{folder_of(parent)}/waiting/{names[names.size - 1]}", "")
}

const places: [Str] = [
  "Ohio/Dayton/North", "Ohio/Dayton/South", "Ohio/Akron/East", "Utah/Provo/West",
]

fn line_for(place: Str, revision: Int) -> Text {
  "{place.replace("/", ",")},{revision},final,{revision},0"
}

test "damage fails just the imports that have to pass it, as damage" with scenarios {
  set_time_limit(10m)
  run_as_written()
  damage = each(Damage.all)
  region = each("Ohio", "Ohio/Dayton", "Ohio/Dayton/North")
  place = each(places)
  is_marked = each(false, true)
  with_election(() => {
    for reported in places { expect import_lines([line_for(reported, 5)]).exit_code == 0 }
    damage.inflict(region)
    if is_marked { mark_waiting(region) }
    imported = import_lines([line_for(place, 6)])
    if place.starts_with(region) {
      expect imported.exit_code == 3
      expect nation_votes() == "20,0"
    } else {
      expect imported.exit_code == 0
      expect nation_votes() == "21,0"
    }

    // The page that `show` starts from isn't checked against its parent.
    is_sound_alone = damage is :one_version_back | :other_candidates
    expect run_command("show site {region}").exit_code == if is_sound_alone { 0 } else { 3 }
    expect run_command("show site --depth 3").exit_code == 3
    for depth in [0, 3] {
      expect run_command("show site --turnout 60 --depth {depth}")
        is CommandResult { exit_code: 3, stdout: "", .. }
    }

    expect run_command("show site Utah --turnout 60").exit_code == 0
    expect run_command("pending site") is CommandResult { exit_code: 3, stdout: "", .. }
    expect run_command("pending site Utah").exit_code == 0
    expect run_command("audit site").exit_code == 3
  })
}

test "an import doesn't build on a page that has gone back" with scenarios {
  north = "Ohio/Dayton/North"
  revisions: List<Int> = each([6], [1, 2])
  with_election(() => {
    expect import_lines([line_for(north, 5)]).exit_code == 0
    Damage.one_version_back.inflict(north)
    lines = revisions.map(revision => line_for(north, revision))
    expect import_lines(lines.map(line => line[..])) == CommandResult {
      exit_code: 3,
      stderr: "totals: {north} has no version 1 that matches its parent's row\n",
    }

    expect nation_votes() == "5,0"
  })
}

test "recovery changes no page if the change has to pass a damaged one" with scenarios {
  set_time_limit(10m)
  run_as_written()
  damage = each(Damage.all)
  region = each("Utah", "Utah/Provo", "Utah/Provo/West")
  with_election(() => {
    expect import_lines([line_for("Utah/Provo/West", 0)]).exit_code == 0
    damage.inflict(region)
    place_file = page_file("Utah/Provo/West")
    before = read_file(place_file)
    abandon("0", utah_entry)
    expect run_command("recover site").exit_code == 3
    expect read_file(place_file) == before and nation_votes() == "0,0"
    expect read_file("site/journal/0/changes.json") == utah_entry
  })
}

test "a dead importer's mark on a damaged page doesn't fail its neighbor" with scenarios {
  with_election(() => {
    mark_waiting("Ohio/Dayton/North")
    Damage.garbled.inflict("Ohio/Dayton/North")
    expect import_lines([line_for("Ohio/Dayton/South", 1)])
      == CommandResult { stdout: "1 applied, 0 repeated, 0 outdated, 0 conflicting\n" }
    expect nation_votes() == "1,0"
  })
}

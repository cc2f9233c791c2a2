// Sites whose files aren't as this program left them.
import server/scenarios { CommandResult, read_file, run_command, write_file }
import ./helpers { abandon, import_lines, remove_tree, utah_entry, with_election }

fn folder_of(region: Str) -> Text {
  "site/nation{region.split('/').map(name => "/regions/{name}").join("")}"
}

fn edit_file(file: Str, change: fn(Str) -> Text) {
  write_file(file, change(read_file(file) else panic("{file} was published")))
}

test "a page with no next version is damaged, and holds no other import up" with scenarios {
  region = each("Utah", "Utah/Provo/West")
  with_election(() => {
    edit_file(
      "{folder_of(region)}/page.json",
      page => page.replace(`"version":0,"cand`, `"version":9223372036854775807,"cand`),
    )
    abandon("0", utah_entry)
    imported = import_lines(["Ohio,Dayton,North,1,final,7,2"])
    expect imported.exit_code == 0
    expect imported.stderr
      == "totals: can't finish the change in journal/0: {region} has run out of versions\n"
  })
}

test "a town whose folder is lost is damage, and not a mistake in the input" with scenarios {
  with_election(() => {
    remove_tree(folder_of("Utah/Provo"))
    lost = CommandResult {
      exit_code: 3,
      stderr: "totals: {folder_of("Utah/Provo")}/page.json: no such file or folder\n",
    }

    expect import_lines(["Utah,Provo,West,1,final,7,2"]) == lost
    expect run_command("show site Utah/Provo") == lost
  })
}

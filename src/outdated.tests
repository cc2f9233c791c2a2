// What an import says of the places whose reports it passed over.
import tasks
import server/scenarios { CommandResult, run_command, wait }
import ./helpers {
  abandon, correction, folder_of, hold_lock, import_lines, nation_votes, utah_entry, with_election,
  with_full_count,
}

fn south(revision: Int) -> Text { "Ohio,Dayton,South,{revision},final,150,11" }

fn south_is_at(standing: Int, highest: Int) -> Text {
  "totals: Ohio/Dayton/South is at revision {standing}, so revision {highest} is outdated\n"
}

const west = "Utah,Provo,West,2,final,30,91"

test "a place that's stuck behind a mistyped revision is named, once" with scenarios {
  with_full_count(() => {
    expect import_lines([south(22)])
      == CommandResult { stdout: "1 applied, 0 repeated, 0 outdated, 0 conflicting\n" }
    expect import_lines([
      "Ohio,Dayton,South,4,final,10,150",
      "Ohio,Dayton,South,3,final,10,100",
      west,
    ])
      == CommandResult {
        stdout: "1 applied, 0 repeated, 2 outdated, 0 conflicting\n",
        stderr: "totals: Ohio/Dayton/South is at revision 22, so revision 4 is outdated\n",
      }

    expect import_lines(["Ohio,Dayton,South,23,final,10,150"]).stderr == ""
    expect nation_votes() == "90,281"
  })
}

test "a place isn't named if one of its reports was applied, repeated or conflicting"
    with scenarios {
  older = "Ohio,Dayton,South,1,final,150,10"
  with_full_count(() => {
    expect import_lines([correction, older])
      == CommandResult { stdout: "1 applied, 0 repeated, 1 outdated, 0 conflicting\n" }
    expect import_lines([correction, older])
      == CommandResult { stdout: "0 applied, 1 repeated, 1 outdated, 0 conflicting\n" }
    expect import_lines([older, south(2)]).stderr
      == "totals: Ohio/Dayton/South already has a different revision 2\n"
  })
}

test "outdated places follow the conflicts, in the file's order" with scenarios {
  with_full_count(() => {
    expect import_lines([
      "Utah,Provo,West,0,final,1,1", "Ohio,Dayton,South,1,final,10,150",
      "Ohio,Dayton,North,0,final,1,1",
    ])
      == CommandResult {
        exit_code: 4,
        stdout: "0 applied, 0 repeated, 2 outdated, 1 conflicting\n",
        stderr: "totals: Ohio/Dayton/South already has a different revision 1\n"
          + "totals: Utah/Provo/West is at revision 1, so revision 0 is outdated\n"
          + "totals: Ohio/Dayton/North is at revision 1, so revision 0 is outdated\n",
      }
  })
}

test "the largest revision is printed as it would be sent" with scenarios {
  largest = Int.max_value()
  with_full_count(() => {
    expect import_lines([south(largest)]).exit_code == 0
    expect import_lines([south(largest - 1)]).stderr == south_is_at(largest, largest - 1)
  })
}

// Another importer takes South from revision 22 to 30 between this file's two reports for it.
test "the revision that's named stood when the file's highest was judged" with scenarios {
  (first, second, errors) = each(
    (4, 3, south_is_at(22, 4)),
    (3, 4, south_is_at(30, 4)),
    (4, 4, south_is_at(22, 4)),
    (23, 24, Text("")),
  )
  with_full_count(() => {
    expect import_lines([south(22)]).exit_code == 0
    (_, imported, _) = tasks.all(
      () => hold_lock(folder_of("Utah/Provo/West"), 5s),
      () => import_lines([south(first), west, south(second)]),
      () => {
        wait(1s)
        expect import_lines([south(30)]).exit_code == 0
      },
    )

    expect imported.exit_code == 0 and imported.stderr == errors
  })
}

test "finishing an abandoned change names no place" with scenarios {
  finished =
    "totals: finished an abandoned change: 0 applied, 0 repeated, 1 outdated, 0 conflicting\n"
  with_full_count(() => {
    expect import_lines([west]).exit_code == 0
    abandon("0", utah_entry)
    if each(true, false) {
      expect run_command("recover site") == CommandResult { stderr: finished }
    } else {
      expect import_lines([south(0)]).stderr == finished + south_is_at(1, 0)
    }
  })
}

test "an outdated place's name is escaped as a conflict's is" with scenarios {
  place = "a,b,c\u{202e}d"
  with_election(["{place},9"], () => {
    expect import_lines(["{place},2,final,1,1"]).exit_code == 0
    (start, _) = import_lines(["{place},2,final,2,2"]).stderr.cut_text(" already has")
    expect not start.contains("\u{202e}")
    expect import_lines(["{place},1,final,1,1"]).stderr
      == "{start} is at revision 2, so revision 1 is outdated\n"
  })
}

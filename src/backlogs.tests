// The list of pending places.
import server/scenarios { CommandResult, run_command }
import ./helpers { import_lines, refusal, with_election, with_full_count }

test "pending reads the versions that its page names, and keeps ties in the map's order"
    with scenarios {
  places: [Str] = [
    "Utah,Provo,West,150", "Utah,Ogden,Zion,150", "Ohio,Dayton,North,100", "Utah,Provo,Annex,150",
    "Utah,Ogden,Mill,0", "Utah,Provo,East,1200", "Utah,Ogden,Park,80",
  ]
  with_election(places, () => {
    expect import_lines([
      "Utah,Provo,West,2,withdrawn,,", "Utah,Ogden,Park,1,final,40,30",
    ]).exit_code == 0
    expect import_lines(["Utah,Provo,East,1,final,600,500"]).exit_code == 0
    expect run_command("pending site Utah --version 1") == CommandResult {
      stdout: """
        Utah, version 1: 1 of 6 final
        Utah/Provo/East: no report, 1,200 outstanding
        Utah/Provo/West: withdrawn at revision 2, 150 outstanding
        Utah/Provo/Annex: no report, 150 outstanding
        Utah/Ogden/Zion: no report, 150 outstanding
        Utah/Ogden/Mill: no report, 0 outstanding

        """,
    }
  })
}

test "when every place is final, there's only the heading" with scenarios {
  with_full_count(() => {
    expect run_command("pending site")
      == CommandResult { stdout: "Nation, version 1: 3 of 3 final\n" }
  })
}

test "a polling place is a region of one place" with scenarios {
  with_full_count(() => {
    expect run_command("pending site Utah/Provo/West").stdout
      == "Utah/Provo/West, version 1: 1 of 1 final\n"
    expect run_command("pending site Utah/Provo/West --version 0").stdout
      == "Utah/Provo/West, version 0: 0 of 1 final\nUtah/Provo/West: no report, 150 outstanding\n"
  })
}

test "pending refuses what show refuses" with scenarios {
  (words, message) = each(
    ("site Iowa", "Iowa isn't on the map"),
    ("site Ohio/Akron/East/Annex", "Ohio/Akron/East/Annex isn't on the map"),
    ("site Ohio --version 1", "Ohio is only at version 0"),
    ("elsewhere", "the site has no election"),
  )
  with_election(() => {
    expect run_command("{each("show", "pending")} {words}") == refusal(message)
    expect run_command("pending site --version {each("x", "-1")}").exit_code == 2
  })
}

// The votes that are expected at a turnout.
import server/scenarios { CommandResult, run_command, write_file }
import ./helpers { import_lines, page_file, with_election }
import ./regions { Region }
import ./reports { Report, Status }
import ./tallies { max_count }

// Each content is a status, with Ada's votes and Bo's.
fn place_with(electorate: Count, contents: [(Status, Count, Count)]) -> Page {
  var place =
    Page.for_place(Region { names: ["Ohio", "Dayton", "North"] }, ["Ada", "Bo"], electorate)
  for (status, ada, bo) in contents {
    place = place.with_report(Report { revision: 1, status, votes: [ada, bo] })
      else panic("the contents differ")
  }

  place
}

test "a final place expects no more votes" {
  expect expected_at(place_with(100, [(:final, 25, 20)]), each(1, 60, 100)) == 0
}

test "any other place expects the rest of its share, or nothing once it's past that" {
  expect expected_at(place_with(200, []), 60) == 120
  expect expected_at(place_with(200, [(:withdrawn, 0, 0)]), 60) == 120
  expect expected_at(place_with(200, [(:partial, 50, 30)]), 60) == 40
  expect expected_at(place_with(200, [(:partial, 50, each(70, 71, 150))]), 60) == 0
}

test "a share is rounded up to a whole vote, exactly, at any size" {
  expect expected_at(place_with(101, []), 60) == 61
  expect expected_at(place_with(100, []), 7) == 7
  expect expected_at(place_with(1, []), 1) == 1
  expect expected_at(place_with(0, []), 100) == 0
  expect expected_at(place_with(max_count - 1, []), 99) == 990_000_000_000_000
  expect expected_at(place_with(max_count, []), 100) == max_count
}

test "a disputed place ends with the most that any content gives" {
  expect expected_at(place_with(200, [(:final, 150, 10), (:final, 10, 150)]), each(1, 100)) == 140

  // It counts 8 and 5. The final content ends with 17, and the partial one with at least 15.
  mixed = place_with(100, [(:final, 8, 9), (:partial, 10, 5)])
  expect expected_at(mixed, each(1, 17)) == 4
  expect expected_at(mixed, 60) == 47

  three = place_with(100, [(:final, 8, 9), (:partial, 30, 5), (:withdrawn, 0, 0)])
  expect expected_at(three, 20) == 35
  expect expected_at(three, 36) == 36
}

const five_places: [Str] = [
  "Ohio,Dayton,North,100", "Ohio,Dayton,South,200", "Ohio,Akron,East,2002", "Utah,Provo,West,150",
  "Utah,Provo,Park,101",
]

fn with_early_count(scene: fn()) {
  with_election(five_places, () => {
    expect import_lines([
      "Ohio,Dayton,North,1,final,25,20", "Ohio,Dayton,South,1,partial,50,30",
      "Utah,Provo,West,1,partial,30,90", "Utah,Provo,Park,2,withdrawn,,",
    ]).exit_code == 0
    scene()
  })
}

test "a turnout puts the expected votes in place of the outstanding ones" with scenarios {
  with_early_count(() => {
    expect run_command("show site --turnout 60") == CommandResult {
      stdout: """
        Nation, version 1
               Version  Ada   Bo  Expected  Electorate
        Ohio         1   75   50     1,242       2,302
        Utah         1   30   90        61         251
        Total           105  140     1,303       2,553
        Bo leads by 35, with 1,303 expected at 60% turnout. The lead could still change.

        """,
    }
  })
}

test "each table below the first has its own expected votes" with scenarios {
  with_early_count(() => {
    expect run_command("show site Utah/Provo --depth 1 --turnout 60") == CommandResult {
      stdout: """
        Utah/Provo, version 1
               Version  Ada  Bo  Expected  Electorate
        West         1   30  90         0         150
        Park         1    0   0        61         101
        Total            30  90        61         251
        Bo leads by 60, with 61 expected at 60% turnout. The lead could still change.

        Utah/Provo/West, version 1: revision 1, partial
               Version  Ada  Bo  Expected  Electorate
        Total            30  90         0         150
        Bo leads by 60, with 0 expected at 60% turnout. The lead is secure.

        Utah/Provo/Park, version 1: revision 2, withdrawn
               Version  Ada  Bo  Expected  Electorate
        Total             0   0        61         101
        Nobody leads, with 61 expected at 60% turnout.

        """,
    }
  })
}

test "an old page expects what its own places did, each rounded up" with scenarios {
  with_early_count(() => {
    expect run_command("show site --version 0 --turnout 1") == CommandResult {
      stdout: """
        Nation, version 0
               Version  Ada  Bo  Expected  Electorate
        Ohio         0    0   0        24       2,302
        Utah         0    0   0         4         251
        Total             0   0        28       2,553
        Nobody leads, with 28 expected at 1% turnout.

        """,
    }
  })
}

test "each line of JSON ends with its page's expected votes" with scenarios {
  with_early_count(() => {
    expect run_command("show site Ohio/Dayton --turnout 60 --json") == CommandResult {
      stdout: `{"region":{"names":["Ohio","Dayton"]},"version":1,"candidates":["Ada","Bo"],`
        + `"total":{"electorate":300,"outstanding":120,"votes":[75,50]},"rows":{`
        + `"North":{"version":1,"tally":{"electorate":100,"outstanding":0,"votes":[25,20]}},`
        + `"South":{"version":1,"tally":{"electorate":200,"outstanding":120,"votes":[50,30]}}},`
        + `"lead":{"candidate":"Ada","margin":25,"is_secure":false},"expected":40}`
        + "\n",
    }

    expect run_command("show site Utah/Provo/Park --turnout 60 --json").stdout
      .ends_with(`"lead":null,"expected":61}` + "\n")
  })
}

test "a table has the expected votes of its disputed places" with scenarios {
  with_election(five_places, () => {
    expect import_lines([
      "Ohio,Dayton,North,1,final,8,9", "Ohio,Dayton,North,1,partial,10,5",
      "Ohio,Dayton,South,1,final,150,10", "Ohio,Dayton,South,1,final,10,150",
    ]).exit_code == 4
    expect run_command("show site Ohio/Dayton --turnout 60") == CommandResult {
      stdout: """
        Ohio/Dayton, version 1
               Version  Ada  Bo  Expected  Electorate
        North        2    8   5        47         100
        South        2   10  10       140         200
        Total            18  15       187         300
        Ada leads by 3, with 187 expected at 60% turnout. The lead could still change.
        2 places are disputed.

        """,
    }

    expect run_command("show site Ohio/Dayton --turnout 100") == CommandResult {
      stdout: """
        Ohio/Dayton, version 1
               Version  Ada  Bo  Expected  Electorate
        North        2    8   5        87         100
        South        2   10  10       140         200
        Total            18  15       227         300
        Ada leads by 3, with 227 expected at 100% turnout. The lead could still change.
        2 places are disputed.

        """,
    }
  })
}

test "a lead isn't secure just because it exceeds the expected votes" with scenarios {
  with_early_count(() => {
    expect run_command("show site Ohio/Dayton --turnout 40").stdout
      .ends_with("Ada leads by 25, with 0 expected at 40% turnout. The lead could still change.\n")
    expect run_command("show site Ohio/Dayton --turnout 40 --json").stdout
      .contains(`"margin":25,"is_secure":false},"expected":0}`)
  })
}

test "a turnout is a whole number from 1 to 100" with scenarios {
  with_election(() => {
    shown =
      run_command("show site --turnout {each("101", "0", "-1", "60.5", "60%", "6e1", "x", "")}")
    expect shown.exit_code == 2 and shown.stdout == "" and shown.stderr.contains("turnout")
  })
}

test "with a turnout, a damaged place far below gives no table" with scenarios {
  with_early_count(() => {
    write_file(page_file("Utah/Provo/West"), `{"region":{"names":["Utah","Provo","West`)
    shown = run_command("show site --turnout 60{each("", " --depth 3", " --depth 1 --json")}")
    expect shown.exit_code == 3 and shown.stdout == "" and shown.stderr.contains("Utah/Provo/West")
    expect run_command("show site Ohio --turnout 60").exit_code == 0

    // Without one, show reads no further down than it prints.
    expect run_command("show site --depth 2").exit_code == 0
  })
}

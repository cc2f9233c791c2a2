// These tests run the real main on a simulated machine.
import server/scenarios {
  CommandResult, check_concurrent, power_loss, read_file, run_command, write_file,
}
import ./helpers {
  header, import_lines, init_command, page_file, refusal, text_of, with_election, with_map,
}

test "init gives each region a page, and never starts over" with scenarios {
  with_map(() => {
    expect run_command(init_command) == CommandResult { stdout: "4 polling places\n" }
    expect read_file(page_file("Utah"))
      == `{"region":{"names":["Utah"]},"version":0,"candidates":["Ada","Bo"],`
        + `"total":{"electorate":150,"outstanding":150,"votes":[0,0]},"rows":{"Provo":`
        + `{"version":0,"tally":{"electorate":150,"outstanding":150,"votes":[0,0]}}}}`
    expect run_command(init_command) == refusal("the site already has an election")
  })
}

test "init refuses a bad map" with scenarios {
  (lines, message) = each(
    ("", "the map has no polling places"),
    ("a,b,c,1\na,b,c,2\n", "line 3: a/b/c is listed twice"),
    ("a,..,c,1\n", "line 2: town has to be {name_rule}"),
    ("a,b,c\u{9b}2J,1\n", "line 2: place has to be {name_rule}"),
    ("a,b,c,-1\n", "line 2: electorate has to be a whole number from 0 to 1,000,000,000,000,000"),
    ("a,b,c,1000000000000000\nd,e,f,1\n", "Nation has more than 1,000,000,000,000,000 voters"),
    ("a,b,c,10", "the input doesn't end with a newline, so it may be cut short"),
  )
  with_map(() => {
    expect run_command("init site - -c Ada", input: "state,town,place,electorate\n{lines}")
      == refusal(message)
    expect read_file(page_file("")) is none
  })
}

test "init refuses bad candidates" with scenarios {
  with_map(() => {
    expect run_command("init site map.csv") == refusal("name each candidate with --candidate")
    expect run_command("init site map.csv -c Bo -c Bo") == refusal("two columns would be named Bo")
    expect run_command("init site map.csv -c town") == refusal("two columns would be named town")
    expect run_command("init site map.csv -c {each("a/b", "a\u{85}b")}")
      == refusal("a candidate's name has to be {name_rule}")
  })
}

test "of two inits at once, one wins" with scenarios {
  with_map(() => check_concurrent(init_command, "init site map.csv -c Cy", busy: ["another init"]))
}

test "whatever fails, init leaves the whole election or none" with scenarios {
  set_time_limit(10m)
  with_map(() => {
    started = simulate(() => run_command(init_command))
    if started.exit_code == 0 { power_loss() } else { _ = run_command(init_command) }
    expect import_lines(["Utah,Provo,West,1,final,7,2"]).exit_code == 0
    power_loss()
    expect run_command("audit site").stdout.starts_with("10 regions and 14 versions add up")
  })
}

test "init keeps nothing of an earlier one that was killed" with scenarios {
  with_map(() => {
    write_file("site/.nation-draft/regions/Iowa/page.json", "")
    expect run_command(init_command).exit_code == 0
    expect run_command("show site Iowa") == refusal("Iowa isn't on the map")
  })
}

test "show prints any region's table" with scenarios {
  with_election(() => {
    expect run_command("show site").stdout == """
      Nation, version 0
             Version  Ada  Bo  Outstanding  Electorate
      Ohio         0    0   0          350         350
      Utah         0    0   0          150         150
      Total             0   0          500         500
      Nobody leads, with 500 outstanding.

      """
    expect run_command("show site Ohio/Akron/East --json").stdout
      == `{"region":{"names":["Ohio","Akron","East"]},"version":0,"candidates":["Ada","Bo"],`
        + `"total":{"electorate":50,"outstanding":50,"votes":[0,0]},"rows":{},"lead":null}`
        + "\n"
  })
}

test "a table shows each direction mark in a name, and JSON keeps it" with scenarios {
  with_map(() => {
    map = "state,town,place,electorate\nS,T,North,100\nS,T,North\u{200e},100\nS,T,So\u{61c}uth,50\n"
    expect run_command("init site - -c Ada\u{200f} -c Bo", input: map).exit_code == 0
    expect run_command("show site S/T").stdout == """
      S/T, version 0
              Version  Ada\u{fffd}  Bo  Outstanding  Electorate
      North         0     0   0          100         100
      North\u{fffd}        0     0   0          100         100
      So\u{fffd}uth        0     0   0           50          50
      Total               0   0          250         250
      Nobody leads, with 250 outstanding.

      """
    expect run_command("show site S/T --turnout 60").stdout.count("\u{fffd}") == 3
    expect run_command("show site S/T --json").stdout
      .contains(each("North\u{200e}", "So\u{61c}uth", "Ada\u{200f}"))
  })
}

test "show refuses what isn't there" with scenarios {
  path = each("Iowa", "Ohio/Provo", "..", "Ohio/Akron/East/Annex")
  with_election(() => {
    expect run_command("show site {path}") == refusal("{path} isn't on the map")
    expect run_command("show elsewhere") == refusal("the site has no election")
  })
}

test "a page that doesn't add up is never shown" with scenarios {
  with_election(() => {
    file = page_file("Utah")
    page = text_of(file)
    write_file(
      file,
      page.replace(
        `"outstanding":150,"votes":[0,0]},"rows"`,
        `"outstanding":0,"votes":[9,0]},"rows"`,
      ),
    )
    shown = run_command("show site Utah")
    expect shown.exit_code == 3 and shown.stdout == ""
    expect shown.stderr.starts_with("totals: a page of Utah is damaged: ")
  })
}

test "reports climb to the nation, in one version for each region" with scenarios {
  with_election(() => {
    expect import_lines([
      "Ohio,Dayton,North,1,final,70,20", "Ohio,Dayton,South,1,partial,150,10",
      "Ohio,Akron,East,1,final,30,15",
    ]) == CommandResult { stdout: "3 applied, 0 repeated, 0 outdated, 0 conflicting\n" }
    expect run_command("show site").stdout == """
      Nation, version 1
             Version  Ada  Bo  Outstanding  Electorate
      Ohio         1  250  45           40         350
      Utah         0    0   0          150         150
      Total           250  45          190         500
      Ada leads by 205, with 190 outstanding. The lead is secure.

      """

    expect import_lines(["Ohio,Akron,East,2,withdrawn,,"]).exit_code == 0
    expect run_command("show site").stdout
      .ends_with("Ada leads by 190, with 240 outstanding. The lead could still change.\n")
  })
}

test "repeats and older revisions change nothing, and nor does a conflict that's sent again"
    with scenarios {
  with_election(() => {
    expect import_lines(["Utah,Provo,West,2,final,7,2"]).exit_code == 0
    shown = run_command("show site")
    expect import_lines(["Utah,Provo,West,2,final,7,2", "Utah,Provo,West,1,withdrawn,0,0"])
      == CommandResult { stdout: "0 applied, 1 repeated, 1 outdated, 0 conflicting\n" }
    expect run_command("show site") == shown

    conflict = CommandResult {
      exit_code: 4,
      stdout: "0 applied, 0 repeated, 0 outdated, 1 conflicting\n",
      stderr: "totals: Utah/Provo/West already has a different revision 2\n",
    }

    expect import_lines(["Utah,Provo,West,2,final,2,7"]) == conflict
    disputed = run_command("show site")
    expect disputed.stdout.starts_with("Nation, version 2\n")
    expect import_lines(["Utah,Provo,West,2,final,2,7"]) == conflict
    expect run_command("show site") == disputed
  })
}

test "columns are found by their names" with scenarios {
  with_election(() => {
    input = "Bo,Ada,status,revision,place,town,state\r\n9,1,final,0,West,Provo,Utah\r\n"
    expect run_command("import site -", input: input).exit_code == 0
    expect run_command("show site Utah").stdout.contains("Bo leads by 8")
    expect run_command("import site -", input: input.replace("Bo", "Cy"))
      == refusal("the columns have to be {header}")
  })
}

// Neither the candidates nor the columns are in alphabetical order, or in each other's.
test "each candidate gets the votes in their own column" with scenarios {
  with_map(() => {
    expect run_command("init site map.csv -c Bo -c Cy -c Ada").exit_code == 0
    input = "state,town,place,revision,status,Cy,Ada,Bo\nUtah,Provo,West,1,final,3,10,100\n"
    expect run_command("import site -", input: input).exit_code == 0
    expect run_command("show site Utah").stdout == """
      Utah, version 1
             Version   Bo  Cy  Ada  Outstanding  Electorate
      Provo        1  100   3   10            0         150
      Total           100   3   10            0         150
      Bo leads by 90, with 0 outstanding. The lead is secure.

      """
  })
}

test "one bad line refuses the whole file" with scenarios {
  (line, message) = each(
    ("Utah,Provo,East,1,final,1,1", "Utah/Provo/East isn't on the map"),
    ("Iowa,Provo,West,1,final,1,1", "Iowa/Provo/West isn't on the map"),
    ("Ohio,Akron,East,1,final,50,1", "Ohio/Akron/East has only 50 voters"),
    ("Ohio,Akron,East,1,final,,1", "Ada has to be a whole number from 0 to 1,000,000,000,000,000"),
    ("Ohio,Akron,East,1,done,1,1", "status has to be partial, final or withdrawn"),
    ("Ohio,Akron,East,1,withdrawn,0,1", "a withdrawn report can't have votes"),
    (
      "Ohio,Akron,East,9223372036854775808,final,1,1",
      "revision has to be a whole number from 0 to 9,223,372,036,854,775,807",
    ),
  )
  with_election(() => {
    expect import_lines(["Utah,Provo,West,1,final,7,2", line]) == refusal("line 3: {message}")
    expect run_command("show site Utah/Provo/West").stdout.contains("version 0")
  })
}

test "a file that isn't a whole sheet of reports is refused" with scenarios {
  good = "Utah,Provo,West,1,final,7,2"
  (input, message) = each(
    (concat(["{header}\n{good}"]), "the input doesn't end with a newline, so it may be cut short"),
    (concat(["{header},Cy\n{good},5\n"]), "the columns have to be {header}"),
    (concat(["{header}\n{good}\n", [0xff], "\n"]), "the input isn't UTF-8"),
    (
      concat(["{header}\n{good}\n{good},5\n"]),
      "a row has a different number of cells than the header, on line 3",
    ),
  )
  with_election(() => {
    expect run_command("import site -", input: input) == refusal(message)
    expect run_command("show site Utah/Provo/West").stdout.contains("version 0")
  })
}

test "an old page still leads to the versions that it named" with scenarios {
  with_election(() => {
    expect import_lines(["Utah,Provo,West,1,partial,7,2"]).exit_code == 0
    then = run_command("show site --depth 3")
    expect import_lines(["Utah,Provo,West,2,final,8,30", "Ohio,Akron,East,1,final,1,0"]).exit_code
      == 0
    expect run_command("show site --depth 3 --version 1") == then
    expect run_command("show site Utah/Provo --depth 1 --version 1").stdout == """
      Utah/Provo, version 1
             Version  Ada  Bo  Outstanding  Electorate
      West         1    7   2          141         150
      Total             7   2          141         150
      Ada leads by 5, with 141 outstanding. The lead could still change.

      Utah/Provo/West, version 1: revision 1, partial
             Version  Ada  Bo  Outstanding  Electorate
      Total             7   2          141         150
      Ada leads by 5, with 141 outstanding. The lead could still change.

      """
    expect run_command("show site --version 3") == refusal("Nation is only at version 2")
  })
}

// Each CSV has its columns in an order of its own, one has CR LF, and a name needs quotes.
fn with_untidy_sheets(scene: fn()) {
  map = """
    electorate,place,town,state
    100,North,Dayton,Ohio
    150,West,Provo,Utah
    2000,"St. Mary's, Ward 3",Dayton,Ohio
    50,East,Akron,Ohio

    """
  columns = "Ada,Bo,Cy,status,revision,state,town,place\r\n"
  too_many = "10,20,30,final,7,Ohio,Dayton,North\r\n20,20,11,final,1,Ohio,Akron,East\r\n"
  reports = """
    70,20,5,final,1,Ohio,Dayton,North
    200,1500,100,partial,1,Ohio,Dayton,"St. Mary's, Ward 3"
    30,10,0,final,1,Ohio,Akron,East
    10,30,2,final,1,Ohio,Akron,East
    3,1,2,final,1,Utah,Provo,West
    ,,,withdrawn,2,Utah,Provo,West

    """
  with_map(() => {
    write_file("map.csv", map)
    expect run_command("init site map.csv -c Bo -c Cy -c Ada")
      == CommandResult { stdout: "4 polling places\n" }
    expect run_command("import site -", input: columns + too_many)
      == refusal("line 3: Ohio/Akron/East has only 50 voters")
    expect run_command("import site -", input: columns + reports.replace("\n", "\r\n"))
      == CommandResult {
        exit_code: 4,
        stdout: "5 applied, 0 repeated, 0 outdated, 1 conflicting\n",
        stderr: "totals: Ohio/Akron/East already has a different revision 1\n",
      }

    scene()
  })
}

test "each table is followed by those below it, in the map's order" with scenarios {
  with_untidy_sheets(() => {
    expect run_command("show site Ohio --depth 2") == CommandResult {
      stdout: """
        Ohio, version 1
                Version     Bo   Cy  Ada  Outstanding  Electorate
        Dayton        1  1,520  105  270          200       2,100
        Akron         1     10    0   10           22          50
        Total            1,530  105  280          222       2,150
        Bo leads by 1,250, with 222 outstanding. The lead is secure.
        1 place is disputed.

        Ohio/Dayton, version 1
                            Version     Bo   Cy  Ada  Outstanding  Electorate
        North                     1     20    5   70            0         100
        St. Mary's, Ward 3        1  1,500  100  200          200       2,000
        Total                        1,520  105  270          200       2,100
        Bo leads by 1,250, with 200 outstanding. The lead is secure.

        Ohio/Dayton/North, version 1: revision 1, final
               Version  Bo  Cy  Ada  Outstanding  Electorate
        Total           20   5   70            0         100
        Ada leads by 50, with 0 outstanding. The lead is secure.

        Ohio/Dayton/St. Mary's, Ward 3, version 1: revision 1, partial
               Version     Bo   Cy  Ada  Outstanding  Electorate
        Total           1,500  100  200          200       2,000
        Bo leads by 1,300, with 200 outstanding. The lead is secure.

        Ohio/Akron, version 1
               Version  Bo  Cy  Ada  Outstanding  Electorate
        East         2  10   0   10           22          50
        Total           10   0   10           22          50
        Nobody leads, with 22 outstanding.
        1 place is disputed.

        Ohio/Akron/East, version 2: revision 1, disputed
               Version  Bo  Cy  Ada  Outstanding  Electorate
        Total           10   0   10           22          50
        Nobody leads, with 22 outstanding.
        1 place is disputed.

        """,
    }
  })
}

test "lines of JSON follow each other with no gap" with scenarios {
  total = `"candidates":["Bo","Cy","Ada"],`
    + `"total":{"electorate":50,"outstanding":22,"votes":[10,0,10],"disputed":1},`
  town = `{"region":{"names":["Ohio","Akron"]},"version":1,`
    + total
    + `"rows":{"East":{"version":2,`
    + `"tally":{"electorate":50,"outstanding":22,"votes":[10,0,10],"disputed":1}}},"lead":null}`
  place = `{"region":{"names":["Ohio","Akron","East"]},"version":2,`
    + total
    + `"rows":{},"report":{"revision":1,"status":"final","votes":[10,0,30]},`
    + `"rivals":[{"revision":1,"status":"final","votes":[30,2,10]}],"lead":null}`
  with_untidy_sheets(() => {
    expect run_command("show site Ohio/Akron --depth 1 --json")
      == CommandResult { stdout: "{town}\n{place}\n" }
  })
}

test "a report and its withdrawal in one file make one version of their state" with scenarios {
  with_untidy_sheets(() => {
    expect run_command("show site Utah --version 2") == refusal("Utah is only at version 1")
  })
}

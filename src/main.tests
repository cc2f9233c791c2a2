// These tests run the real main on a simulated machine.
import server/scenarios { CommandResult, check_concurrent, read_file, run_command, write_file }
import ./helpers { init_command, map, refusal }

fn with_map(scene: fn()) {
  scenarios.run(main, autostart: false, files: [("map.csv", map)], scene)
}

fn with_election(scene: fn()) {
  with_map(() => {
    expect run_command(init_command).exit_code == 0
    scene()
  })
}

test "init gives each region a page, and never starts over" with scenarios {
  with_map(() => {
    expect run_command(init_command) == CommandResult { stdout: "4 polling places\n" }
    expect read_file("site/nation/regions/Utah/page.json")
      == `{"region":{"names":["Utah"]},"version":0,"candidates":["Ada","Bo"],`
        + `"total":{"electorate":150,"outstanding":150,"votes":[0,0]},"rows":{"Provo":`
        + `{"version":0,"tally":{"electorate":150,"outstanding":150,"votes":[0,0]}}}}`
    expect run_command(init_command) == refusal("the site already has an election")
  })
}

test "init refuses a bad map" with scenarios {
  (lines, message) = each(
    ("", "the map has no polling places"),
    ("a,b,c,1\na,b,c,2\n", "line 3: a/b/c is listed twice"),
    ("a,..,c,1\n", "line 2: town has to be {name_rule}"),
    ("a,b,c,-1\n", "line 2: electorate has to be a whole number from 0 to 1,000,000,000,000,000"),
    ("a,b,c,1000000000000000\nd,e,f,1\n", "Nation has more than 1,000,000,000,000,000 voters"),
    ("a,b,c,10", "the input doesn't end with a newline, so it may be cut short"),
  )
  with_map(() => {
    expect run_command("init site - -c Ada", input: "state,town,place,electorate\n{lines}")
      == refusal(message)
    expect read_file("site/nation/page.json") is none
  })
}

test "init refuses bad candidates" with scenarios {
  with_map(() => {
    expect run_command("init site map.csv") == refusal("name each candidate with --candidate")
    expect run_command("init site map.csv -c Bo -c Bo") == refusal("two columns would be named Bo")
    expect run_command("init site map.csv -c town") == refusal("two columns would be named town")
  })
}

test "of two inits at once, one wins" with scenarios {
  with_map(() => check_concurrent(init_command, "init site map.csv -c Cy", busy: ["another init"]))
}

test "show prints any region's table" with scenarios {
  with_election(() => {
    expect run_command("show site").stdout == """
      Nation, version 0
             Version  Ada  Bo  Outstanding  Electorate
      Ohio         0    0   0          350         350
      Utah         0    0   0          150         150
      Total             0   0          500         500
      Nobody leads, with 500 outstanding.

      """
    expect run_command("show site Ohio/Akron/East --json").stdout
      == `{"region":{"names":["Ohio","Akron","East"]},"version":0,"candidates":["Ada","Bo"],`
        + `"total":{"electorate":50,"outstanding":50,"votes":[0,0]},"rows":{},"lead":null}`
        + "\n"
  })
}

test "show refuses what isn't there" with scenarios {
  path = each("Iowa", "Ohio/Provo", "..", "Ohio/Akron/East/Annex")
  with_election(() => {
    expect run_command("show site {path}") == refusal("{path} isn't on the map")
    expect run_command("show elsewhere") == refusal("the site has no election")
  })
}

test "a page that doesn't add up is never shown" with scenarios {
  with_election(() => {
    file = "site/nation/regions/Utah/page.json"
    page = read_file(file) else panic("init wrote it")
    write_file(
      file,
      page.replace(
        `"outstanding":150,"votes":[0,0]},"rows"`,
        `"outstanding":0,"votes":[9,0]},"rows"`,
      ),
    )
    shown = run_command("show site Utah")
    expect shown.exit_code == 3 and shown.stdout == ""
    expect shown.stderr.starts_with("totals: a page of Utah is damaged: ")
  })
}

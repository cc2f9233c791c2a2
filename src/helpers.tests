// A small election, for the tests that run the real main on a simulated machine.
import io
import system
import tasks
import server/scenarios { CommandResult, main_host, read_file, run_command, write_file }
import ./main

// These are lines of a map.
const north = "Ohio,Dayton,North,100"
const south = "Ohio,Dayton,South,200"
const east = "Ohio,Akron,East,50"
const west = "Utah,Provo,West,150"
const four_places: [Str] = [north, south, east, west]

fn sheet(columns: Str, lines: [Str]) -> Text {
  "{columns}\n{lines.map(line => "{line}\n").join("")}"
}

pub const init_command = "init site map.csv -c Ada -c Bo"

// The machine has these places in map.csv, and no election yet.
pub fn with_map(places: [Str] = four_places, scene: fn()) {
  map = sheet("state,town,place,electorate", places)
  scenarios.run(main.main, autostart: false, files: [("map.csv", map)], scene)
}

pub fn with_election(places: [Str] = four_places, scene: fn()) {
  with_map(places, () => {
    expect run_command(init_command).exit_code == 0
    scene()
  })
}

// In that election, these give Ada a lead of 3.
pub const two_reports: [Str] = ["Ohio,Dayton,North,1,final,7,2", "Utah,Provo,West,1,final,1,3"]

// An election of three places, which have all sent a final revision 1. Ada leads by 90.
pub fn with_full_count(scene: fn()) {
  with_election([north, south, west], () => {
    expect import_lines([
      "Ohio,Dayton,North,1,final,50,40", "Ohio,Dayton,South,1,final,150,10",
      "Utah,Provo,West,1,final,30,90",
    ]).exit_code == 0
    scene()
  })
}

// After that count, this gives Bo the lead.
pub const correction = "Ohio,Dayton,South,2,final,10,150"

// So would this, if it didn't have the revision that South has already.
pub const rival = "Ohio,Dayton,South,1,final,10,150"

// An election of North and West alone, where nobody has reported yet.
pub fn with_two_places(scene: fn()) { with_election([north, west], scene) }

// There the first of these gives Ada a secure lead, and the others give it to Bo.
pub const west_reports: [Str] = [
  "Utah,Provo,West,1,final,140,10", "Utah,Provo,West,2,final,10,140",
  "Utah,Provo,West,3,final,10,139",
]

pub fn refusal(message: Str) -> CommandResult {
  CommandResult { exit_code: 1, stderr: "totals: {message}\n" }
}

// Every page adds up, and no change is still on its way.
pub fn expect_settled() {
  expect run_command("audit site").stdout.ends_with("with 0 climbing and 0 unfinished imports\n")
}

// The nation's total comes before its rows.
pub fn nation_votes(site: Str = "site") -> Text {
  shown = run_command("show {site} --json").stdout
  (shown.cut_text(`"votes":[`).1 else panic("a page has votes")).cut(']').0
}

pub const header = "state,town,place,revision,status,Ada,Bo"

pub fn import_lines(lines: [Str]) -> CommandResult {
  run_command("import site -", input: sheet(header, lines))
}

// Holds the lock on a region or a slot, as a slow importer would.
pub fn hold_lock(folder: Str, time: Duration = 1s) {
  main_host().run_function(() => {
    _lock = io.lock(system.any_path("{folder}/"))
    _ = tasks.sleep(time)
  })
}

pub fn remove_tree(folder: Str) {
  main_host().run_function(() => io.remove_tree(system.any_path(folder)))
}

// A region is written as for `show`, such as "Ohio/Dayton", and the nation as "".
pub fn folder_of(region: Str) -> Text {
  if region == "" {
    "site/nation"
  } else {
    "site/nation/regions/{region.replace("/", "/regions/")}"
  }
}

pub fn page_file(region: Str) -> Text { "{folder_of(region)}/page.json" }

pub fn version_file(region: Str, version: Int) -> Text {
  "{folder_of(region)}/version-{version}.json"
}

pub fn text_of(file: Str) -> Text { read_file(file) else panic("{file} was published") }

// The text of each file, by its path below the folder.
pub fn files_in(folder: Path) -> Map<Text, Text> {
  main_host().run_function(() => {
    files = io.walk(folder, _ => true).filter(entry => entry.stat.kind == :file)
    Map.of(files, file => (file.name, io.read_text(file.path)))
  })
}

pub fn names_in(folder: Path) -> List<Text> {
  main_host().run_function(() => io.walk(folder, _ => true).map(entry => entry.name))
}

pub fn abandon(slot: Str, entry: Str) { write_file("site/journal/{slot}/changes.json", entry) }

pub const utah_entry = `{"changes":[{"place":{"names":["Utah","Provo","West"]},`
  + `"report":{"revision":1,"status":"final","votes":[1,3]}}]}`

// The command line: each command, what it prints and its exit code.
import cli
import io
import system
import ./failures { Refused }
import ./maps
import ./regions { Name, name_rule }
import ./sheets
import ./sites { Site }

// Carries polling results up a tree of regional pages whose parts always add up.
type Command =
  | init(site: cli.File, map: cli.FileOrDash, Init)  // start an election from a CSV of places

data Init {
  candidates: List<Text>,  // give this once for each candidate
}

Command is cli.Cli
Init is cli.Cli { candidates as "-c --candidate NAME" }

fn main() -> u8 {
  command = cli.read<Command>("totals") catch e { return cli.report(e) }
  run(command) catch failure {
    match failure {
      Refused(e) => report(1, e.message)
      io.Error(e) => report(3, e.unquoted())
    }
  }
}

fn report(exit_code: u8, message: Str) -> u8 {
  io.report(exit_code, "totals: {system.unquoted_line(message)}")
}

fn run(command: Command) -> u8 {
  match command {
    :init(site, map, options) => init(Site { folder: site.path() }, map, options)
  }
}

fn init(site: Site, map: cli.FileOrDash, options: Init) -> u8 {
  candidates = candidate_names(options.candidates)
  first_pages = maps.first_pages(read_input(map.path()), candidates)
  site.create(first_pages)
  place_count = first_pages.count(page => page.region.is_place())
  Console.print(place_count.with_noun("polling place", "polling places"))
  0
}

fn candidate_names(words: [Text]) -> List<Name> {
  if words.is_empty() {
    fail Refused { message: "name each candidate with --candidate" }
  }

  // Each candidate heads a column in a file of reports, beside these.
  var columns = Set.of(sheets.place_columns + ["revision", "status"])
  words.map(word => {
    if not columns.add(word) {
      fail Refused { message: "two columns would be named {word}" }
    }

    Name.of(word) else fail Refused { message: "a candidate's name has to be {name_rule}" }
  })
}

// Reads standard input if there's no file.
fn read_input(file: Path?) -> Text {
  bytes = io.reader_or_stdin(file).read_all() catch e { fail Refused { message: e.unquoted() } }
  bytes.into_text() else fail Refused { message: "the input isn't UTF-8" }
}

// The command line: each command, what it prints and its exit code.
must only panic explicitly

import cli
import io
import ./audits
import ./backlogs
import ./changes
import ./failures { Broken, Refused, or_broken }
import ./forecasts { Turnout }
import ./journal
import ./maps
import ./notices {
  conflict_code, exit_broken, exit_refused, report, report_conflicts, report_outdated, summary,
}
import ./outdated
import ./pages { Page, Version }
import ./publishing
import ./recovery
import ./regions { Name, Region, is_printable, name_rule, nation }
import ./sections { Depth, Section }
import ./setup
import ./sites { Site }
import ./slots
import ./views

// Any code may read files, but only the functions that follow `files.read` here may change them.
claim never uses files except [
  files.read,
  setup.create_site,
  Site.open_to_edit,
  publishing.take_turn,
  publishing.make_durable,
  publishing.Turn.publish,
  publishing.Turn.take_waiting,
  journal.record,
  journal.adopt,
  journal.Entry.discard,
]

// A page is only published for a change that's in the journal, or one that's climbing already.
claim never uses publishing.Turn.publish except [journal.Entry.carry, recovery.catch_up]

// A path may come to lead to another site, so a site's files are only reached through a folder that
// is held open. See `run` too.
claim never uses files except [
  read_input,
  io.Folder.open_to_read,
  io.Folder.open_to_edit,
  io.Folder.open_or_create,
  io.Folder.subfolder,
  io.Folder.exists,
  io.Folder.stat,
  io.Folder.list_names,
  io.Folder.read,
  io.Folder.lock,
  io.Folder.make_folders,
  io.Folder.open_to_write,
  io.Folder.save,
  io.Folder.save_new,
  io.Folder.rename,
  io.Folder.remove,
  io.Folder.remove_tree,
  io.Folder.sync,
  io.Folder.sync_tree,
]

// An entry stays in the journal until it has been carried and its conflicts have been reported, so
// that a death loses neither.
claim before journal.Entry.discard(entry) inside import_reports, recovery.finish_slot {
  any journal.Entry.carry(carried) returned outcomes {
    identical(carried, entry) and report_conflicts(entry.changes, outcomes) returned _
  }
}

// A region is only locked to carry a change, and nothing sleeps except to wait for a lock.
claim never uses publishing.take_turn except [journal.Entry.carry, recovery.catch_up]
claim never uses Timer.sleep except [io.Folder.lock]

// Carries polling results up a tree of regional pages whose parts always add up.
type Command =
  | init(site: cli.File, map: cli.FileOrDash, Init)  // start an election from a CSV of places
  | import_reports(site: cli.File, reports: cli.FileOrDash)  // carry a CSV of reports to the top
  | recover(site: cli.File)  // finish dead importers' changes, and any other that's climbing
  | show(site: cli.File, region: Text?, Show)  // print the nation's table, or STATE/TOWN/PLACE's
  | pending(site: cli.File, region: Text?, Pending)  // list the places that aren't final yet
  | audit(site: cli.File)  // check every version of every page

data Init {
  candidates: List<Text>,  // give this once for each candidate
}

data Show {
  version: Version?,  // print this version, and not the latest
  depth: Depth = 0,   // also print the pages that it names, this many levels down
  json: Bool,         // print each page as a line of JSON
  turnout: Turnout?,  // print the votes still expected if this percent of the electorate votes
}

data Pending {
  version: Version?,  // list them as of this version, and not the latest
}

Command is cli.Cli { import_reports as "import" }
Init is cli.Cli { candidates as "-c --candidate NAME" }
Show is cli.Cli { turnout as "--turnout P" }
Pending is cli.Cli

pub fn main() -> u8 {
  command = cli.read<Command>("totals") catch e { return cli.report(e) }
  or_broken(() => run(command)) catch failure {
    match failure {
      Refused(e) => report(exit_refused, e.message)
      Broken(e) => report(exit_broken, e.message)
    }
  }
}

// Unlike Console.print, this fails if the line is lost.
fn print(line: Str) { io.with_stdout(add => add("{line}\n")) }

fn run(command: Command) -> u8 {
  // The site's path is only looked up once. `open_or_create` counts as `open_to_edit`, which it
  // calls.
  claim io.Folder.open_to_read.calls.size + io.Folder.open_to_edit.calls.size <= 1

  match command {
    :init(site, map, options) => init(site.path(), map, options)
    :import_reports(site, reports) => import_reports(Site.open_to_edit(site.path()), reports)
    :recover(site) => recovery.recover(Site.open_to_edit(site.path()))
    :show(site, region, options) => show(Site.open_to_read(site.path()), region, options)
    :pending(site, region, options) => pending(Site.open_to_read(site.path()), region, options)
    :audit(site) => audit(Site.open_to_read(site.path()))
  }
}

fn init(folder: Path, map: cli.FileOrDash, options: Init) -> u8 {
  candidates = candidate_names(options.candidates)
  first_pages = maps.first_pages(read_input(map.path()), candidates)
  setup.create_site(folder, first_pages)
  place_count = first_pages.count(page => page.region.is_place())
  print(place_count.with_noun("polling place", "polling places"))
  0
}

fn candidate_names(words: [Text]) -> List<Name> {
  if words.is_empty() {
    fail Refused { message: "name each candidate with --candidate" }
  }

  // Each candidate heads a column in a file of reports, beside these.
  var columns = Set.of(changes.fixed_columns)
  words.map(word => {
    if not columns.add(word) {
      fail Refused { message: "two columns would be named {word}" }
    }

    if Name.of(word) is some(name) and is_printable(name) { return name }
    fail Refused { message: "a candidate's name has to be {name_rule}" }
  })
}

fn import_reports(site: Site, reports: cli.FileOrDash) -> u8 {
  // That would read the whole site.
  claim never uses recovery.catch_up

  // A file that's refused changes nothing.
  claim before journal.adopt(_, _, _) { changes.read returned _ }
  claim before journal.record(_, recorded) { changes.read returned recorded }

  // It only succeeds by finishing the changes that it read, and its exit code is about those alone.
  claim if succeeds {
    any journal.record(_, recorded) returned _ {
      any journal.Entry.carry(entry) returned outcomes {
        entry.changes == recorded and result == conflict_code(outcomes)
      }
    }
  }

  // It looks for outdated places once, among those same changes.
  claim report_outdated.calls.size <= 1
  claim if succeeds {
    any journal.record(_, recorded) returned entry {
      any journal.Entry.carry(carried) returned outcomes {
        identical(carried, entry) and outdated.places(recorded, outcomes) returned _
      }
    }
  }

  batch = changes.read(site, read_input(reports.path()))

  // Trouble with someone else's change is reported, but it doesn't stop or fail this one.
  _ = recovery.finish_abandoned(site, waits: [0s])
  entry = journal.record(site, batch)
  outcomes = entry.carry()
  exit_code = report_conflicts(batch, outcomes)
  entry.discard()
  report_outdated(batch, outcomes)
  print(summary(outcomes))
  exit_code
}

fn show(site: Site, region: Text?, options: Show) -> u8 {
  // This rules out locks too, so a reader never waits for an importer.
  claim never uses files except [files.read]

  page = chosen_page(site, region, options.version)
  if options.turnout is some(turnout) {
    forecast = forecasts.forecast(site, page, turnout)
    print_sections(site, :forecast(forecast), options)
  } else {
    print_sections(site, :plain(page), options)
  }

  0
}

fn print_sections(site: Site, top: Section, options: Show) {
  var gap: Str = ""  // Tables have a blank line between them.
  io.with_stdout(add => top.each_down_to(site, options.depth, section => {
    if options.json { return add(section.json_line()) }
    add(gap)
    add(section.table_text())
    gap = "\n"
  }))
}

fn pending(site: Site, region: Text?, options: Pending) -> u8 {
  claim never uses files except [files.read]

  top = chosen_page(site, region, options.version)
  text = views.backlog_text(top, backlogs.backlog(site, top))
  io.with_stdout(add => add(text))
  0
}

fn chosen_page(site: Site, region: Text?, version: Version?) -> Page {
  latest = if region is some(path) { page_at(site, path) } else { site.latest(nation()) }
  site.version_of(latest, version else latest.version)
    else fail Refused { message: "{latest.region.title()} is only at version {latest.version}" }
}

fn page_at(site: Site, path: Str) -> Page {
  if Region.parse(path) is some(region) and site.find(region) is some(page) { return page }
  fail Refused { message: "{path} isn't on the map" }
}

fn audit(site: Site) -> u8 {
  claim never uses files except [files.read]

  counts = audits.audit(site)
  unfinished = slots.unfinished_count(site.top).with_noun("unfinished import", "unfinished imports")
  checked = "{counts.regions} regions and {counts.versions} versions"
  print("{checked} add up, with {counts.climbing} climbing and {unfinished}")
  0
}

// Reads standard input if there's no file.
fn read_input(file: Path?) -> Text {
  bytes = io.reader_or_stdin(file).read_all() catch e { fail Refused { message: e.unquoted() } }
  bytes.into_text() else fail Refused { message: "the input isn't UTF-8" }
}

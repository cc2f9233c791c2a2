// Compares the whole program with a plain model of the spec, which shares no code with it.
import json { Json }
import sim
import tasks
import server/scenarios { CommandResult, kill, power_loss, read_file, run_command, wait }
import ./helpers { expect_settled, remove_tree, with_map }

// Names come again in other towns and states. Electorates are small, so that ties are common.
table Place    | path: Str           | electorate: Int {
  north        | "Ohio/Dayton/North" | 6
  south        | "Ohio/Dayton/South" | 9
  akron_north  | "Ohio/Akron/North"  | 4
  utah_north   | "Utah/Dayton/North" | 12
  utah_nowhere | "Utah/Dayton/Empty" | 0
}

// These are in the order that `show --depth` prints them.
const regions: [Str] = [
  "", "Ohio", "Ohio/Dayton", "Ohio/Dayton/North", "Ohio/Dayton/South", "Ohio/Akron",
  "Ohio/Akron/North", "Utah", "Utah/Dayton", "Utah/Dayton/North", "Utah/Dayton/Empty",
]

// This order is neither the alphabet's nor that of the columns in `file_of`.
const candidates: List<Text> = ["Cy", "Ada", "Bo"]

type Status = partial | final | withdrawn
type Revision = Int where 0 <= it <= 3
type Votes = Int where 0 <= it <= 6

data Sent { place: Place, revision: Revision, status: Status, cy: Votes, ada: Votes, bo: Votes }
type Batch = List<Sent> where it.size <= 5

// What the JSON says of a region, apart from its rows and its version.
data View {
  region: Names,
  candidates: List<Text>,
  total: Total,
  report: Report?,
  rivals: List<Report> = [],
  lead: Lead?,
}

data Names { names: List<Text> }
data Total { electorate: Int, outstanding: Int, votes: List<Int>, disputed: Int = 0 }
data Report { revision: Int, status: Status, votes: List<Int> }
data Lead { candidate: Text, margin: Int, is_secure: Bool }
data Versioned { version: Int }

View is Json
Versioned is Json

// Each candidate gets their number of votes, or else the voters who are left.
fn Sent.report(self) -> Report {
  voters = if @status == :withdrawn { 0 } else { @place.electorate }
  cy = min(@cy, voters)
  ada = min(@ada, voters - cy)
  Report { revision: @revision, status: @status, votes: [cy, ada, min(@bo, voters - cy - ada)] }
}

fn file_of(batch: [Sent]) -> Text {
  var text = "Bo,state,town,place,Cy,revision,status,Ada\n"
  for sent in batch {
    votes = sent.report().votes
    place = sent.place.path.replace("/", ",")
    text.add("{votes[2]},{place},{votes[0]},{sent.revision},{sent.status.name},{votes[1]}\n")
  }

  text
}

// The contents of the revision that stands at each place that has one, in order of arrival.
type Standing = Map<Place, List<Report>>

fn contents_at(standing: Standing, place: Place) -> List<Report> { standing.get(place) else [] }

fn revision_at(standing: Standing, place: Place) -> Int {
  contents_at(standing, place).first()?.revision else -1
}

fn view_of(standing: Standing, region: Str) -> View {
  var total = Total { electorate: 0, outstanding: 0, votes: [0, 0, 0] }, own = List<Report>()
  for place in Place.all.filter(place => place.path.starts_with(region)) {
    contents = standing.get(place) else [Report { revision: 0, status: :partial, votes: [0, 0, 0] }]
    counted = [0, 1, 2].map(at => contents.map(content => content.votes[at]).sorted()[0])
    largest = contents.map(content => content.votes.sum()).sorted()[contents.size - 1]
    is_final = contents.all(content => content.status == :final)
    total.electorate += place.electorate
    total.outstanding += (if is_final { largest } else { place.electorate }) - counted.sum()
    for at, count in counted { total.votes[at] += count }
    if contents.size > 1 { total.disputed += 1 }
    if place.path == region { own = contents_at(standing, place) }
  }

  names = region.split('/').filter(name => name != "").map(name => Text(name))
  View {
    region: Names { names },
    candidates,
    total,
    report: own.first(),
    rivals: if own.is_empty() { [] } else { copy own[1..] },
    lead: lead_of(total),
  }
}

fn lead_of(total: Total) -> Lead? {
  ranked = [0, 1, 2].sorted_by(at => -total.votes[at])
  margin = total.votes[ranked[0]] - total.votes[ranked[1]]
  if margin == 0 { return none }
  Lead { candidate: candidates[ranked[0]], margin, is_secure: margin > total.outstanding }
}

fn views_of(standing: Standing) -> List<View> { regions.map(region => view_of(standing, region)) }

// A page has a version for each report that its place took, or each file that changed it.
data Model { standing: Standing = Map(), versions: List<Int> = List.filled(regions.size, 0) }

// What an importer has to say about a file.
data Outcome { summary: Text, conflicts: Text, passed_over: Text }

fn Model.take_file(edit self, batch: [Sent]) -> Outcome {
  var applied = List<Place>(), repeated = 0, outdated = List<Place>(), conflicts = List<Text>()
  var contested = List<Place>()
  for sent in batch {
    held = contents_at(@standing, sent.place)
    held_revision = revision_at(@standing, sent.place)
    if sent.revision > held_revision {
      applied.push(sent.place)
      @standing[sent.place] = [sent.report()]
    } else if sent.revision < held_revision {
      outdated.push(sent.place)
    } else if held[0] == sent.report() {
      repeated += 1
    } else {
      conflicts.push(sent.conflict())
      if held.has(sent.report()) { continue }
      contested.push(sent.place)
      @standing[sent.place].push(sent.report())
    }
  }

  for at, region in regions {
    count = (applied + contested).count(place => place.path.starts_with(region))
    @versions[at] += if Place.all.any(place => place.path == region) {
      count
    } else {
      min(count, 1)
    }
  }

  var passed_over = ""
  for place, sent in batch.group_by(sent => sent.place) {
    if outdated.count(other => other == place) == sent.size {
      passed_over.add(outdated_line(sent, revision_at(@standing, place)))
    }
  }

  Outcome {
    summary: "{applied.size} applied, {repeated} repeated, {outdated.size} outdated, "
      + "{conflicts.size} conflicting\n",
    conflicts: conflicts.join(""),
    passed_over,
  }
}

// `here` is all that a file has for one place.
fn outdated_line(here: [Sent], standing: Int) -> Text {
  highest = here.max_by(sent => sent.revision) else panic("the file has this place")
  "totals: {highest.place.path} is at revision {standing}, "
    + "so revision {highest.revision} is outdated\n"
}

fn Sent.conflict(self) -> Text {
  "totals: {@place.path} already has a different revision {@revision}\n"
}

fn Outcome.exit_code(self) -> Int {
  if @conflicts == "" { 0 } else { 4 }
}

fn Outcome.of_import(self) -> CommandResult {
  CommandResult { exit_code: @exit_code(), stdout: @summary, stderr: @conflicts + @passed_over }
}

fn init_model_election() {
  lines = Place.all.map(place => "{place.path.replace("/", ",")},{place.electorate}\n")
  map = "state,town,place,electorate\n{lines.join("")}"
  expect run_command("init site - -c {candidates.join(" -c ")}", input: map).exit_code == 0
}

fn with_model_election(scene: fn()) {
  with_map(() => {
    init_model_election()
    scene()
  })
}

fn import_batch(batch: [Sent]) -> CommandResult {
  run_command("import site -", input: file_of(batch))
}

const show_all = "show site --depth 3 --json"

fn views_in(shown: CommandResult) -> List<View> {
  expect shown.exit_code == 0
  shown.stdout.lines().map(line => json.decode<View>(line))
}

fn standing_in(views: [View]) -> Standing {
  var standing = Map<Place, List<Report>>()
  for view in views {
    place = Place.all.first_where(place => place.path == view.region.names.join("/")) else continue
    if view.report is some(report) { standing[place] = [report] + view.rivals }
  }

  standing
}

fn pending_text(model: Model) -> Text {
  var entries = List<(Int, Text)>()
  for place in Place.all {
    contents = contents_at(model.standing, place)
    state = match contents {
      [] => "no report"
      [only] if only.status == :final => continue
      [only] => "{only.status.name} at revision {only.revision}"
      else => "disputed at revision {contents[0].revision}"
    }

    outstanding = view_of(model.standing, place.path).total.outstanding
    details = if contents.size > 1 { contents.map(content => content.line()).join("") } else { "" }
    entries.push((outstanding, "{place.path}: {state}, {outstanding} outstanding\n{details}"))
  }

  "Nation, version {model.versions[0]}: {Place.all.size - entries.size} of 5 final\n"
    + entries.sorted_by(entry => -entry.0).map(entry => entry.1).join("")
}

fn Report.line(self) -> Text {
  if @status == :withdrawn { return "  withdrawn\n" }
  "  {@status.name}: Cy {@votes[0]}, Ada {@votes[1]}, Bo {@votes[2]}\n"
}

fn expect_site(model: Model) {
  expect run_command("pending site") == CommandResult { stdout: pending_text(model) }
  shown = run_command(show_all)
  expect views_in(shown) == views_of(model.standing)
  expect shown.stdout.lines().map(line => json.decode<Versioned>(line).version) == model.versions
}

type Batches = List<Batch> where it.size <= 6

test "every region agrees with the model after each import" (batches: Batches) with scenarios {
  set_time_limit(10m)
  with_model_election(() => {
    var model = Model {}
    expect_site(model)
    for batch in batches {
      expect import_batch(batch) == model.take_file(batch).of_import()
      expect_site(model)
      expect_settled()
    }
  })
}

// Where the file's first few reports leave the model, if that's what the places now show.
fn progress_through(model: Model, batch: [Sent]) -> Model {
  shown =
    standing_in(Place.all.flat_map(place => views_in(run_command("show site {place.path} --json"))))
  for count in 0..=batch.size {
    var partway = copy model
    _ = partway.take_file(batch[..count])
    if partway.standing == shown { return partway }
  }

  panic("the places show something that no part of the file leads to")
}

data Death { batch: Batch, cuts_power: Bool, is_found_by_import: Bool }
type Deaths = List<Death> where it.size <= 4

// An import takes about this many file operations, and some finish before their death is due.
fn some_operation(report_count: Int) -> Int { 1 + Sim.below(100 + 50 * report_count) }

test "every region agrees with the model after each death" (deaths: Deaths) with scenarios {
  set_time_limit(10m)
  with_model_election(() => {
    var model = Model {}
    for death in deaths {
      _ = sim.pause_at_file_operation(
        some_operation(death.batch.size),
        1s,
        () => import_batch(death.batch),
        _ => if death.cuts_power { power_loss() } else { kill() },
      )

      var partway = progress_through(model, death.batch)
      is_untouched = partway.standing == model.standing
      rest = partway.take_file(death.batch)
      recovery = "totals: finished an abandoned change: {rest.summary}{rest.conflicts}"
      var finished = copy model
      _ = finished.take_file(death.batch)

      if read_file("site/journal/0/changes.json") is none {
        // It has done nothing or everything, and its sender can't tell which.
        expect_site(if is_untouched { model } else { finished })
        expect import_batch(death.batch) == rest.of_import()
      } else if death.is_found_by_import {
        expect import_batch([])
          == CommandResult { ..finished.take_file([]).of_import(), stderr: recovery }
      } else {
        expect run_command("recover site")
          == CommandResult { exit_code: rest.exit_code(), stderr: recovery }
      }

      model = finished
      expect_site(model)
      expect_settled()
    }
  })
}

// Each place has every content of its highest revision, once. Any may be the first to come.
fn is_newest_of(standing: Standing, all: [Sent]) -> Bool {
  Place.all.all(place => {
    here = all.filter(sent => sent.place == place).map(sent => sent.report())
    newest = Set.of(here.filter(report => here.all(other => other.revision <= report.revision)))
    held = contents_at(standing, place)
    held.size == newest.size and Set.of(held) == newest
  })
}

// An importer names each of its reports that came after another of the revision that stands, and it
// names no report that nothing contradicts.
fn expect_conflicts(imported: CommandResult, batch: [Sent], all: [Sent], standing: Standing) {
  for sent in batch {
    if revision_at(standing, sent.place) == sent.revision {
      expect standing[sent.place][0] == sent.report() or imported.stderr.contains(sent.conflict())
    }
  }

  disputed = batch.filter(sent => all.any(other => {
    other.conflict() == sent.conflict() and other.report() != sent.report()
  }))

  conflicts = without_outdated_lines(imported.stderr, batch, all)
  for line in conflicts.lines() { expect disputed.any(sent => sent.conflict() == "{line}\n") }
  expect imported.exit_code == if conflicts == "" { 0 } else { 4 }
}

// The messages may end with one line for each place where someone sent a higher revision than any
// in this file, in the file's order.
fn without_outdated_lines(errors: Str, batch: [Sent], all: [Sent]) -> Text {
  var rest = errors
  for here in batch.group_by(sent => sent.place).values().reversed() {
    higher = all.filter(other => here.all(sent => {
      other.place == sent.place and other.revision > sent.revision
    }))

    lines = higher.map(other => outdated_line(here, other.revision))
    if lines.first_where(line => rest.ends_with(line)) is some(line) {
      rest = rest.trim_suffix(line)
    }
  }

  rest
}

// Three importers and a reader start at about the same time. The reader's result comes last.
fn run_side_by_side(batches: [List<Sent>]) -> List<CommandResult> {
  tasks.map_index(batches.size + 1, at => {
    wait(Duration.from_ms(Sim.below(2) * Sim.below(200)))
    if at < batches.size { import_batch(batches[at]) } else { run_command(show_all) }
  })
}

test "side by side, each place ends with its highest revision" (batches: [List<Sent>; 3])
    with scenarios {
  set_time_limit(10m)
  all = batches.flat_map(batch => copy batch)
  with_model_election(() => {
    results = run_side_by_side(batches)
    glimpse = views_in(results[batches.size])
    expect glimpse == views_of(standing_in(glimpse))

    views = views_in(run_command(show_all))
    standing = standing_in(views)
    expect is_newest_of(standing, all)
    expect views == views_of(standing)
    for at, batch in batches { expect_conflicts(results[at], batch, all, standing) }
    expect_settled()
  })
}

test "when one of them is killed, the rest arrive, and its file is applied whole or not at all" (
  batches: [Batch; 3],
) with scenarios {
  set_time_limit(10m)
  all = batches.flat_map(batch => copy batch)
  with_model_election(() => {
    (results, killed) = sim.pause_at_file_operation(
      some_operation(all.size),
      1s,
      () => run_side_by_side(batches),
      caller => sim.kill(caller),
    )

    dead = results.find_where(result => result.exit_code == 137)
    expect (dead is none) == (killed is none)
    var survivors = List<Sent>()
    for at, batch in batches {
      if dead == at { continue }
      expect results[at].exit_code
        == if results[at].stdout.ends_with(" 0 conflicting\n") { 0 } else { 4 }
      survivors.extend(batch)
    }

    // Nobody has to recover for the nation to have the survivors' reports.
    power_loss()
    early = views_in(run_command(show_all))
    arrived = standing_in(early)
    expect early == views_of(arrived)
    expect survivors.all(sent => {
      revision_at(arrived, sent.place) > sent.revision
        or contents_at(arrived, sent.place).has(sent.report())
    })

    recovered = run_command("recover site")
    expect recovered.exit_code == if recovered.stderr.contains("already has") { 4 } else { 0 }
    views = views_in(run_command(show_all))
    standing = standing_in(views)
    expect is_newest_of(standing, all) or is_newest_of(standing, survivors)
    expect views == views_of(standing)
    expect_settled()
  })
}

// These have just two revisions, so that most places end up disputed.
type Crowd = List<Sent> where it.size <= 12

fn crowded(crowd: Crowd) -> List<Sent> {
  crowd.map(sent => Sent { ..sent, revision: sent.revision / 3 })
}

// Every way of taking one content at each place for the true one.
fn truths(standing: Standing) -> List<Standing> {
  var all: List<Standing> = [standing]
  for place, contents in standing {
    all = all.flat_map(others => contents.map(content => {
      var truth = copy others
      truth[place] = [content]
      truth
    }))
  }

  all
}

test "a secure lead would be secure whichever contents were true" (crowd: Crowd) with scenarios {
  set_time_limit(10m)
  with_model_election(() => {
    var model = Model {}
    expect import_batch(crowded(crowd)) == model.take_file(crowded(crowd)).of_import()
    expect_site(model)
    views = views_in(run_command(show_all))
    for truth in truths(model.standing) {
      for at, view in views {
        if view.lead is some(lead) and lead.is_secure {
          expect view_of(truth, regions[at]).lead is some(true_lead)
            and true_lead.candidate == lead.candidate
            and true_lead.is_secure
        }
      }
    }
  })
}

fn totals_shown() -> List<Total> { views_in(run_command(show_all)).map(view => view.total) }

test "the same reports end in the same totals, whatever their order, repeats and deaths" (
  crowd: Crowd,
) with scenarios {
  set_time_limit(10m)
  all = crowded(crowd)
  with_model_election(() => {
    _ = import_batch(all)
    expected = totals_shown()
    remove_tree("site")
    init_model_election()

    var again = all + all.filter(_ => Sim.below(3) == 0)
    for at in 0..again.size { again.swap(at, Sim.below(at + 1)) }
    for batch in again.chunks(4) {
      abandoned = read_file("site/journal/0/changes.json")
      (_, killed) =
        sim.pause_at_file_operation(some_operation(8), 1s, () => import_batch(batch), _ => kill())

      // What has surely reached the journal is left for others to finish.
      entry = read_file("site/journal/0/changes.json")
      if killed is not none and (entry is none or entry == abandoned) { _ = import_batch(batch) }
    }

    _ = run_command("recover site")
    expect totals_shown() == expected
    expect_settled()
  })
}

type Percent = Int where 1 <= it <= 100
data Expecting { expected: Int }

Expecting is Json

fn expected_in(standing: Standing, region: Str, percent: Percent) -> Int {
  Place.all.filter(place => place.path.starts_with(region)).sum(place => {
    var share = 0
    while share * 100 < place.electorate * percent { share += 1 }
    var end = if standing.has(place) { 0 } else { share }
    for content in contents_at(standing, place) {
      end = max(end, content.votes.sum())
      if content.status != :final { end = max(end, share) }
    }

    end - view_of(standing, place.path).total.votes.sum()
  })
}

// Everything else on a page, including whether its lead is secure, is as it is without a turnout.
fn expect_forecast(model: Model, percent: Percent) {
  shown = run_command("{show_all} --version {model.versions[0]} --turnout {percent}")
  expect views_in(shown) == views_of(model.standing)
  expect shown.stdout.lines().map(line => json.decode<Expecting>(line).expected)
    == regions.map(region => expected_in(model.standing, region, percent))
}

test "every page expects the votes that the model does, even once its places have moved on" (
  crowd: Crowd,
  later: Batch,
  percent: Percent,
) with scenarios {
  set_time_limit(10m)
  with_model_election(() => {
    var model = Model {}
    expect import_batch(crowded(crowd)) == model.take_file(crowded(crowd)).of_import()
    earlier = copy model
    expect import_batch(later) == model.take_file(later).of_import()
    expect_forecast(earlier, percent)
    expect_forecast(model, percent)
    expect_site(model)
  })
}

// Compares the whole program with a plain model of the spec, while importers run side by side.
import tasks
import server/scenarios { run_command }
import ./helpers { expect_settled, import_lines, with_election }

table Place | path: Str           | electorate: Int {
  north     | "Ohio,Dayton,North" | 100
  south     | "Ohio,Dayton,South" | 200
  east      | "Ohio,Akron,East"   | 50
  west      | "Utah,Provo,West"   | 150
}

type Status = partial | final | withdrawn
type Revision = Int where 0 <= it <= 3
type Percent = Int where 0 <= it <= 100
type Importer = Int where 0 <= it < 3

data Sent {
  by: Importer,
  place: Place,
  revision: Revision,
  status: Status,
  ada: Percent,
  bo: Percent,
}

// Ada gets her share of the electorate, and Bo gets his of the rest.
fn Sent.votes(self) -> (Int, Int) {
  if @status == :withdrawn { return (0, 0) }
  ada = @place.electorate * @ada / 100
  (ada, (@place.electorate - ada) * @bo / 100)
}

fn Sent.line(self) -> Text {
  (ada, bo) = @votes()
  "{@place.path},{@revision},{@status.name},{ada},{bo}"
}

// A conflict has no one right answer, so a revision that comes again is made a repeat.
fn without_conflicts(all: [Sent]) -> List<Sent> {
  all.map(sent => {
    first = all.first_where(other => other.place == sent.place and other.revision == sent.revision)
      else panic("it matches itself")
    Sent { ..first, by: sent.by }
  })
}

// Returns Ada's votes, Bo's and those outstanding.
fn expected_total(all: [Sent]) -> (Int, Int, Int) {
  var ada = 0, bo = 0, outstanding = 0
  for place in Place.all {
    reports = all.filter(sent => sent.place == place)
    newest = reports.max_by(sent => sent.revision) else {
      outstanding += place.electorate
      continue
    }

    (for_ada, for_bo) = newest.votes()
    ada += for_ada
    bo += for_bo
    if newest.status != :final { outstanding += place.electorate - for_ada - for_bo }
  }

  (ada, bo, outstanding)
}

test "the nation ends with each place's highest revision" (generated: List<Sent>) with scenarios {
  set_time_limit(10m)
  all = without_conflicts(generated)
  with_election(() => {
    _ = tasks.all(
      () => tasks.map_index(3, importer => {
        lines = all.filter(sent => sent.by == importer).map(sent => sent.line())
        expect import_lines(lines.map(line => line[..])).exit_code == 0
      }),
      () => { expect run_command("show site --depth 3").exit_code == 0 },
    )

    (ada, bo, outstanding) = expected_total(all)
    shown = run_command("show site --json").stdout
    expect shown.contains(
      `"total":{"electorate":500,"outstanding":` + "{outstanding},\"votes\":[{ada},{bo}]"
    )
    expect shown.contains(`"is_secure":true`) == ((ada - bo).abs() > outstanding)
    expect_settled()
  })
}

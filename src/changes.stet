// Reads an importer's reports, and checks every one against the map before any is applied.
import ./failures { Damaged }
import ./pictures { Picture }
import ./regions { Name, Region, nation }
import ./reports { Report, Revision, Status }
import ./sheets { Line }
import ./sites { Site }
import ./tallies { Count }

pub data Change { place: Region, report: Report } where place.is_place()

// A file of reports has these columns, and one for each candidate.
pub const fixed_columns: List<Text> = sheets.place_columns + ["revision", "status"]

pub fn read(site: Site, text: Str) -> List<Change> {
  // Counts are read in the order that the nation's page has its candidates.
  claim before parse_report(_, names) {
    any Site.latest returned page { page.region.names.is_empty() and page.candidates == names }
  }

  claim if succeeds {
    every change in result {
      any parse_report(_, _) returned report { report == change.report }
    }
  }

  // No line's report is dropped.
  claim if succeeds {
    every parse_report(_, _) returned report {
      any change in result { change.report == report }
    }
  }

  top = site.latest(nation())
  candidates = top.candidates
  var picture = Picture(site, top)
  sheets.read(text, fixed_columns + candidates.map(name => Text(name)), line => {
    change = Change { place: line.place(), report: parse_report(line, candidates) }
    electorate = picture.electorate(change.place)
      else fail line.refusal("{change.place.title()} isn't on the map")
    if change.report.tally(electorate) is none {
      fail line.refusal("{change.place.title()} has only {electorate.with_noun("voter", "voters")}")
    }

    change
  })
}

// Looks up the places of changes that were read earlier, since the site may have been damaged
// meanwhile.
pub fn check_places(site: Site, changes: [Change]) {
  var picture = Picture(site, site.latest(nation()))
  for change in changes {
    if picture.electorate(change.place) is none {
      fail Damaged { message: "{change.place.title()} isn't on the map" }
    }
  }
}

fn parse_report(line: Line, candidates: [Name]) -> Report {
  claim if succeeds {
    line.cell("revision").parse_digits(10) == result.revision
      and line.cell("status") == result.status.name
  }

  // Each candidate gets the number in the column that has their name.
  claim if succeeds {
    result.votes.size == candidates.size and every at, name in candidates {
      result.status == :withdrawn or line.cell(name).parse_digits(10) == result.votes[at]
    }
  }

  revision = parse_revision(line.cell("revision")) else fail line.refusal(
    "revision has to be a whole number from 0 to {Int.max_value().with_commas()}"
  )
  status = Status.from_name(line.cell("status"))
    else fail line.refusal("status has to be partial, final or withdrawn")
  if status != :withdrawn {
    return Report { revision, status, votes: candidates.map(name => line.count(name)) }
  }

  if candidates.any(name => line.cell(name) is not "" | "0") {
    fail line.refusal("a withdrawn report can't have votes")
  }

  Report { revision, status, votes: List.filled(candidates.size, Count(0)) }
}

fn parse_revision(text: Str) -> Revision? { Revision.of(try text.parse_digits(10)) }

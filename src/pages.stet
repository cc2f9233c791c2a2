// A page is one version of one region's results. Only this module can make one.
import json { Json }
import ./regions { Name, Region }
import ./reports { Report }
import ./tallies { Count, Tally, is_cautious, max_count }

pub type Version = Int where it >= 0

// A child's total, and the version of its page that this came from.
pub data Row { version: Version, tally: Tally }

// A polling place has a report once one has come, and every other region has a row for each child.
// If the place is disputed, `rivals` has the other contents of that revision, in order of arrival.
pub type Page {
  pub readonly region: Region,
  pub readonly version: Version,
  pub readonly candidates: List<Name>,
  pub readonly total: Tally,
  pub readonly rows: Map<Name, Row> = Map(),
  pub readonly report: Report? = none,
  pub readonly rivals: List<Report>? = none,
}
  claim @total.votes.size == @candidates.size
  claim if @region.is_place() { @rows.is_empty() } else { @report is none }

  // Above a polling place, every column adds up.
  claim every _, row in @rows { row.tally.votes.size == @candidates.size }
  claim if not @region.is_place() {
    @total.electorate == @rows.values().sum(row => row.tally.electorate)
      and @total.outstanding == @rows.values().sum(row => row.tally.outstanding)
      and @total.disputed == @rows.values().sum(row => row.tally.disputed)
      and every at in 0..@candidates.size {
        @total.votes[at] == @rows.values().sum(row => row.tally.votes.get(at) else 0)
      }
  }

  // A polling place shows its report, and any voter who may yet be counted is outstanding.
  claim if @region.is_place() and @rivals is none {
    @total.disputed == 0 and match @report {
      none => @total.outstanding == @total.electorate
      some(report) => @total.votes == report.votes
        and @total.outstanding
          == if report.status == :final { 0 } else { @total.electorate - report.votes.sum() }
    }
  }

  // A disputed place has several different contents of one revision, and only counts what's sure.
  claim if @rivals is some(rivals) {
    @report is some(first)
      and not rivals.is_empty()
      and every rival in rivals { rival.revision == first.revision and rival != first }
      and @total.disputed == 1
      and is_disputed_total(@total, [first] + rivals)
  }

pub Page is Json { is_saved = true }

// Each candidate has the fewest votes that any content gives them. The rest of the largest
// content's sum is outstanding if they're all final, and otherwise the rest of the electorate is.
spec fn is_disputed_total(total: Tally, contents: [Report]) -> Bool {
  every content in contents {
    content.votes.size == total.votes.size
      and content.votes.sum() <= total.votes.sum() + total.outstanding
  }
    and every at in 0..total.votes.size {
      every content in contents { total.votes[at] <= (content.votes.get(at) else 0) }
        and any content in contents { content.votes.get(at) == total.votes[at] }
    }
    and if every content in contents { content.status == :final } {
      any content in contents { content.votes.sum() == total.votes.sum() + total.outstanding }
    } else {
      total.votes.sum() + total.outstanding == total.electorate
    }
}

// A report or a row can't be of this region, since its electorate or its candidates don't fit, or
// the row contradicts the one that the page has.
pub data Misfit {}

pub fn Page.for_place(region: Region, candidates: [Name], electorate: Count) -> Page {
  require region.is_place()
  claim result.total.electorate == electorate and result.total.outstanding == electorate

  Page { region, version: 0, candidates, total: Tally.uncounted(electorate, candidates.size) }
}

pub fn Page.for_parent(region: Region, candidates: [Name], take rows: Map<Name, Row>) -> Page {
  require not region.is_place()

  total = total_of(rows, candidates.size) else fail Misfit {}
  Page { region, version: 0, candidates, total, rows }
}

pub fn Page.row(self) -> Row { Row { version: @version, tally: @total } }

// Only damage can make this false.
pub fn Page.has_next_version(self) -> Bool { @version < Int.max_value() }

// Each different content of a polling place's revision, in order of arrival.
pub fn Page.contents(self) -> List<Report> {
  claim result == contents_of(self)

  first = @report else return []
  [first] + (@rivals else [])
}

pub spec fn contents_of(page: Page) -> [Report] {
  first = page.report else return []
  if page.rivals is some(rivals) { [first] + rivals } else { [first] }
}

// Returns the next version of a polling place's page, or none if it has this very report or a later
// revision.
pub fn Page.with_report(self, report: Report) -> Page? {
  require @region.is_place(), @has_next_version()
  claim fails == (report.votes.size != @candidates.size or report.votes.sum() > @total.electorate)
  claim if succeeds {
    match result {
      some(next) => contents_of(next).last() == report and follows(self, next)
      none =>
        contents_of(self).has(report) or (@report is some(held) and held.revision > report.revision)
    }
  }

  if report.votes.size != @candidates.size { fail Misfit {} }
  total = report.tally(@total.electorate) else fail Misfit {}
  match report.outcome(@report) {
    :applied => Page { ..self, version: @version + 1, total, report, rivals: none }
    :conflicting if not @contents().has(report) => {
      rivals = (@rivals else []) + [report]
      Page { ..self, version: @version + 1, total: @total.disputed_by(total), rivals }
    }
    else => none
  }
}

// Returns the next version of a parent's page, or none if it has every arrival already. A row is
// replaced and never added to, so it does no harm for one to arrive twice.
pub fn Page.with_rows(self, arrivals: Map<Name, Row>) -> Page? {
  require not @region.is_place(), @has_next_version()

  // No arrival is ever left out.
  claim if succeeds {
    every name, row in arrivals { (result else self).rows.get(name) == row }
  }

  // Only damage can make that many disputes.
  claim if every name, row in arrivals { fits(row, @rows.get(name)) }
      and @total.disputed + arrivals.values().sum(row => row.tally.disputed) <= max_count {
    succeeds
  }

  claim if succeeds {
    match result {
      some(next) => follows(self, next)
        and every name, held in @rows { next.rows.get(name) == newer(held, arrivals.get(name)) }
        and any name, row in arrivals {
          @rows.get(name) is some(held) and row.version > held.version
        }
      none => every name, row in arrivals {
        @rows.get(name) is some(held) and held.version >= row.version
      }
    }
  }

  var rows = copy @rows, has_news = false
  for name, row in arrivals {
    invariant rows.values().sum(each => each.tally.electorate) == @total.electorate
    invariant rows.values().sum(each => each.tally.disputed)
        + _rest.entry_list().sum(each => each.value.tally.disputed)
      <= @total.disputed + arrivals.values().sum(each => each.tally.disputed)
    invariant every child, each in rows {
      @rows.get(child) is some(was)
        and each.tally.electorate == was.tally.electorate
        and (each == was or arrivals.get(child) == each)
    }

    invariant every child, was in @rows {
      rows.get(child) == if _rest.has(child) { was } else { newer(was, arrivals.get(child)) }
    }

    invariant every child, each in arrivals { _rest.has(child) or rows.get(child) == each }

    if not @can_take(name, row) { fail Misfit {} }
    if @rows.get(name) == row { continue }
    rows[name] = row
    has_news = true
  }

  if not has_news { return none }
  total = total_of(rows, @candidates.size) else fail Misfit {}
  Page { ..self, version: @version + 1, total, rows }
}

// Whether the row could be that child's: the one that this page has, or a later one.
pub fn Page.can_take(self, name: Name, row: Row) -> Bool {
  @rows.get(name) is some(held)
    and row.tally.electorate == held.tally.electorate
    and row.tally.votes.size == @candidates.size
    and (row == held or row.version > held.version)
}

spec fn fits(arrival: Row, held: Row?) -> Bool {
  held is some(row)
    and arrival.tally.electorate == row.tally.electorate
    and arrival.tally.votes.size == row.tally.votes.size
    and (arrival == row or arrival.version > row.version)
}

spec fn newer(held: Row, arrival: Row?) -> Row {
  if arrival is some(row) and row.version > held.version { row } else { held }
}

fn total_of(rows: Map<Name, Row>, candidate_count: Size) -> Tally? {
  Tally.sum(rows.values().map(row => row.tally), candidate_count)
}

// `next` is the version after `page`, with the same voters and children, and nothing in it has gone
// back to something older. A polling place has a higher revision, or one new content after the
// rest.
pub spec fn follows(page: Page, next: Page) -> Bool {
  next.region == page.region
    and next.candidates == page.candidates
    and next.total.electorate == page.total.electorate
    and next.version == page.version + 1
    and ((page.report is none and next.rivals is none)
      or (page.report is some(held)
        and next.report is some(report)
        and report.revision > held.revision
        and next.rivals is none)
      or (contents_of(next).last() is some(added)
        and contents_of(next) == contents_of(page) + [added]
        and not contents_of(page).has(added)))
    and every name, _ in next.rows { page.rows.has(name) }
    and every name, held in page.rows {
      next.rows.get(name) is some(row)
        and row.tally.electorate == held.tally.electorate
        and (row == held or row.version > held.version)
    }
}

// These two lemmas carry caution from the places to the nation, so that `secure_lead_survives`
// applies to every page. A place's total is cautious whichever of its contents is true.
pub proof fn place_is_cautious(place: Page, content: Report) {
  require contents_of(place).has(content)

  claim content.tally(place.total.electorate) is some(truth) and is_cautious(place.total, truth)
}

// If each row of a parent's page is cautious, so is its total.
pub proof fn parent_is_cautious(page: Page, truth: Page) {
  require not page.region.is_place(), not truth.region.is_place()
  require truth.candidates == page.candidates, truth.rows.size == page.rows.size
  require every at in 0..page.rows.size {
    is_cautious(page.rows.values()[at].tally, truth.rows.values()[at].tally)
  }

  claim is_cautious(page.total, truth.total)
}

// A place's total doesn't depend on the order that its contents came in.
pub proof fn order_is_ignored(a: Page, b: Page) {
  require a.report is not none, a.total.electorate == b.total.electorate
  require every content in contents_of(a) { contents_of(b).has(content) }
  require every content in contents_of(b) { contents_of(a).has(content) }

  claim a.total == b.total
}

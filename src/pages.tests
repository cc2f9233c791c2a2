import ./regions { nation }

const candidates: List<Name> = ["Ada", "Bo"]

fn place(electorate: Count) -> Page {
  Page.for_place(Region { names: ["Ohio", "Dayton", "Ward 1"] }, candidates, electorate)
}

fn reported(page: Page, report: Report) -> Page {
  page.with_report(report) else panic("the report is newer")
}

fn final(revision: Int, take votes: List<Count>) -> Report {
  Report { revision, status: :final, votes }
}

fn parent() -> Page {
  Page.for_parent(nation(), candidates, Map.of_pairs([
    ("a", place(10).row()),
    ("b", place(20).row()),
  ]))
}

test "a correction replaces the report, and the old one can't come back" {
  page = reported(reported(place(10), final(1, [4, 3])), final(5, [3, 4]))
  expect page.version == 2 and page.total.votes == [3, 4] and page.total.outstanding == 0
  expect page.with_report(each(final(1, [4, 3]), final(5, [3, 4]))) is none
}

fn disputed_place() -> Page {
  reported(reported(place(10), final(2, [4, 3])), final(2, [3, 5]))
}

test "each new content of a revision makes one version, and is kept in order" {
  page = disputed_place()
  expect page.version == 2 and page.total.votes == [3, 3] and page.total.outstanding == 2
  expect page.with_report(each(final(2, [4, 3]), final(2, [3, 5]), final(1, [1, 1]))) is none

  // This one leaves the total as it was.
  next = reported(page, final(2, [4, 4]))
  expect next.version == 3 and next.total == page.total and next.total.disputed == 1
  expect next.report == final(2, [4, 3]) and next.rivals == [final(2, [3, 5]), final(2, [4, 4])]
}

test "any higher revision settles a dispute" {
  report = each(final(3, [4, 3]), Report { revision: 3, status: :withdrawn, votes: [0, 0] })
  page = reported(disputed_place(), report)
  expect page.contents() == [report] and page.total == reported(place(10), report).total
}

test "a withdrawal makes the whole place outstanding again" {
  withdrawal = Report { revision: 2, status: :withdrawn, votes: [0, 0] }
  page = reported(reported(place(10), final(1, [4, 3])), withdrawal)
  expect page.total == place(10).total
  expect page.with_report(final(1, [4, 3])) is none
}

test "a place keeps its electorate, however few voted" {
  page = reported(place(10), final(1, [1, 0]))
  expect page.total.electorate == 10
  expect reported(page, final(2, [6, 4])).total.votes == [6, 4]
}

test "a report has to fit its place" {
  expect place(10).with_report(final(1, [6, 5])) fails Misfit {}
  expect place(10).with_report(final(1, [6])) fails Misfit {}
}

test "a parent takes several children in one version, and each only once" {
  a = reported(place(10), final(1, [4, 3]))
  b = reported(place(20), Report { revision: 1, status: :partial, votes: [1, 5] })
  arrivals: Map<Name, Row> = Map.of_pairs([("a", a.row()), ("b", b.row())])
  page = parent().with_rows(arrivals) else panic("both are newer")
  expect page.version == 1 and page.total.votes == [5, 8] and page.total.outstanding == 14
  expect page.with_rows(arrivals) is none

  // A child can't go back, or have two totals for one version.
  other = each(place(10), reported(place(10), final(1, [3, 4])))
  expect page.with_rows(Map.of_pairs([("a", other.row())])) fails Misfit {}
}

test "a row has to fit its parent" {
  row = reported(place(10), final(1, [4, 3])).row()
  expect parent().with_rows(Map.of_pairs([(each("b", "c"), row)])) fails Misfit {}
}

// How a page is shown to readers.
import format
import json { Json }
import printf
import unicode
import ./backlogs { Backlog }
import ./forecasts { Forecast }
import ./pages { Page }
import ./regions { Name }
import ./reports { Report }
import ./tallies { Count, Tally, is_ahead, is_margin }

data JsonPage { page: format.Flat<Page>, lead: NamedLead? }
data NamedLead { candidate: Name, margin: Count, is_secure: Bool }
data JsonForecast { page: format.Flat<JsonPage>, expected: Count }

JsonPage is Json { writes_null = true }
JsonForecast is Json

// A table's column of the votes that are still to come. `words` follow its total under the table.
data Remaining { heading: Text, words: Text, rows: List<Count>, total: Count }

pub fn json_line(page: Page) -> Text { json.encode(json_page(page)) + "\n" }

pub fn forecast_json_line(forecast: Forecast) -> Text {
  page = format.Flat { value: json_page(forecast.page) }
  json.encode(JsonForecast { page, expected: forecast.expected }) + "\n"
}

fn json_page(page: Page) -> JsonPage {
  JsonPage { page: format.Flat { value: page }, lead: named_lead(page) }
}

pub fn table_text(page: Page) -> Text {
  table_with(page, Remaining {
    heading: "Outstanding",
    words: "outstanding",
    rows: page.rows.map((_, row) => row.tally.outstanding),
    total: page.total.outstanding,
  })
}

pub fn forecast_table_text(forecast: Forecast) -> Text {
  table_with(forecast.page, Remaining {
    heading: "Expected",
    words: "expected at {forecast.turnout}% turnout",
    rows: forecast.children.map(child => child.expected),
    total: forecast.expected,
  })
}

fn table_with(page: Page, remaining: Remaining) -> Text {
  require remaining.rows.size == page.rows.size

  var lines: List<List<Text>> = [
    ["", "Version"] + page.candidates.map(name => shown(name)) + [remaining.heading, "Electorate"],
  ]
  var at = 0
  for name, row in page.rows {
    lines.push(cells(shown(name), "{row.version}", row.tally, remaining.rows[at]))
    at += 1
  }

  lines.push(cells("Total", "", page.total, remaining.total))
  alignments =
    List.filled_by(lines[0].size, column => if column == 0 { unicode.Align.left } else { :right })
  grid = unicode.format_table(lines, alignments)
  "{heading(page)}\n{grid}{verdict(page, remaining)}\n{disputes(page)}"
}

pub fn backlog_text(top: Page, backlog: Backlog) -> Text {
  final_count = backlog.place_count - backlog.pending.size
  var text =
    "{title(top)}: {final_count.with_commas()} of {backlog.place_count.with_commas()} final\n"
  for place in backlog.pending {
    outstanding = "{place.total.outstanding.with_commas()} outstanding"
    text.add("{shown(place.region.title())}: {progress(place)}, {outstanding}\n")
    if place.rivals is none { continue }
    for content in place.contents() { text.add("  {content_text(content, place.candidates)}\n") }
  }

  text
}

fn progress(place: Page) -> Text {
  report = place.report else return "no report"
  "{status_word(place, report)} at revision {report.revision}"
}

fn content_text(content: Report, candidates: [Name]) -> Text {
  require content.votes.size == candidates.size

  if content.status == :withdrawn { return "withdrawn" }
  counts = List.filled_by(
    candidates.size,
    at => "{shown(candidates[at])} {content.votes[at].with_commas()}",
  )
  "{content.status.name}: {counts.join(", ")}"
}

// A direction mark in a name would otherwise reverse the numbers that follow it. A table's cells
// need this too, since format_table drops some marks, and two names could then look the same.
fn shown(name: Str) -> Text { printf.replace_control_chars(name) }

fn title(page: Page) -> Text { "{shown(page.region.title())}, version {page.version}" }

fn heading(page: Page) -> Text {
  report = page.report else return title(page)
  "{title(page)}: revision {report.revision}, {status_word(page, report)}"
}

fn status_word(page: Page, report: Report) -> Str {
  if page.rivals is none { report.status.name } else { "disputed" }
}

fn cells(label: Str, version: Str, tally: Tally, remaining: Count) -> List<Text> {
  var texts: List<Text> = [label, version]
  for count in tally.votes + [remaining, tally.electorate] { texts.push(count.with_commas()) }

  texts
}

// A turnout is only a guess, so a lead is always judged against all of the outstanding votes.
fn verdict(page: Page, remaining: Remaining) -> Text {
  to_come = "with {remaining.total.with_commas()} {remaining.words}"
  lead = named_lead(page) else return "Nobody leads, {to_come}."
  outlook = if lead.is_secure { "The lead is secure" } else { "The lead could still change" }
  "{shown(lead.candidate)} leads by {lead.margin.with_commas()}, {to_come}. {outlook}."
}

fn disputes(page: Page) -> Text {
  if page.total.disputed == 0 { return "" }
  "{page.total.disputed.with_noun("place is", "places are")} disputed.\n"
}

fn named_lead(page: Page) -> NamedLead? {
  claim (result is none)
    == every at in 0..page.candidates.size { not is_ahead(page.total.votes, at, 0) }
  claim if result is some(lead) {
    any at in 0..page.candidates.size {
      lead.candidate == page.candidates[at] and is_margin(page.total.votes, at, lead.margin)
    }
  }

  claim if result is some(lead) { lead.is_secure == (lead.margin > page.total.outstanding) }

  lead = try page.total.lead()
  NamedLead {
    candidate: page.candidates[lead.candidate],
    margin: lead.margin,
    is_secure: lead.is_secure,
  }
}

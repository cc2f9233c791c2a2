// How many votes are still expected, if a given share of the electorate votes.
import ./pages { Page, contents_of }
import ./sites { Site }
import ./tallies { Count }

// This is a percentage.
pub type Turnout = Int where 1 <= it <= 100

// A page's expected votes, with a child for each of its rows, in order.
pub type Forecast {
  pub readonly page: Page,
  pub readonly turnout: Turnout,
  pub readonly expected: Count,
  pub readonly children: List<Forecast> = [],
}
  // Each child is of the very version that its row names.
  claim @children.size == @page.rows.size and every at, child in @children {
    child.turnout == @turnout
      and child.page.region.names == @page.region.names + [@page.rows.keys()[at]]
      and child.page.version == @page.rows.values()[at].version
      and child.page.total == @page.rows.values()[at].tally
  }

  claim if @page.region.is_place() {
    is_expected_end(@page, @turnout, @page.total.votes.sum() + @expected)
  } else {
    @expected == @children.sum(child => child.expected)
  }

  // No vote is expected that can't come, and none is left out if everyone votes.
  claim @expected <= @page.total.outstanding
  claim if @turnout == 100 { @expected == @page.total.outstanding }

// Reads down to every polling place, and fails if any page on the way is damaged.
pub fn forecast(site: Site, take page: Page, turnout: Turnout) -> Forecast {
  claim if succeeds { identical(result.page, page) and result.turnout == turnout }

  if page.region.is_place() {
    expected = expected_at(page, turnout)
    return Forecast { page, turnout, expected }
  }

  var children = List<Forecast>()
  for name, row in page.rows {
    child = site.named_page(page.region.child(name), row, page.candidates)
    children.push(forecast(site, child, turnout))
  }

  Forecast { page, turnout, expected: children.sum(child => child.expected), children }
}

fn expected_at(place: Page, turnout: Turnout) -> Count {
  require place.region.is_place()

  share = (place.total.electorate * turnout).ceil_div(100)
  ends = place.contents().map(content => {
    if content.status == :final { content.votes.sum() } else { max(content.votes.sum(), share) }
  })

  (ends.max() else share) - place.total.votes.sum()
}

// A place ends with the fewest votes that are enough for its turnout and for all of its contents.
spec fn is_expected_end(place: Page, turnout: Int, end: Int) -> Bool {
  is_enough(place, turnout, end) and not is_enough(place, turnout, end - 1)
}

// Only a place that has nothing but final contents may fall short of the turnout.
spec fn is_enough(place: Page, turnout: Int, end: Int) -> Bool {
  contents = contents_of(place)
  is_final = not contents.is_empty() and every content in contents { content.status == :final }
  every content in contents { end >= content.votes.sum() }
    and (is_final or end * 100 >= place.total.electorate * turnout)
}

// How many votes are still expected, if a given share of the electorate votes.
import ./pages { Page, contents_of }
import ./sites { Site }
import ./tallies { Count, max_count }

// This is a percentage.
pub type Turnout = Int where 1 <= it <= 100

// A page's expected votes, with a child for each of its rows, in order.
pub type Forecast {
  pub readonly page: Page,
  pub readonly turnout: Turnout,
  pub readonly expected: Count,
  pub readonly children: List<Forecast> = [],
}
  // Each child is of the very version that its row names.
  claim @children.size == @page.rows.size and every at, child in @children {
    child.turnout == @turnout and is_named_by(@page, at, child.page)
  }

  claim if @page.region.is_place() {
    is_expected_end(@page, @turnout, @page.total.votes.sum() + @expected)
  } else {
    @expected == @children.sum(child => child.expected)
  }

  // No vote is expected that can't come, and none is left out if everyone votes.
  claim @expected <= @page.total.outstanding
  claim if @turnout == 100 { @expected == @page.total.outstanding }

// Reads down to every polling place, and fails if any page on the way is damaged.
pub fn forecast(site: Site, take page: Page, turnout: Turnout) -> Forecast {
  claim if succeeds { identical(result.page, page) and result.turnout == turnout }

  if page.region.is_place() {
    expected = expected_at(page, turnout)
    return Forecast { page, turnout, expected }
  }

  var children = List<Forecast>()
  for name, _ in page.rows {
    invariant children.size + _rest.entry_list().size == page.rows.size
    invariant every at, done in children { is_named_by(page, at, done.page) }
    invariant children.sum(done => done.expected)
        + _rest.entry_list().sum(each => each.value.tally.outstanding)
      <= page.total.outstanding

    children.push(forecast(site, site.child(page, name).named, turnout))
  }

  Forecast { page, turnout, expected: add_up(children.map(child => child.expected)), children }
}

fn expected_at(place: Page, turnout: Turnout) -> Count {
  require place.region.is_place()

  expected_end(place, turnout) - add_up(place.total.votes)
}

// How many votes the place is expected to have when its count is over.
fn expected_end(place: Page, turnout: Turnout) -> Count {
  require place.region.is_place()
  claim is_expected_end(place, turnout, result)
  claim result >= place.total.votes.sum()

  share = (place.total.electorate * turnout).ceil_div(100)
  ends = place.contents().map(content => {
    reported = add_up(content.votes)
    if content.status == :final { reported } else { max(reported, share) }
  })

  ends.max() else share
}

// Unlike a call of `sum`, this is proved not to overflow on the way.
fn add_up(counts: [Count]) -> Count {
  proved require counts.sum() <= max_count
  claim result == counts.sum()

  var total: Count = 0
  for count in counts { total += count }
  total
}

// Whether `child` is the page that the parent's row number `at` came from.
spec fn is_named_by(parent: Page, at: Int, child: Page) -> Bool {
  parent.rows.entry_list().get(at) is some(row)
    and child.region.names == parent.region.names + [row.key]
    and child.version == row.value.version
    and child.total == row.value.tally
}

// A place ends with the fewest votes that are enough for its turnout and for all of its contents.
spec fn is_expected_end(place: Page, turnout: Int, end: Int) -> Bool {
  is_enough(place, turnout, end) and not is_enough(place, turnout, end - 1)
}

// Only a place that has nothing but final contents may fall short of the turnout.
spec fn is_enough(place: Page, turnout: Int, end: Int) -> Bool {
  contents = contents_of(place)
  is_final = not contents.is_empty() and every content in contents { content.status == :final }
  every content in contents { end >= content.votes.sum() }
    and (is_final or end * 100 >= place.total.electorate * turnout)
}

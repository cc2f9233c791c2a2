// Finds the polling places that a page is still waiting for.
import ./pages { Page }
import ./sites { Site }

// Of a region's `place_count` places, these aren't final or are disputed. The most outstanding come
// first, and ties are in the map's order.
pub data Backlog { place_count: Size, pending: List<Page> }

// Fails if any page on the way down is damaged.
pub fn backlog(site: Site, top: Page) -> Backlog {
  // No outstanding vote and no dispute is left off the list, or is on it twice.
  claim if succeeds {
    result.pending.sum(place => place.total.outstanding) == top.total.outstanding
      and result.pending.sum(place => place.total.disputed) == top.total.disputed
  }

  // It has just the places that were found and aren't final and undisputed.
  claim if succeeds {
    any named_places(_, from) returned found {
      identical(from, top)
        and result.place_count == found.size
        and is_permutation(
          result.pending,
          found.filter(place => place.report?.status != :final or place.total.disputed > 0),
        )
    }
  }

  claim if succeeds {
    every at in 1..result.pending.size {
      result.pending[at - 1].total.outstanding >= result.pending[at].total.outstanding
    }
  }

  places = named_places(site, top)
  var pending = places.filter(place => not is_settled(place))
  pending.sort_by_int(place => -place.total.outstanding)
  Backlog { place_count: places.size, pending }
}

fn is_settled(place: Page) -> Bool { place.report?.status == :final and place.rivals is none }

// The very versions that the page leads to, however far the places have moved on.
fn named_places(site: Site, take page: Page) -> List<Page> {
  claim if succeeds {
    every place in result {
      place.region.is_place() and place.candidates == page.candidates
    }
      and result.sum(place => place.total.outstanding) == page.total.outstanding
      and result.sum(place => place.total.disputed) == page.total.disputed
  }

  if page.region.is_place() { return [page] }

  var places = List<Page>()
  for name, _ in page.rows {
    invariant places.sum(place => place.total.outstanding)
        + _rest.entry_list().sum(each => each.value.tally.outstanding)
      == page.total.outstanding
    invariant places.sum(place => place.total.disputed)
        + _rest.entry_list().sum(each => each.value.tally.disputed)
      == page.total.disputed

    places.append(named_places(site, site.child(page, name).named))
  }

  places
}

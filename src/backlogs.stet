// Finds the polling places that a page is still waiting for.
import ./pages { Page }
import ./sites { Site }

// Of a region's `place_count` places, these aren't final or are disputed. The most outstanding come
// first, and ties are in the map's order.
pub data Backlog { place_count: Size, pending: List<Page> }

// Fails if any page on the way down is damaged.
pub fn backlog(site: Site, top: Page) -> Backlog {
  places = named_places(site, top)
  var pending = places.filter(place => not is_settled(place))
  pending.sort_by_int(place => -place.total.outstanding)
  Backlog { place_count: places.size, pending }
}

fn is_settled(place: Page) -> Bool { place.report?.status == :final and place.rivals is none }

// The very versions that the page leads to, however far the places have moved on.
fn named_places(site: Site, take page: Page) -> List<Page> {
  if page.region.is_place() { return [page] }

  var places = List<Page>()
  for name, row in page.rows {
    child = site.named_page(page.region.child(name), row, page.candidates)
    places.append(named_places(site, child))
  }

  places
}

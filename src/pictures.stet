// One version of the nation's page, and the very versions below it that it names.
//
// An importer looks its places up here before it changes anything. A page that has gone back behind
// its parent's row has forgotten revisions, and building on it would let older ones replace them.
import ./pages { Page }
import ./regions { Region }
import ./sites { Site }
import ./tallies { Count }

// Each page is read when it's first needed.
pub type Picture { site: read Site, pages: Map<Region, Page> }

pub fn Picture.new(site: Site, top: Page) -> Picture {
  Picture { site, pages: Map.of_pairs([(top.region, top)]) }
}

// Returns none if the place isn't on the map, and fails if a page on the way to it is damaged.
pub fn Picture.electorate(edit self, place: Region) -> Count? {
  @read_down_to(place)
  @pages.get(place)?.total.electorate
}

fn Picture.read_down_to(edit self, region: Region) {
  if @pages.has(region) { return }
  (parent, name) = region.parent_and_name() else return
  @read_down_to(parent)
  above = @pages.get(parent) else return
  if not above.rows.has(name) { return }
  page = @site.child(above, name).named
  @pages[region] = page
}

// Turns a list of polling places into the first page of every region.
import ./failures { Refused }
import ./pages { Page, Row }
import ./regions { Name, Region, is_printable, name_rule }
import ./sheets
import ./tallies { Count, max_count }

pub fn first_pages(map: Str, candidates: [Name]) -> List<Page> {
  var all = List<Page>(), level = place_pages(map, candidates)
  if level.is_empty() { fail Refused { message: "the map has no polling places" } }
  while not level.is_empty() {
    above = parent_pages(level, candidates)
    all.append(replace(edit level, above))
  }

  all
}

fn place_pages(map: Str, candidates: [Name]) -> List<Page> {
  var seen = Set<Region>()
  sheets.read(map, sheets.place_columns + ["electorate"], line => {
    place = line.place()
    if place.names.find_where(name => not is_printable(name)) is some(at) {
      fail line.refusal("{sheets.place_columns[at]} has to be {name_rule}")
    }

    if not seen.add(place) { fail line.refusal("{place.title()} is listed twice") }
    Page.for_place(place, candidates, line.count("electorate"))
  })
}

fn parent_pages(children: [Page], candidates: [Name]) -> List<Page> {
  var families = Map<Region, Map<Name, Row>>()
  for child in children {
    invariant every region, _ in families { not region.is_place() }

    (parent, name) = child.region.parent_and_name() else continue
    families.get_or_insert(parent, Map()).put(name, child.row())
  }

  families.map((parent, rows) => Page.for_parent(parent, candidates, rows) catch _ {
    fail Refused { message: "{parent.title()} has more than {max_count.with_commas()} voters" }
  })
}

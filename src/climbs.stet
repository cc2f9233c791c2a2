// Carries changes from their polling places up to the nation, one level after another.
//
// An importer holds one region's lock at a time, so importers can't deadlock. Every step is safe to
// repeat, since a page only ever takes what's newer than it has.
import ./changes { Change }
import ./failures { Damaged }
import ./pages { Page, Row }
import ./regions { Name, Region, nation }
import ./reports { Outcome, Report }
import ./sites { Site }

// Returns what became of each change. By then the nation's page has it or a later one, durably.
pub fn carry(site: Site, changes: [Change]) -> List<Outcome> {
  outcomes = changes.map(change => deliver(site, change.place, change.report))

  // A repeat climbs too, since whoever brought it first may not have reached the top yet.
  var level = changes.map(change => change.place)
  while not level.is_empty() {
    families = by_parent(level)
    for parent, children in families { absorb(site, parent, children) }
    level = families.keys()
  }

  site.make_durable(nation())
  outcomes
}

fn by_parent(regions: [Region]) -> Map<Region, Set<Name>> {
  var families = Map<Region, Set<Name>>()
  for region in regions {
    (parent, name) = region.parent_and_name() else continue
    families.get_or_insert(parent, Set()).add(name)
  }

  families
}

fn deliver(site: Site, place: Region, report: Report) -> Outcome {
  turn = site.take_turn(place)
  outcome = report.outcome(turn.page.report)
  next = turn.page.with_report(report) catch _ {
    fail Damaged { message: "a report doesn't fit the page of {place.title()}" }
  }

  if next is some(page) { turn.publish(page) }
  outcome
}

// Brings these children up to date in their parent's page, along with any others that are waiting.
fn absorb(site: Site, parent: Region, children: Set<Name>) {
  // Each row is what was read from the child that it's filed under.
  claim before Page.with_rows(_, arrivals) {
    every name, row in arrivals {
      any Site.durable_row(_, child) returned found {
        child.names == parent.names + [name] and found == row
      }
    }
  }

  turn = site.take_turn(parent)
  var arrivals = Map<Name, Row>()
  for name in children.union(Set.of(turn.take_waiting())) {
    arrivals[name] = site.durable_row(parent.child(name))
  }

  next = turn.page.with_rows(arrivals) catch _ {
    fail Damaged { message: "the page of {parent.title()} doesn't fit those of its children" }
  }

  if next is some(page) { turn.publish(page) }
}

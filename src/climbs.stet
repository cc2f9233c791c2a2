// Carries changes from their polling places up to the nation, one level after another.
//
// An importer holds one region's lock at a time, so importers can't deadlock. Every step is safe to
// repeat, since a page only ever takes what's newer than it has.
import ./changes { Change }
import ./failures { Damaged }
import ./pages { Page, Row, contents_of }
import ./publishing { Turn, durable_row, make_durable, take_turn }
import ./regions { Name, Region, nation }
import ./reports { Outcome, Report }
import ./sites { Site }

// Returns what became of each change. By then the nation's page has it or a later one, durably.
pub fn carry(site: Site, changes: [Change]) -> List<Outcome> {
  claim if succeeds {
    result.size == changes.size and every at, change in changes {
      any deliver(_, place, report) returned outcome {
        place == change.place and report == change.report and outcome == result[at]
      }
    }
  }

  // No level starts until every change has climbed all the levels below it.
  claim before absorb(_, parent, _) {
    every change in changes { has_climbed(change, parent.names.size + 1) }
  }

  // Every change climbs all the way, and the nation's page is synced after the last step of that.
  claim if succeeds {
    every change in changes { has_climbed(change, 0) } and is_nation_synced()
  }

  claim if succeeds {
    after absorb(_, _, _) returned _ { is_nation_synced() }
  }

  outcomes = changes.map(change => deliver(site, change.place, change.report))

  // A repeat climbs too, since whoever brought it first may not have reached the top yet.
  var level = changes.map(change => change.place)
  spec var depth = 3  // That of the regions in `level`
  while not level.is_empty() {
    invariant -1 <= depth <= 3
    invariant every region in level { region.names.size == depth }
    invariant every change in changes { has_climbed(change, depth) }
    invariant every change in changes {
      depth < 0 or any region in level { region.names == change.place.names[..depth] }
    }

    families = by_parent(level)
    for parent, children in families {
      invariant every change in changes { has_climbed(change, depth) }
      invariant every done, names in families {
        _rest.has(done) or any absorb(_, absorber, absorbed) returned _ {
          absorber == done and identical(absorbed, names)
        }
      }

      absorb(site, parent, children)
    }

    level = families.keys()
    spec depth -= 1
  }

  make_durable(site, nation())
  outcomes
}

// The change was delivered, and each region above its place has absorbed the one below, up to this
// depth. The nation's depth is 0.
spec fn has_climbed(change: Change, depth: Int) -> Bool {
  deliver(_, change.place, change.report) returned _ and every at in 0..change.place.names.size {
    at < depth or any absorb(_, parent, children) returned _ {
      parent.names == change.place.names[..at] and children.has(change.place.names[at])
    }
  }
}

spec fn is_nation_synced() -> Bool {
  any make_durable(_, region) returned _ { region.names.is_empty() }
}

fn by_parent(regions: [Region]) -> Map<Region, Set<Name>> {
  claim every region in regions {
    region.names.is_empty() or any parent, children in result {
      parent.names == region.names[..region.names.size - 1]
        and children.has(region.names[region.names.size - 1])
    }
  }

  claim every parent, _ in result {
    any region in regions { region.names.size == parent.names.size + 1 }
  }

  var families = Map<Region, Set<Name>>()
  for region in regions {
    (parent, name) = region.parent_and_name() else continue
    families.get_or_insert(parent, Set()).add(name)
  }

  families
}

fn deliver(site: Site, place: Region, report: Report) -> Outcome {
  require place.is_place()

  // The outcome is judged against the page that was read under the lock, and it's only called
  // applied if it was published.
  claim if succeeds {
    any take_turn(_, region) returned turn {
      region == place and result == report.outcome(turn.page.report)
    }
  }

  claim if succeeds and result == :applied {
    any Turn.publish(_, next) returned _ { next.region == place and next.report == report }
  }

  // A conflicting report is published too, unless the place has that content already.
  claim if succeeds and result == :conflicting {
    any take_turn(_, _) returned turn { contents_of(turn.page).has(report) }
      or any Turn.publish(_, next) returned _ {
        next.region == place and contents_of(next).has(report)
      }
  }

  turn = take_turn(site, place)
  outcome = report.outcome(turn.page.report)
  next = turn.page.with_report(report) catch _ {
    fail Damaged { message: "a report doesn't fit the page of {place.title()}" }
  }

  if next is some(page) { turn.publish(page) }
  outcome
}

// Brings these children up to date in their parent's page, along with any others that are waiting.
pub fn absorb(site: Site, parent: Region, children: Set<Name>) {
  require not parent.is_place()

  // Each row is what was read from the child that it's filed under.
  claim before Page.with_rows(_, arrivals) {
    every name, row in arrivals {
      any durable_row(_, child) returned found {
        child.names == parent.names + [name] and found == row
      }
    }
  }

  // Each of these children is offered to the parent's page, whether or not its mark is still there.
  claim if succeeds { Page.with_rows returned _ }
  claim before Page.with_rows(page, arrivals) {
    page.region == parent and every name in children { arrivals.has(name) }
  }

  // Whatever is new in that page is published.
  claim if succeeds {
    after Page.with_rows(_, _) returned some(next) {
      any Turn.publish(_, published) returned _ { identical(published, next) }
    }
  }

  turn = take_turn(site, parent)
  waiting = turn.take_waiting()
  var arrivals = Map<Name, Row>()
  for name in children {
    invariant every child in children { _rest.has(child) or arrivals.has(child) }

    arrivals[name] = durable_row(site, parent.child(name))
  }

  // Trouble with any other child is left to whoever carries its change, who still has to come here.
  for name in waiting {
    if children.has(name) { continue }
    row = durable_row(site, parent.child(name)) catch _ { continue }
    if turn.page.can_take(name, row) { arrivals[name] = row }
  }

  next = turn.page.with_rows(arrivals) catch _ {
    fail Damaged { message: "the page of {parent.title()} doesn't fit those of its children" }
  }

  if next is some(page) { turn.publish(page) }
}

// Checks every version of every page against the rules, from the files alone. It takes no locks.
import ./failures { Damaged }
import ./pages { Page }
import ./regions { Name, Region, nation }
import ./reports { Report }
import ./sites { Site }
import ./tallies { Tally }

// A region is `climbing` if its parent's latest page doesn't name its latest version yet.
pub data Audit { regions: Int = 0, versions: Int = 0, climbing: Int = 0 }

// Fails at the first fault that it finds.
pub fn audit(site: Site) -> Audit {
  var counts = Audit {}
  _ = audit_region(site, nation(), site.latest(nation()).candidates, edit counts)
  counts
}

// Returns the total of each of the region's versions, in order.
fn audit_region(site: Site, region: Region, candidates: [Name], edit counts: Audit) -> List<Tally> {
  // The parent is read before its children, so importers can only make them newer than it names.
  latest = site.latest(region)
  if site.is_kept(region, latest.version) { site.check_kept_copy(latest) }
  var child_totals = Map<Name, List<Tally>>()
  for name, row in latest.rows {
    totals = audit_region(site, region.child(name), candidates, edit counts)
    if totals.size - 1 > row.version { counts.climbing += 1 }
    child_totals[name] = totals
  }

  var totals = List<Tally>(), previous: Page? = none
  for version in 0..=latest.version {
    page = site.version_of(latest, version) else panic("it isn't past the latest")
    if page.candidates != candidates { fail fault(page, "doesn't have the nation's candidates") }
    check_rows(page, child_totals)
    if previous is some(earlier) { check_order(earlier, page) }
    totals.push(page.total)
    counts.versions += 1
    previous = page
  }

  counts.regions += 1
  totals
}

// Reading a page has already checked that its rows add up to its total.
fn check_rows(page: Page, child_totals: Map<Name, List<Tally>>) {
  if page.rows.size != child_totals.size { fail fault(page, "doesn't have a row for each child") }
  for name, row in page.rows {
    if child_totals.get(name)?.get(row.version) != row.tally {
      fail fault(page, "doesn't match version {row.version} of {name}")
    }
  }
}

fn check_order(earlier: Page, page: Page) {
  if (page.report?.revision else -1) > (earlier.report?.revision else -1) {
    if page.rivals is not none {
      fail fault(page, "is disputed as soon as its revision begins")
    }
  } else if earlier.report is not none and not adds_one(earlier.contents(), page.contents()) {
    fail fault(page, "has no higher revision than the version before it")
  }

  for name, row in page.rows {
    held = earlier.rows.get(name) else panic("both versions have a row for each child")
    if row.version < held.version { fail fault(page, "went back to an older {name}") }
  }
}

// Without a higher revision, a place's next version has the same contents and then a new one.
fn adds_one(held: [Report], contents: [Report]) -> Bool {
  contents.last() is some(added) and contents == held + [added] and not held.has(added)
}

fn fault(page: Page, reason: Str) -> Damaged {
  Damaged { message: "version {page.version} of {page.region.title()} {reason}" }
}

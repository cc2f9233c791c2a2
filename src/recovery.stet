// Finishes what dead importers left: their entries in the journal, and any version that's still
// climbing.
import system
import ./changes
import ./climbs
import ./failures { Damaged, or_broken }
import ./journal
import ./notices { conflict_code, exit_broken, report, report_conflicts, summary }
import ./pages { Page }
import ./publishing { make_durable }
import ./regions { Name, nation }
import ./sites { Site }
import ./slots

// Returns the exit code.
pub fn recover(site: Site) -> u8 {
  // The first pass doesn't wait, so that a dead importer's change isn't held up behind a slow
  // one's.
  journal_code = or_broken(() => finish_abandoned(site, waits: [0s, forever])) catch e {
    report(exit_broken, e.message)
  }

  // This comes last, so that a change in the journal still climbs whole, in one version a region.
  climb_code = catch_up(site)
  site.check_in_place()  // Otherwise it may have looked in another election's journal.
  worse(journal_code, climb_code)
}

// Goes through the journal once for each of `waits`, and waits that long for each importer that's
// still alive. Returns the exit code.
pub fn finish_abandoned(site: Site, waits: [Duration]) -> u8 {
  // A report that's outdated now may have been applied before its importer died.
  claim notices.report_outdated never called

  var exit_code: u8 = 0, failed_slots = Set<Text>()
  for wait in waits {
    for slot in slots.names(site.top) {
      if failed_slots.has(slot) { continue }
      code = or_broken(() => finish_slot(site, slot, wait)) catch e {
        failed_slots.add(slot)
        report(exit_broken, "can't finish the change in journal/{slot}: {e.message}")
      }

      exit_code = worse(exit_code, code)
    }
  }

  exit_code
}

fn finish_slot(site: Site, slot: Str, wait: Duration) -> u8 {
  claim if succeeds {
    journal.adopt returned none or journal.Entry.carry returned _
  }

  // A dead importer can't report its own conflicts, so whoever finishes its change does.
  claim if succeeds {
    every journal.Entry.carry(_) returned outcomes { result == conflict_code(outcomes) }
  }

  entry = journal.adopt(site, slot, wait) else return 0
  changes.check_places(site, entry.changes)
  outcomes = entry.carry()
  Log.line("totals: finished an abandoned change: {system.unquoted_line(summary(outcomes))}")
  exit_code = report_conflicts(entry.changes, outcomes)
  entry.discard()
  exit_code
}

// Carries every version that's still climbing, whoever made it, and returns the exit code. This
// reads the whole site. A region that fails is reported, and only holds up what has to pass it.
fn catch_up(site: Site) -> u8 {
  // It only moves what the polling places have already.
  claim never uses climbs.deliver

  below = catch_up_below(site, site.latest(nation()))

  // Even if nothing was climbing, whoever published last may have been killed before its sync.
  make_durable(site, nation())
  below.exit_code
}

// Whether a region has news for its parent, and the exit code for any damage at or below it.
data Progress { has_news: Bool, exit_code: u8 }

fn catch_up_below(site: Site, page: Page) -> Progress {
  var climbing = Set<Name>(), exit_code: u8 = 0
  for name, _ in page.rows {
    child = catch_up_child(site, page, name)
    if child.has_news { climbing.add(name) }
    exit_code = worse(exit_code, child.exit_code)
  }

  has_news = not climbing.is_empty()
  if has_news { climbs.absorb(site, page.region, climbing) }
  Progress { has_news, exit_code }
}

fn catch_up_child(site: Site, parent: Page, name: Name) -> Progress {
  require parent.rows.has(name)

  or_broken(() => {
    child = latest_child(site, parent, name)
    below = catch_up_below(site, child)
    Progress { ..below, has_news: below.has_news or child.version > parent.rows[name].version }
  }) catch e {
    Progress { has_news: false, exit_code: report(exit_broken, e.message) }
  }
}

// Like an import, recovery mustn't build on a page that has gone back behind its parent's row.
fn latest_child(site: Site, parent: Page, name: Name) -> Page {
  require parent.rows.has(name)

  child = site.child(parent, name).latest
  if child.candidates != parent.candidates or not parent.can_take(name, child.row()) {
    fail Damaged { message: "the page of {child.region.title()} doesn't fit its parent's" }
  }

  child
}

// Unfinished work matters more than a conflict.
fn worse(a: u8, b: u8) -> u8 {
  if a == 0 or b == exit_broken { b } else { a }
}

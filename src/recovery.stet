// Finishes the work that dead importers left.
import system
import ./changes
import ./climbs
import ./failures { or_broken }
import ./journal
import ./notices { conflict_code, exit_broken, report, report_conflicts, summary }
import ./sites { Site }

// Returns the exit code.
pub fn recover(site: Site) -> u8 {
  // The first pass doesn't wait, so that a dead importer's change isn't held up behind a slow
  // one's.
  var exit_code = or_broken(() => finish_abandoned(site, waits: [0s, forever])) catch e {
    report(exit_broken, e.message)
  }

  // This comes last, so that a change in the journal still climbs whole, in one version a region.
  climbs.catch_up(site, fault => { exit_code = report(exit_broken, fault) })
  site.check_in_place()  // Otherwise it may have looked in another election's journal.
  exit_code
}

// Goes through the journal once for each of `waits`, and waits that long for each importer that's
// still alive. Returns the exit code.
pub fn finish_abandoned(site: Site, waits: [Duration]) -> u8 {
  // A report that's outdated now may have been applied before its importer died.
  claim notices.report_outdated never called

  var exit_code: u8 = 0, failed_slots = Set<Text>()
  for wait in waits {
    for slot in journal.slots(site.top) {
      if failed_slots.has(slot) { continue }
      code = or_broken(() => finish_slot(site, slot, wait)) catch e {
        failed_slots.add(slot)
        report(exit_broken, "can't finish the change in journal/{slot}: {e.message}")
      }

      exit_code = worse(exit_code, code)
    }
  }

  exit_code
}

fn finish_slot(site: Site, slot: Str, wait: Duration) -> u8 {
  claim if succeeds {
    journal.adopt returned none or journal.Entry.carry returned _
  }

  // A dead importer can't report its own conflicts, so whoever finishes its change does.
  claim if succeeds {
    every journal.Entry.carry(_) returned outcomes { result == conflict_code(outcomes) }
  }

  entry = journal.adopt(site, slot, wait) else return 0
  changes.check_places(site, entry.changes)
  outcomes = entry.carry()
  Log.line("totals: finished an abandoned change: {system.unquoted_line(summary(outcomes))}")
  exit_code = report_conflicts(entry.changes, outcomes)
  entry.discard()
  exit_code
}

// Unfinished work matters more than a conflict.
fn worse(a: u8, b: u8) -> u8 {
  if a == 0 or b == exit_broken { b } else { a }
}

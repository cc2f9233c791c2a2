// Finds the places where all of a file's reports were outdated, as after a mistyped revision.
import ./changes { Change }
import ./regions { Region }
import ./reports { Outcome, Revision }

// A file's `highest` revision for a place, and the one that was `standing` when that was judged.
pub data Gap { highest: Revision, standing: Revision }

// The places are in the order that they first appear in the batch.
pub fn places(batch: [Change], outcomes: [Outcome]) -> Map<Region, Gap> {
  require outcomes.size == batch.size

  var current = Set<Region>()
  for at, change in batch {
    if outcomes[at] is not :outdated(_) { current.add(change.place) }
  }

  var gaps = Map<Region, Gap>()
  for at, change in batch {
    :outdated(standing) = outcomes[at] else continue
    if current.has(change.place) { continue }
    if gaps.get(change.place) is some(gap) and gap.highest >= change.report.revision { continue }
    gaps[change.place] = Gap { highest: change.report.revision, standing }
  }

  gaps
}

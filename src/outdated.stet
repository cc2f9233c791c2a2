// Finds the places where all of a file's reports were outdated, as after a mistyped revision.
import ./changes { Change }
import ./regions { Region }
import ./reports { Outcome, Revision }

// A file's `highest` revision for a place, and the one that was `standing` when that was judged.
pub data Gap { highest: Revision, standing: Revision }

// The places are in the order that they first appear in the batch.
pub fn places(batch: [Change], outcomes: [Outcome]) -> Map<Region, Gap> {
  require outcomes.size == batch.size

  // A place is named just when the batch has reports for it, and all of them were outdated.
  claim every place: Region {
    result.has(place)
      == ((any change in batch { change.place == place })
        and every at, change in batch { change.place != place or outcomes[at] is :outdated(_) })
  }

  // Both numbers come from one report for that place, and it has no higher one.
  claim every place, gap in result {
    any at, change in batch {
      change.place == place
        and change.report.revision == gap.highest
        and outcomes[at] == :outdated(gap.standing)
    }
  }

  claim every change in batch {
    if result.get(change.place) is some(gap) { change.report.revision <= gap.highest }
  }

  var current = Set<Region>()
  for at, change in batch {
    invariant every place: Region {
      current.has(place) == any done in 0..at {
        batch[done].place == place and outcomes[done] is not :outdated(_)
      }
    }

    if outcomes[at] is not :outdated(_) { current.add(change.place) }
  }

  var gaps = Map<Region, Gap>()
  for at, change in batch {
    invariant every done in batch[..at] {
      current.has(done.place)
        or (gaps.get(done.place) is some(gap) and done.report.revision <= gap.highest)
    }

    :outdated(standing) = outcomes[at] else continue
    if current.has(change.place) { continue }
    if gaps.get(change.place) is some(gap) and gap.highest >= change.report.revision { continue }
    gaps[change.place] = Gap { highest: change.report.revision, standing }
  }

  gaps
}

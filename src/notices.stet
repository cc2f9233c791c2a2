// What the commands say about failures and reports, and the exit code that goes with each.
import io
import system
import ./changes { Change }
import ./outdated
import ./reports { Outcome }

pub const exit_refused: u8 = 1
pub const exit_broken: u8 = 3
const exit_conflict: u8 = 4

// Prints the message on standard error, and returns the exit code.
pub fn report(exit_code: u8, message: Str) -> u8 {
  io.report(exit_code, "totals: {system.unquoted_line(message)}")
}

pub fn summary(outcomes: [Outcome]) -> Text {
  var applied = 0, repeated = 0, outdated = 0, conflicting = 0
  for outcome in outcomes {
    match outcome {
      :applied => applied += 1
      :repeated => repeated += 1
      :outdated(_) => outdated += 1
      :conflicting => conflicting += 1
    }
  }

  "{applied} applied, {repeated} repeated, {outdated} outdated, {conflicting} conflicting"
}

// Returns the exit code.
pub fn report_conflicts(batch: [Change], outcomes: [Outcome]) -> u8 {
  require outcomes.size == batch.size
  claim result == conflict_code(outcomes)

  var exit_code: u8 = 0
  for at, change in batch {
    if outcomes[at] != :conflicting { continue }
    message = "{change.place.title()} already has a different revision {change.report.revision}"
    exit_code = report(exit_conflict, message)
  }

  exit_code
}

pub spec fn conflict_code(outcomes: [Outcome]) -> u8 {
  if outcomes.has(:conflicting) { exit_conflict } else { 0 }
}

pub fn report_outdated(batch: [Change], outcomes: [Outcome]) {
  require outcomes.size == batch.size

  for place, gap in outdated.places(batch, outcomes) {
    message = "{place.title()} is at revision {gap.standing}, so revision {gap.highest} is outdated"
    Log.line("totals: {system.unquoted_line(message)}")
  }
}

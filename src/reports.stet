// What a polling place reports, and which of two reports stands.
import ./tallies { Count, Tally }

pub type Revision = Int where it >= 0
pub type Status = partial | final | withdrawn

// A report has all of a place's votes so far, and not those since its last one. A withdrawal is a
// report too, so that a late copy of what it withdrew is known to be older.
pub data Report { revision: Revision, status: Status, votes: List<Count> }
  where status != :withdrawn or votes.all(count => count == 0)

// `standing` is the revision that the place had when the report was judged.
pub type Outcome = applied | repeated | outdated(standing: Revision) | conflicting

// What becomes of this report at a place that already has `held`.
pub fn Report.outcome(self, held: Report?) -> Outcome {
  claim (result == :applied)
    == (held is none or (held is some(other) and other.revision < @revision))
  claim (result == :repeated) == (held == self)
  claim if result is :outdated(standing) { held?.revision == standing and standing > @revision }
  claim (result == :conflicting)
    == (held is some(other)
      and other.revision == @revision
      and (other.status != @status or other.votes != @votes))

  earlier = held else return :applied
  if @revision > earlier.revision { return :applied }
  if @revision < earlier.revision { return :outdated(earlier.revision) }
  if self == earlier { :repeated } else { :conflicting }
}

// Returns none if the report has more votes than the place has voters.
pub fn Report.tally(self, electorate: Count) -> Tally? {
  Tally.counted(electorate, @votes, is_final: @status == :final)
}

test "only a higher revision is applied" {
  held = Report { revision: 2, status: :final, votes: [5, 3] }
  expect held.outcome(none) == :applied
  expect Report { ..held, revision: 3 }.outcome(held) == :applied
  expect held.outcome(held) == :repeated
  expect Report { ..held, revision: 1 }.outcome(held) == :outdated(2)
  expect Report { ..held, votes: [5, 4] }.outcome(held) == :conflicting
  expect Report { ..held, status: :partial }.outcome(held) == :conflicting
}

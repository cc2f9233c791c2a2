// Vote counts, and whether the votes that are still out could change who leads.
import json { Json }

// This is far above any real electorate, and every JSON reader still takes such a number exactly.
pub const max_count = 1_000_000_000_000_000

pub type Count = Int where 0 <= it <= max_count

// `votes` has a count for each candidate. `outstanding` is the most votes that may still come, and
// `disputed` is the number of places whose reports contradict each other.
pub type Tally {
  pub readonly electorate: Count,
  pub readonly outstanding: Count,
  pub readonly votes: List<Count>,
  pub readonly disputed: Count = 0,
}
  // No voter is counted twice, or is both counted and outstanding.
  claim @votes.sum() + @outstanding <= @electorate

pub Tally is Json { omits_defaults = true }

pub data Lead { candidate: Size, margin: Count, is_secure: Bool }

pub fn Tally.uncounted(electorate: Count, candidate_count: Size) -> Tally {
  Tally { electorate, outstanding: electorate, votes: List.filled(candidate_count, 0) }
}

// Returns none if there are more votes than voters.
pub fn Tally.counted(electorate: Count, votes: [Count], is_final: Bool) -> Tally? {
  claim (result is none) == (votes.sum() > electorate)
  claim if result is some(tally) {
    tally.electorate == electorate
      and tally.votes == votes
      and tally.disputed == 0
      and tally.outstanding == if is_final { 0 } else { electorate - votes.sum() }
  }

  var uncounted = electorate
  for count in votes { uncounted = try Count.of(uncounted - count) }

  Tally { electorate, outstanding: if is_final { 0 } else { uncounted }, votes }
}

// One place's tally when either this or `rival` may be the truth. It counts the votes that both
// have, and any others that either has or may yet get are outstanding.
pub fn Tally.disputed_by(self, rival: Tally) -> Tally {
  require rival.electorate == @electorate, rival.votes.size == @votes.size
  claim result.electorate == @electorate and result.disputed == 1
  claim result.votes.size == @votes.size
    and every at in 0..@votes.size { result.votes[at] == min(@votes[at], rival.votes[at]) }
  claim result.votes.sum() + result.outstanding
    == max(@votes.sum() + @outstanding, rival.votes.sum() + rival.outstanding)

  var votes = List<Count>(), unsure = @outstanding, rival_unsure = rival.outstanding
  for at, count in @votes {
    invariant votes.sum() + unsure == @votes[..at].sum() + @outstanding
    invariant votes.sum() + rival_unsure == rival.votes[..at].sum() + rival.outstanding

    sure = min(count, rival.votes[at])
    votes.push(sure)
    unsure += count - sure
    rival_unsure += rival.votes[at] - sure
  }

  Tally { electorate: @electorate, outstanding: max(unsure, rival_unsure), votes, disputed: 1 }
}

// Returns none if a part has another number of candidates, or there are too many voters or disputes
// to count.
pub fn Tally.sum(parts: [Tally], candidate_count: Size) -> Tally? {
  claim (result is not none)
    == (parts.all(part => part.votes.size == candidate_count)
      and parts.sum(part => part.electorate) <= max_count
      and parts.sum(part => part.disputed) <= max_count)
  claim if result is some(total) { is_sum(total, parts) and total.votes.size == candidate_count }

  var total = Tally.uncounted(0, candidate_count)
  for part in parts {
    if part.votes.size != candidate_count { return none }
    if total.electorate + part.electorate > max_count { return none }
    if total.disputed + part.disputed > max_count { return none }
    total = total.plus(part)
  }

  total
}

spec fn is_sum(total: Tally, parts: [Tally]) -> Bool {
  total.electorate == parts.sum(part => part.electorate)
    and total.outstanding == parts.sum(part => part.outstanding)
    and total.disputed == parts.sum(part => part.disputed)
    and every at in 0..total.votes.size {
      total.votes[at] == parts.sum(part => part.votes.get(at) else 0)
    }
}

fn Tally.plus(self, other: Tally) -> Tally {
  require other.votes.size == @votes.size, @electorate + other.electorate <= max_count
  require @disputed + other.disputed <= max_count

  var votes = List<Count>()
  for at, count in @votes { votes.push(count + other.votes[at]) }

  Tally {
    electorate: @electorate + other.electorate,
    outstanding: @outstanding + other.outstanding,
    votes,
    disputed: @disputed + other.disputed,
  }
}

// Returns none if first place is shared, or if nobody has a vote.
pub fn Tally.lead(self) -> Lead? {
  claim (result is none) == every candidate in 0..@votes.size { not is_ahead(@votes, candidate, 0) }
  claim if result is some(lead) {
    lead.candidate < @votes.size
      and is_ahead(@votes, lead.candidate, 0)
      and lead.is_secure == is_ahead(@votes, lead.candidate, @outstanding)
  }

  claim if result is some(lead) { is_margin(@votes, lead.candidate, lead.margin) }

  leader = try @votes.find_max_by(count => count)
  var runner_up: Count = 0
  for candidate, count in @votes {
    invariant every rival in 0..candidate { rival == leader or @votes[rival] <= runner_up }
    invariant runner_up == 0
      or any rival in 0..candidate { rival != leader and @votes[rival] == runner_up }

    if candidate != leader { runner_up = max(runner_up, count) }
  }

  margin = @votes[leader] - runner_up
  if margin == 0 { return none }
  Lead { candidate: leader, margin, is_secure: margin > @outstanding }
}

// Whether the candidate beats every rival by more than `gap`. One who is unopposed has to beat
// zero.
pub spec fn is_ahead(votes: [Count], candidate: Int, gap: Int) -> Bool {
  0 <= candidate < votes.size
    and votes[candidate] > gap
    and every rival in 0..votes.size { rival == candidate or votes[candidate] - votes[rival] > gap }
}

// Whether `margin` is the candidate's gap to the nearest rival, or all their votes if they're
// unopposed.
pub spec fn is_margin(votes: [Count], candidate: Int, margin: Int) -> Bool {
  is_ahead(votes, candidate, margin - 1)
    and if votes.size == 1 {
      margin == votes[candidate]
    } else {
      any rival in 0..votes.size {
        rival != candidate and votes[candidate] - votes[rival] == margin
      }
    }
}

// However the outstanding votes fall, nobody catches up with a leader who was called secure.
pub proof fn secure_lead_is_never_caught(tally: Tally, late_votes: [Count]) {
  require late_votes.size == tally.votes.size, late_votes.sum() <= tally.outstanding

  claim if tally.lead() is some(lead) and lead.is_secure {
    every rival in 0..late_votes.size {
      rival == lead.candidate
        or tally.votes[rival] + late_votes[rival]
          < tally.votes[lead.candidate] + late_votes[lead.candidate]
    }
  }
}

// `truth` is what `shown` would be if its disputes were decided. Nobody's gap to a rival, less the
// outstanding votes, is any smaller there.
pub spec fn is_cautious(shown: Tally, truth: Tally) -> Bool {
  truth.votes.size == shown.votes.size and every at in 0..shown.votes.size {
    truth.votes[at] - truth.outstanding >= shown.votes[at] - shown.outstanding
      and every rival in 0..shown.votes.size {
        truth.votes[at] - truth.votes[rival] - truth.outstanding
          >= shown.votes[at] - shown.votes[rival] - shown.outstanding
      }
  }
}

// A lead that's called secure would be secure in truth too.
pub proof fn secure_lead_survives(shown: Tally, truth: Tally) {
  require is_cautious(shown, truth)

  claim if shown.lead() is some(lead) and lead.is_secure {
    truth.lead() is some(true_lead)
      and true_lead.candidate == lead.candidate
      and true_lead.is_secure
  }
}

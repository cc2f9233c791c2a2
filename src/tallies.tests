fn partial(electorate: Count, votes: [Count]) -> Tally {
  Tally.counted(electorate, votes, is_final: false) else panic("the votes fit")
}

test "a lead is secure only once it exceeds the outstanding votes" {
  expect partial(100, [51, 10]).lead() == Lead { candidate: 0, margin: 41, is_secure: true }

  // The last 40 voters could still make this a tie.
  expect partial(100, [10, 50]).lead() == Lead { candidate: 1, margin: 40, is_secure: false }
}

test "the margin is over the nearest rival" {
  expect partial(100, [5, 50, 40]).lead() == Lead { candidate: 1, margin: 10, is_secure: true }
}

test "an unopposed candidate's lead is all of their votes" {
  expect partial(10, [5]).lead() == Lead { candidate: 0, margin: 5, is_secure: false }
  expect partial(10, [6]).lead() == Lead { candidate: 0, margin: 6, is_secure: true }
}

test "a final count leaves nothing outstanding, however few voted" {
  expect Tally.counted(100, [2, 1], is_final: true)?.lead()
    == Lead { candidate: 0, margin: 1, is_secure: true }
}

test "nobody leads in a tie or before the count" {
  expect partial(10, [5, 0, 5]).lead() is none
  expect Tally.uncounted(10, 2).lead() is none
  expect Tally.uncounted(0, 1).lead() is none
}

test "there can't be more votes than voters" {
  expect Tally.counted(10, [6, 5], is_final: true) is none
  expect Tally.counted(max_count, List.filled(10_000, max_count), is_final: true) is none
}

fn final(electorate: Count, votes: [Count]) -> Tally {
  Tally.counted(electorate, votes, is_final: true) else panic("the votes fit")
}

test "a dispute between final counts leaves the rest of the larger one outstanding" {
  expect final(200, [150, 10]).disputed_by(final(200, [10, 150]))
    == Tally { electorate: 200, outstanding: 140, votes: [10, 10], disputed: 1 }
  expect final(200, [150, 10]).disputed_by(final(200, [10, 150])).disputed_by(final(200, [20, 160]))
    == Tally { electorate: 200, outstanding: 160, votes: [10, 10], disputed: 1 }
}

test "a dispute with a count that isn't final leaves every other voter outstanding" {
  (a, b) = (final(200, [150, 10]), partial(200, [5, 20]))
  expect each(a.disputed_by(b), b.disputed_by(a))
    == Tally { electorate: 200, outstanding: 185, votes: [5, 10], disputed: 1 }
}

test "disputes add up, even where nobody can vote, unless there are too many to count" {
  empty = final(0, [0]).disputed_by(partial(0, [0]))
  expect Tally.sum([empty, final(5, [3]), empty], 1)?.disputed == 2
  expect Tally.sum([empty, Tally { ..empty, disputed: max_count }], 1) is none
}

test "JSON only has the count of disputes if there are some" {
  sound = final(5, [0])
  expect json.encode(sound) == `{"electorate":5,"outstanding":0,"votes":[0]}`
  expect json.encode(sound.disputed_by(final(5, [2])))
    == `{"electorate":5,"outstanding":2,"votes":[0],"disputed":1}`
}

fn partial(electorate: Count, votes: [Count]) -> Tally {
  Tally.counted(electorate, votes, is_final: false) else panic("the votes fit")
}

test "a lead is secure only once it exceeds the outstanding votes" {
  expect partial(100, [51, 10]).lead() == Lead { candidate: 0, margin: 41, is_secure: true }

  // The last 40 voters could still make this a tie.
  expect partial(100, [10, 50]).lead() == Lead { candidate: 1, margin: 40, is_secure: false }
}

test "the margin is over the nearest rival" {
  expect partial(100, [5, 50, 40]).lead() == Lead { candidate: 1, margin: 10, is_secure: true }
}

test "an unopposed candidate's lead is all of their votes" {
  expect partial(10, [5]).lead() == Lead { candidate: 0, margin: 5, is_secure: false }
  expect partial(10, [6]).lead() == Lead { candidate: 0, margin: 6, is_secure: true }
}

test "a final count leaves nothing outstanding, however few voted" {
  expect Tally.counted(100, [2, 1], is_final: true)?.lead()
    == Lead { candidate: 0, margin: 1, is_secure: true }
}

test "nobody leads in a tie or before the count" {
  expect partial(10, [5, 0, 5]).lead() is none
  expect Tally.uncounted(10, 2).lead() is none
  expect Tally.uncounted(0, 1).lead() is none
}

test "there can't be more votes than voters" {
  expect Tally.counted(10, [6, 5], is_final: true) is none
  expect Tally.counted(max_count, List.filled(10_000, max_count), is_final: true) is none
}

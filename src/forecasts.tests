// The votes that are expected at a turnout.
import ./regions { Region }
import ./reports { Report, Status }
import ./tallies { max_count }

// Each content is a status, with Ada's votes and Bo's.
fn place_with(electorate: Count, contents: [(Status, Count, Count)]) -> Page {
  var place =
    Page.for_place(Region { names: ["Ohio", "Dayton", "North"] }, ["Ada", "Bo"], electorate)
  for (status, ada, bo) in contents {
    place = place.with_report(Report { revision: 1, status, votes: [ada, bo] })
      else panic("the contents differ")
  }

  place
}

test "a final place expects no more votes" {
  expect expected_at(place_with(100, [(:final, 25, 20)]), each(1, 60, 100)) == 0
}

test "any other place expects the rest of its share, or nothing once it's past that" {
  expect expected_at(place_with(200, []), 60) == 120
  expect expected_at(place_with(200, [(:withdrawn, 0, 0)]), 60) == 120
  expect expected_at(place_with(200, [(:partial, 50, 30)]), 60) == 40
  expect expected_at(place_with(200, [(:partial, 50, each(70, 71, 150))]), 60) == 0
}

test "a share is rounded up to a whole vote, exactly, at any size" {
  expect expected_at(place_with(101, []), 60) == 61
  expect expected_at(place_with(100, []), 7) == 7
  expect expected_at(place_with(1, []), 1) == 1
  expect expected_at(place_with(0, []), 100) == 0
  expect expected_at(place_with(max_count - 1, []), 99) == 990_000_000_000_000
  expect expected_at(place_with(max_count, []), 100) == max_count
}

test "a disputed place ends with the most that any content gives" {
  expect expected_at(place_with(200, [(:final, 150, 10), (:final, 10, 150)]), each(1, 100)) == 140

  // It counts 8 and 5. The final content ends with 17, and the partial one with at least 15.
  mixed = place_with(100, [(:final, 8, 9), (:partial, 10, 5)])
  expect expected_at(mixed, each(1, 17)) == 4
  expect expected_at(mixed, 60) == 47

  three = place_with(100, [(:final, 8, 9), (:partial, 30, 5), (:withdrawn, 0, 0)])
  expect expected_at(three, 20) == 35
  expect expected_at(three, 36) == 36
}

import json

fn grades_from(starts: [Diameter]) -> Grades? {
  Grades.of(starts.map(from => Grade { name: "", from, price: 1 }))
}

test "a grade starts exactly at its diameter" {
  grades = Market.example().grades
  expect grades.rank_of(12) is none
  expect grades.rank_of(13) == 0 and grades.rank_of(19) == 0
  expect grades.rank_of(20) == 1 and grades.rank_of(29) == 1
  expect grades.rank_of(200) == 3
}

test "there are one to six grades, each larger than the last" {
  expect grades_from([10]) is not none and grades_from([1, 2, 3, 4, 5, 6]) is not none
  expect grades_from([]) is none and grades_from([1, 2, 3, 4, 5, 6, 7]) is none
  expect grades_from([10, 10]) is none and grades_from([10, 30, 20]) is none
}

test "saved grades that are out of order aren't read" {
  saved = json.encode(Market.example())
  expect json.try_decode<Market>(saved) == Market.example()
  expect json.try_decode<Market>(saved.replace(`"from":20`, `"from":35`)) is none
}

import json

fn grades_from(starts: [Diameter]) -> Grades? {
  Grades.of(starts.map(from => Grade { name: "", from, price: 1 }))
}

test "a grade starts exactly at its diameter" {
  grades = Market.example().grades
  expect grades.rank_of(12) is none
  expect grades.rank_of(13) == 0 and grades.rank_of(19) == 0
  expect grades.rank_of(20) == 1 and grades.rank_of(29) == 1
  expect grades.rank_of(200) == 3
}

test "there are one to six grades, each larger than the last" {
  expect grades_from([10]) is not none and grades_from([1, 2, 3, 4, 5, 6]) is not none
  expect grades_from([]) is none and grades_from([1, 2, 3, 4, 5, 6, 7]) is none
  expect grades_from([10, 10]) is none and grades_from([10, 30, 20]) is none
}

test "saved grades that are out of order aren't read" {
  saved = json.encode(Market.example())
  expect json.try_decode<Market>(saved) == Market.example()
  expect json.try_decode<Market>(saved.replace(`"from":20`, `"from":35`)) is none
}

test "a grade can't be moved past its neighbours" {
  var grades = Market.example().grades
  expect grades.room_for(0) == (1, 19)
    and grades.room_for(1) == (14, 29)
    and grades.room_for(3) == (31, 200)
  grades.change(1, (edit grade) => grade.from = 30)
  grades.change(9, (edit grade) => grade.from = 99)
  expect grades == Market.example().grades
  grades.change(1, (edit grade) => grade.from = 29)
  expect grades.all[1].from == 29
}

test "grades can be added up to six, and removed down to one" {
  var grades = Market.example().grades
  for _ in 0..5 { grades.add_larger() }
  expect grades.all.map(grade => Int(grade.from)) == [13, 20, 30, 40, 50, 60]
  for _ in 0..9 { _ = grades.remove_largest() }
  expect grades.all.map(grade => grade.name) == ["A1"]
}

test "a grade comes back in its place by width, be that first, last or between" {
  (from, rank) = each((5, 0), (25, 2), (45, 4))
  removed = Grade { name: "OD", from, price: 7 }
  var grades = Market.example().grades
  expect grades.restore(removed) == :back(rank) and grades.all[rank] == removed
  expect grades.all.filter(grade => grade != removed) == Market.example().grades.all
}

test "a list has one to eight different lengths, from the shortest up" {
  expect Lengths.of([40, 5, 25])?.all == [5, 25, 40]
  expect Lengths.of([5, 6, 7, 8, 9, 10, 11, 12]) is not none
  expect Lengths.of([5, 6, 7, 8, 9, 10, 11, 12, 13]) is none
  expect Lengths.of([]) is none and Lengths.of([20, 30, 20]) is none
}

test "a saved list of lengths that no buyer could have isn't read" {
  market = Market { ..Market.example(), lengths: Lengths.of([20, 30]) }
  saved = json.encode(market)
  expect json.try_decode<Market>(saved) == market
  expect json.try_decode<Market>(saved.replace("[20,30]", each("[]", "[4]", "[41]", "[20,20]")))
    is none
}

test "a saved spare is none, 10 cm or 20 cm, and none if it's left out" {
  market = Market { ..Market.example(), spare: 2 }
  saved = json.encode(market)
  expect json.try_decode<Market>(saved) == market
  expect json.try_decode<Market>(saved.replace(`"spare":2,`, ""))?.spare == 0
  expect json.try_decode<Market>(saved.replace(`"spare":2`, each(`"spare":3`, `"spare":-1`)))
    is none
}

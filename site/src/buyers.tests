fn buyers_of(count: Int) -> Buyers {
  var buyers = Buyers.only(Market.example())
  for _ in 1..count { _ = buyers.add_copy(1) }
  buyers
}

fn names(buyers: Buyers) -> List<Text> { buyers.all.map(buyer => buyer.name) }

fn remove(edit buyers: Buyers, id: Int) -> Removed { buyers.remove(id) else panic("not removed") }

test "a new buyer is an unticked copy, at the end, with the lowest free number" {
  var buyers = buyers_of(3)
  buyers.rename(2, "Sawmill")
  buyers.change_market(2, (edit market) => market.felling_per_tree = 7)
  buyers.set_checked(2, true)
  expect buyers.add_copy(2) == 4 and buyers.add_copy(2) is none
  expect names(buyers) == ["Buyer 1", "Sawmill", "Buyer 3", "Buyer 2"]
  expect buyers.markets().map(market => Int(market.felling_per_tree)) == [100_000, 7, 100_000, 7]
  expect buyers.all.map(buyer => buyer.has_checked_figures) == [false, true, false, false]
}

test "a blank name is refused, and so is another buyer's, however it's written" {
  var buyers = buyers_of(2)
  buyers.rename(2, each("", " \u{a0}", "Buyer 1", " BUYER 1 ", "Pembeli 1"))
  expect buyers == buyers_of(2)
  buyers.rename(2, " pembeli 2 ")
  _ = buyers.add_copy(1)
  expect names(buyers) == ["Buyer 1", "pembeli 2", "Buyer 3"]
}

test "the last buyer can't be removed, and one that has gone can't be picked" {
  var buyers = buyers_of(2)
  _ = remove(edit buyers, 1)
  buyers.pick(1)
  expect buyers.remove(2) is none and buyers.picked is none
}

test "removals can be undone in any order, and the buyers come back in theirs" {
  var buyers = buyers_of(4)
  buyers.pick(2)
  before = buyers
  removed = [remove(edit buyers, 2), remove(edit buyers, 1), remove(edit buyers, 4)]
  expect buyers.picked is none
  for at in each([0, 1, 2], [2, 1, 0], [1, 0, 2]) { expect buyers.restore(removed[at]) == :back }
  expect buyers.restore(removed[0]) == :back and buyers == before
}

test "Undo leaves a pick that was made meanwhile" {
  var buyers = buyers_of(3)
  buyers.pick(2)
  removed = remove(edit buyers, 2)
  buyers.pick(3)
  expect buyers.restore(removed) == :back and buyers.picked_position() == 2
}

test "Undo is refused if the name is taken, or there are four" {
  var buyers = buyers_of(4)
  removed = remove(edit buyers, 2)
  _ = buyers.add_copy(1)
  expect buyers.restore(removed) == :name_taken
  buyers.rename(5, "Trader")
  expect buyers.restore(removed) == :too_many
  expect names(buyers) == ["Buyer 1", "Buyer 3", "Buyer 4", "Trader"]
}

test "a grade doesn't come back to a new buyer that has its buyer's name and place" {
  var buyers = buyers_of(2)
  grade = buyers.remove_largest_grade(2) else panic("not removed")
  _ = remove(edit buyers, 2)
  _ = buyers.add_copy(1)
  expect names(buyers) == ["Buyer 1", "Buyer 2"] and buyers.restore_grade(2, grade) is none
}

test "saved buyers aren't read if two have one id, or the pick is none of them" {
  var buyers = buyers_of(2)
  buyers.pick(2)
  saved = json.encode(buyers)
  expect json.try_decode<Buyers>(saved) == buyers
  (sound, damaged) = each((`"id":1`, `"id":2`), (`"picked":2`, `"picked":3`))
  expect json.try_decode<Buyers>(saved.replace(sound, damaged)) is none
}

test "saved buyers whose names now count as one are both read, and either can be renamed" {
  saved = json.encode(buyers_of(2)).replace("Buyer 1", "Pak Darmo").replace("Buyer 2", "Pak  Darmo")
  var buyers = json.decode<Buyers>(saved)
  expect names(buyers) == ["Pak Darmo", "Pak  Darmo"]
  buyers.rename(1, "Sawmill")
  expect names(buyers) == ["Sawmill", "Pak  Darmo"]
}

// What a buyer pays for logs, and what it costs to get the logs there.
import json { Json }
import ./trunk { Diameter, max_diameter }

pub const max_rupiah = 10_000_000_000
pub const max_grades = 6
pub const shortest_allowed = 5
pub const longest_log = 40
pub const max_lengths = 8
pub const max_spare = 2

// An amount that someone has entered.
pub type Rupiah = Int where 0 <= it <= max_rupiah
pub type Percent = Int where 0 <= it <= 100

// The length that a log is paid as, in tenths of a metre.
pub type LogLength = Int where shortest_allowed <= it <= longest_log

// How much longer than that it's sawn, so that the buyer can trim off a cracked end.
pub type Spare = Int where 0 <= it <= max_spare

// A size grade takes logs whose narrow end is at least `from`. Its price is for a cubic metre.
pub data Grade { name: Text, from: Diameter, price: Rupiah }

// The size grades, from the smallest up.
pub type Grades { pub readonly all: List<Grade> }
  claim 1 <= @all.size <= max_grades
  // allow(slow-guard): There are at most six grades.
  claim every larger in 0..@all.size {
    every smaller in 0..larger { @all[smaller].from < @all[larger].from }
  }

pub Grades is Json

// Returns none unless each grade starts above the one before it.
pub fn Grades.of(take all: List<Grade>) -> Grades? {
  claim if result is some(grades) { grades.all == old all }
  claim (result is not none)
    == (1 <= (old all).size <= 6
      and every larger in 1..(old all).size { (old all)[larger - 1].from < (old all)[larger].from })

  if not (1 <= all.size <= max_grades) { return none }
  for larger in 1..all.size {
    if all[larger - 1].from >= all[larger].from { return none }
  }

  Grades { all }
}

// Returns the position of the largest grade that this diameter reaches.
pub fn Grades.rank_of(self, diameter: Diameter) -> Size? {
  claim (result is none) == (diameter < @all[0].from)
  claim if result is some(rank) {
    rank < @all.size
      and @all[rank].from <= diameter
      and every larger in rank + 1..@all.size { diameter < @all[larger].from }
  }

  @all.find_last_where(grade => grade.from <= diameter)
}

// The diameters at which this grade could start, and still be between its neighbours.
pub fn Grades.room_for(self, rank: Size) -> (Int, Int) {
  low = if rank == 0 { 1 } else { @all[rank - 1].from + 1 }
  high = if @all.get(rank + 1) is some(larger) { larger.from - 1 } else { max_diameter }
  (low, high)
}

// Each of these changes does nothing if it would break the order, or leave too many or too few.
pub fn Grades.change(edit self, rank: Size, make_change: fn(edit Grade)) {
  claim @all.size == old @all.size
  claim every at, grade in old @all { at == rank or @all[at] == grade }

  if rank >= @all.size { return }
  var all = copy @all
  make_change(edit all[rank])
  self = Grades.of(all) else return
}

// The new grade starts 10 cm above the largest, at the same price.
pub fn Grades.add_larger(edit self) {
  claim @all.size >= old @all.size and @all[..old @all.size] == old @all

  largest = @all[@all.size - 1]
  from = min(largest.from + 10, max_diameter)
  self = Grades.of(copy @all + [Grade { name: "A{@all.size + 1}", from, price: largest.price }])
    else return
}

// Returns the grade as it was, for Undo.
pub fn Grades.remove_largest(edit self) -> Grade? {
  claim @all == (old @all)[..max(old @all.size - 1, 1)]
  claim result == if old @all.size > 1 { (old @all).last() } else { none }

  if @all.size > 1 { @all.pop() } else { none }
}

pub type Restored = back(rank: Size) | width_taken | too_many

// Undoes a removal. The grades' order leaves just one place for it.
pub fn Grades.restore(edit self, removed: Grade) -> Restored {
  spec is_taken = any grade in old @all { grade.from == removed.from }
  claim (result is :width_taken) == is_taken
  claim (result is :too_many) == (not is_taken and old @all.size == 6)
  claim if result is :back(rank) {
    rank <= old @all.size and @all == (old @all)[..rank] + [removed] + (old @all)[rank..]
  } else {
    self == old self
  }

  if @all.any(grade => grade.from == removed.from) { return :width_taken }
  if @all.size == max_grades { return :too_many }
  rank = @all.find_where(grade => grade.from > removed.from) else @all.size
  @all.insert(rank, removed)
  :back(rank)
}

// A larger grade that pays less is most likely a slip, such as a missing zero.
pub fn Grades.pays_less_than_smaller(self, rank: Size) -> Bool {
  rank > 0 and @all[rank].price < @all[rank - 1].price
}

// The only lengths that a buyer takes, from the shortest up.
pub type Lengths { pub readonly all: List<LogLength> }
  claim 1 <= @all.size <= max_lengths
  // allow(slow-guard): There are at most eight lengths.
  claim every longer in 1..@all.size { @all[longer - 1] < @all[longer] }

pub Lengths is Json

// Returns none unless there are one to eight, all different. They may be given in any order.
pub fn Lengths.of(given: [LogLength]) -> Lengths? {
  claim if result is some(lengths) { is_permutation(lengths.all, given) }
  claim (result is not none)
    == (1 <= given.size <= 8 and every length in given { given.count_of(length) == 1 })

  all = given.sorted()
  if not (1 <= all.size <= max_lengths) { return none }
  for longer in 1..all.size {
    if all[longer - 1] == all[longer] { return none }
  }

  Lengths { all }
}

// One buyer's figures.
pub data Market {
  grades: Grades,
  // A list takes the place of `shortest_log`.
  lengths: Lengths? = none,
  shortest_log: LogLength,
  spare: Spare = 0,
  // A log that's shorter than this loses `short_discount`.
  full_log: LogLength,
  short_discount: Percent,
  blemish_discount: Percent,
  felling_per_tree: Rupiah,
  hauling_per_cubic_metre: Rupiah,
}

pub Market is Json

pub fn Market.takes_length(self, length: Int) -> Bool {
  if not (shortest_allowed <= length <= longest_log) { return false }
  if @lengths is some(listed) { listed.all.has(length) } else { @shortest_log <= length }
}

// Made-up prices of a likely size, which stand until the family enters its own.
pub fn Market.example() -> Market {
  grades = Grades.of([
    Grade { name: "A1", from: 13, price: 1_800_000 },
    Grade { name: "A2", from: 20, price: 3_200_000 },
    Grade { name: "A3", from: 30, price: 5_500_000 },
    Grade { name: "A4", from: 40, price: 8_000_000 },
  ]) else panic("the example's grades are out of order")

  Market {
    grades,
    shortest_log: 10,
    full_log: 20,
    short_discount: 25,
    blemish_discount: 30,
    felling_per_tree: 100_000,
    hauling_per_cubic_metre: 300_000,
  }
}

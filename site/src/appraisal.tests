import ./helpers { sawo }
import ./market { Grade, Grades, Lengths }
import ./tree { Girth, Pace }

const example = Market.example()

// Buyers take nothing under 2 m here, so a trunk of 2.2 m is exactly one log.
const whole_logs = Market { ..example, shortest_log: 20 }

fn stub(girth: Girth, pace: Pace = :usual) -> Tree {
  Tree { id: 1, name: "", girth, height: 22, pace }
}

fn appraise_alone(tree: Tree, market: Market, horizon: Years) -> Appraisal {
  appraise(tree, market, most_after(horizon, tree, [market]))
}

test "a tree brings its logs' price, less felling and hauling" {
  // The log is 28 cm wide and has 123 litres, at Rp 3,200 a litre.
  found = appraise_alone(stub(98), whole_logs, 5)
  expect (found.price, found.costs, found.net()) == (393_000, 137_000, 256_000)
}

test "growth is what the tree will be worth at the horizon, less what it's worth now" {
  // At 113 cm round, the log is 32 cm wide, and brings 880,000 - 48,000 - 100,000.
  expect appraise_alone(stub(98), whole_logs, 5).growth == 732_000 - 256_000
  expect appraise_alone(stub(98), whole_logs, 0).growth == 0
}

test "a tree is close to a better grade if it gets there within three years" {
  // It takes 104 cm of girth for 30 cm at the log's top, and that log brings 775,000 - 43,000.
  expect appraise_alone(stub(98), whole_logs, 5).upgrade
    == Upgrade { years: 2, rank: 2, girth: 104, gain: 632_000 - 256_000 }
  expect appraise_alone(stub(95), whole_logs, 5).upgrade?.years == 3
  expect appraise_alone(stub(94), whole_logs, 5).upgrade is none
  expect appraise_alone(stub(98, pace: :slow), whole_logs, 5).upgrade is none
  expect appraise_alone(stub(99, pace: :fast), whole_logs, 5).upgrade?.years == 1
}

test "a tree of the top grade has no better one to wait for" {
  expect appraise_alone(stub(200), whole_logs, 5).upgrade is none
}

test "a sapling is worth nothing, and its first grade only counts if that pays for felling it" {
  found = appraise_alone(stub(48), whole_logs, 3)
  expect found.logs == [] and found.worth() == 0 and found.growth == 0
  expect found.upgrade is none

  free_felling = Market { ..whole_logs, felling_per_tree: 0 }
  expect appraise_alone(stub(48), free_felling, 3).upgrade?.rank == 0
}

test "growing into a grade that pays less is neither a gain nor worth waiting for" {
  grades = Grades.of([
    Grade { name: "small", from: 10, price: 3_000_000 },
    Grade { name: "large", from: 30, price: 500_000 },
  ]) else panic("out of order")
  found = appraise_alone(stub(98), Market { ..whole_logs, grades }, 5)
  expect found.growth == 0 and found.upgrade is none
}

test "a buyer who lists lengths gets only those" {
  expect appraise_alone(sawo, example, 5).net() == 2_545_000
  found = appraise_alone(sawo, Market { ..example, lengths: Lengths.of([25, 40]) }, 5)
  expect found.net() == 2_052_000
  expect found.logs.map(log => (log.to - log.from, Int(log.narrow_end))) == [(25, 34), (25, 31)]
}

test "a list replaces the shortest log, and a short log still loses its discount" {
  found = appraise_alone(sawo, Market { ..example, lengths: Lengths.of([8]) }, 5)
  expect found.net() == 1_828_000
  expect found.logs.all(log => log.is_short and log.to - log.from == 8)
}

test "a tree gives up the most that any buyer would pay later, but waits by this buyer's grades" {
  var dear = whole_logs
  dear.grades.change(2, (edit grade) => grade.price = 6_000_000)

  // In 5 years the log is 160 litres of A3, which brings 960,000 - 48,000 - 100,000.
  later = most_after(5, stub(98), each([whole_logs, dear], [dear, whole_logs]))
  found = appraise(stub(98), whole_logs, later)
  expect later == 812_000 and found.growth == 812_000 - 256_000
  expect found.upgrade == appraise_alone(stub(98), whole_logs, 5).upgrade
}

test "a loss from this buyer counts as 0, both today and later" {
  costly = Market { ..whole_logs, felling_per_tree: 5_000_000 }
  expect most_after(5, stub(98), [costly]) == 0
  expect appraise(stub(98), costly, most_after(5, stub(98), [costly, whole_logs])).growth == 732_000
}

test "the spare is left in later years too" {
  // At 104 cm round the wood is 30 cm wide at 2.2 m but not at 2.4 m, so A3 takes a year longer. At
  // 113 cm round it's 32 cm wide there, and the log is paid as 2 m.
  market = Market { ..whole_logs, spare: 2 }
  found = appraise_alone(Tree { ..stub(98), height: 24 }, market, 5)
  expect found.upgrade?.years == 3 and found.worth() + found.growth == 732_000
  expect most_after(10, stub(98), [market]) == 0
}

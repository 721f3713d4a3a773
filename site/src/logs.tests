import ./market { Lengths }
import ./trunk { Fault }

const example = Market.example()

fn trunk_with(faults: List<Fault>) -> Trunk { Trunk { girth: 111, height: 80, faults } }

test "a full log is priced and hauled by the cylinder at its narrow end" {
  // 32 cm by 2 m is 160 litres, at Rp 5,500 a litre, and Rp 300 a litre to haul.
  log = log_between(trunk_with([]), example, 2, 22) else panic("no log")
  expect (log.narrow_end, log.rank, log.litres) == (32, 2, 160)
  expect (log.price, log.hauling, log.net()) == (880_000, 48_000, 832_000)
}

test "a log whose butt is of one grade and whose top is of a lower one gets the lower" {
  trunk = trunk_with([])
  expect trunk.diameter_at(30) == 31 and trunk.diameter_at(50) == 28
  expect log_between(trunk, example, 30, 50)?.rank == 1
}

test "a short log and a knotty log lose their discounts, one after the other" {
  knotty = trunk_with([Fault { kind: :knots, from: 5, to: 8 }])

  // 33 cm by 1 m is 85 litres, or Rp 467,500.
  expect log_between(trunk_with([]), example, 2, 12)?.price == 350_000
  expect log_between(knotty, example, 2, 12)?.price == 245_000
  expect log_between(knotty, example, 2, 22)?.price == 616_000
  expect log_between(knotty, example, 8, 28)?.is_blemished == false
}

test "a price is rounded only once" {
  // 16 cm by 1 m is 20 litres, or Rp 43,810. Less 25% and 30%, that's Rp 23,000.25.
  var market = example
  market.grades.change(0, (edit grade) => grade.price = 2_190_500)
  trunk = Trunk { girth: 57, height: 12, faults: [Fault { kind: :holes, from: 5, to: 8 }] }
  expect log_between(trunk, market, 2, 12)?.price == 23_000
}

test "hauling is rounded up" {
  expect log_between(trunk_with([]), example, 2, 12)?.hauling == 26_000
}

test "there's no log in the stump, above the straight trunk, or of a length that nobody buys" {
  trunk = trunk_with([])
  expect log_between(trunk, example, 1, 21) is none
  expect log_between(trunk, example, 60, 80) is not none
  expect log_between(trunk, example, 61, 81) is none
  expect log_between(trunk, example, 2, 11) is none
  expect log_between(trunk, example, 2, 42) is not none
  expect log_between(trunk, example, 2, 43) is none
}

test "there's no log with rot or a bend in it" {
  trunk =
    trunk_with([Fault { kind: :rot, from: 0, to: 10 }, Fault { kind: :bend, from: 40, to: 40 }])
  expect log_between(trunk, example, 9, 30) is none
  expect log_between(trunk, example, 10, 40) is not none
  expect log_between(trunk, example, 10, 41) is none
}

test "there's no log that's thinner than the smallest grade" {
  expect log_between(Trunk { girth: 45, height: 50 }, example, 2, 22) is none
}

test "the longest log of the stoutest trunk has a volume" {
  expect log_between(Trunk { girth: 581, height: 44 }, example, 4, 44)?.litres == 10_066
}

test "the spare isn't paid for, and costs nothing to haul" {
  // The wood is 32 cm wide at 2.2 m and at 2.3 m.
  log = log_between(trunk_with([]), Market { ..example, spare: 1 }, 2, 23) else panic("no log")
  expect (log.paid_length, log.litres, log.price, log.hauling) == (20, 160, 880_000, 48_000)
}

test "the shortest log, the 4 m limit, a list and the full price go by the length without it" {
  spare = each(1, 2)
  trunk = trunk_with([])
  market = Market { ..example, spare }
  expect log_between(trunk, market, 2, 11 + spare) is none
  expect log_between(trunk, market, 2, 12 + spare)?.paid_length == 10
  expect log_between(trunk, market, 2, 42 + spare)?.paid_length == 40
  expect log_between(trunk, market, 2, 43 + spare) is none
  expect log_between(trunk, market, 2, 21 + spare)?.is_short == true
  expect log_between(trunk, market, 2, 22 + spare)?.is_short == false

  listing = Market { ..market, lengths: Lengths.of([25]) }
  expect log_between(trunk, listing, 2, 27) is none
  expect log_between(trunk, listing, 2, 27 + spare)?.paid_length == 25
}

test "the spare has to be in the straight trunk, with no rot or bend in it" {
  market = Market { ..example, spare: 2 }
  expect log_between(trunk_with([]), market, 58, 80) is not none
  expect log_between(trunk_with([]), market, 60, 82) is none
  fault = each(Fault { kind: :rot, from: 23, to: 30 }, Fault { kind: :bend, from: 23, to: 23 })
  expect log_between(trunk_with([fault]), market, 2, 23) is not none
  expect log_between(trunk_with([fault]), market, 2, 24) is none
}

test "knots or holes in the spare take their discount" {
  trunk = trunk_with([Fault { kind: each(:knots, :holes), from: 22, to: 30 }])
  expect log_between(trunk, example, 2, 22)?.price == 880_000
  expect log_between(trunk, Market { ..example, spare: 1 }, 2, 23)?.price == 616_000
}

test "the narrow end is at the top of the spare, even where that costs a grade" {
  // The wood is 30 cm wide up to 4.0 m. 29 cm by 2 m is 132 litres, at Rp 3,200 a litre.
  trunk = trunk_with([])
  expect log_between(trunk, example, 20, 40)?.rank == 2
  log = log_between(trunk, Market { ..example, spare: 1 }, 20, 41) else panic("no log")
  expect (log.narrow_end, log.rank, log.litres, log.price) == (29, 1, 132, 422_000)
}

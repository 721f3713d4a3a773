import ./market { Lengths, LogLength, Spare }
import ./trunk { Fault, FaultKind }

const example = Market.example()

fn spans(trunk: Trunk, market: Market = example) -> List<(Int, Int)> {
  cut(trunk, market).logs.map(log => (Int(log.from), Int(log.to)))
}

test "the butt log is made as long as its grade allows" {
  // The wood is 30 cm wide up to 3.8 m, and the 2 m above that make a full log of the next grade.
  cutting = cut(Trunk { girth: 110, height: 58 }, example)
  expect cutting.logs.map(log => (log.to, log.rank)) == [(38, 2), (58, 1)]
}

test "logs stop at a bend, and leave out rot" {
  faults = [Fault { kind: :rot, from: 0, to: 10 }, Fault { kind: :bend, from: 30, to: 30 }]
  expect spans(Trunk { girth: 90, height: 50, faults }) == [(10, 30), (30, 50)]
}

test "a trunk that's too short, too thin or all rotten has no logs" {
  expect spans(Trunk { girth: 120, height: 0 }) == []
  expect spans(Trunk { girth: 120, height: 11 }) == []
  expect spans(Trunk { girth: 120, height: 12 }) == [(2, 12)]
  expect spans(Trunk { girth: 40, height: 80 }) == []
  expect spans(Trunk { girth: 120, height: 80, faults: [Fault { kind: :rot, from: 0, to: 80 }] })
    == []
}

test "wood that costs more to haul than it brings is left" {
  costly = Market { ..example, hauling_per_cubic_metre: 2_000_000 }
  trunk = Trunk { girth: 81, height: 90 }
  expect cut(trunk, example).logs.any(log => log.rank == 0)
  expect cut(trunk, costly).logs.map(log => log.rank) == [1, 1]
}

// Tries every way to saw the wood above `from`.
fn most_by_trying_all(trunk: Trunk, market: Market, from: Int) -> Int {
  var most = 0
  for start in from..=trunk.height {
    for end in start..=trunk.height {
      log = log_between(trunk, market, start, end) else continue
      most = max(most, log.net() + most_by_trying_all(trunk, market, end))
    }
  }

  most
}

type SmallHeight = Int where 0 <= it <= 36
type SmallGirth = Int where 40 <= it <= 140

test "no other way of sawing brings more" (
  girth: SmallGirth,
  height: SmallHeight,
  kind: FaultKind,
  a: SmallHeight,
  b: SmallHeight,
  spare: Spare,
) {
  trunk = Trunk { girth, height, faults: [Fault { kind, from: min(a, b), to: max(a, b) }] }
  market = Market { ..example, spare }
  expect cut(trunk, market).net == most_by_trying_all(trunk, market, 0)
}

test "no other way of sawing in the listed lengths brings more, and no log has another length" (
  girth: SmallGirth,
  height: SmallHeight,
  bend: SmallHeight,
  a: LogLength,
  b: LogLength,
  spare: Spare,
) {
  trunk = Trunk { girth, height, faults: [Fault { kind: :bend, from: bend, to: bend }] }
  market = Market { ..example, lengths: Lengths.of(if a == b { [a] } else { [a, b] }), spare }
  cutting = cut(trunk, market)
  expect cutting.net == most_by_trying_all(trunk, market, 0)
  expect cutting.logs.all(log => log.to - log.from == a + spare or log.to - log.from == b + spare)
}

test "each log has a spare of its own, even one of 4 m, or else it isn't sawn" {
  market = Market { ..example, lengths: Lengths.of([40]), spare: 2 }
  expect spans(Trunk { girth: 150, height: 86 }, market) == [(2, 44), (44, 86)]
  expect spans(Trunk { girth: 150, height: 85 }, market) == [(2, 44)]
  expect spans(Trunk { girth: 150, height: 43 }, market) == []
}

// These totals were recorded before a buyer could want a spare. They also hold the choice between
// two sawings that bring the same, which no claim does.
test "with no spare, 288 sawings are what they were" {
  faults = [
    Fault { kind: :rot, from: 0, to: 7 },
    Fault { kind: :knots, from: 22, to: 26 },
    Fault { kind: :bend, from: 52, to: 52 },
  ]
  var logs = List<Log>()
  for market in [example, Market { ..example, lengths: Lengths.of([19, 25, 40]) }] {
    for girth in 50..170 by 10 {
      for height in 20..140 by 20 {
        logs.append(cut(Trunk { girth, height }, market).logs)
        logs.append(cut(Trunk { girth, height, faults }, market).logs)
      }
    }
  }

  expect (logs.size, logs.sum(log => Int(log.from)), logs.sum(log => Int(log.to)))
    == (672, 20_117, 35_471)
  expect (logs.sum(log => log.litres), logs.sum(log => log.price), logs.sum(log => log.hauling))
    == (108_415, 567_331_000, 32_781_000)
}

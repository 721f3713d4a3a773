// One log: whether a buyer would take it, and what he'd pay.
import ./market { LogLength, Market }
import ./trunk { Diameter, Height, Trunk, stump_height }

pub data Log {
  // It's sawn at these two heights, so they take in the spare.
  from: Height,
  to: Height,
  paid_length: LogLength,
  narrow_end: Diameter,
  // The position of its grade among the market's.
  rank: Size,
  litres: Int,
  is_short: Bool,
  is_blemished: Bool,
  price: Int,
  hauling: Int,
}

pub fn Log.net(self) -> Int { @price - @hauling }

// The log is a length that the buyer takes and then his spare. All of it is from the usable trunk,
// with no rot or bend in it.
pub spec fn is_sound(trunk: Trunk, market: Market, from: Height, to: Height) -> Bool {
  2 <= from
    and to <= trunk.height
    and (if market.lengths is some(listed) {
      any length in listed.all { to - from == length + market.spare }
    } else {
      market.shortest_log <= to - from - market.spare <= 40
    })
    and every fault in trunk.faults {
      if fault.kind is :rot | :bend { to <= fault.from or fault.to <= from }
    }
}

// The log is nowhere thinner than its narrow end, and has the largest grade which that reaches.
pub spec fn is_graded_by_narrow_end(log: Log, trunk: Trunk, market: Market) -> Bool {
  grades = market.grades.all
  log.narrow_end == trunk.diameter_at(log.to)
    and (every height: Height {
      if height <= log.to { log.narrow_end <= trunk.diameter_at(height) }
    })
    and log.rank < grades.size
    and grades[log.rank].from <= log.narrow_end
    and every larger in log.rank + 1..grades.size { log.narrow_end < grades[larger].from }
}

// The log is paid for by the whole litres in a cylinder as wide as its narrow end, at its grade's
// price, less each discount that applies. That's rounded down to Rp 1,000, and its hauling is
// rounded up. The cylinder leaves out the spare, though knots or holes there still count.
pub spec fn is_priced_by_volume(log: Log, trunk: Trunk, market: Market) -> Bool {
  length = log.to - log.from - market.spare
  millionths_of_litres = 7854 * log.narrow_end * log.narrow_end * length
  is_blemished = any fault in trunk.faults {
    fault.kind is :knots | :holes and log.from < fault.to and fault.from < log.to
  }

  for_length = if length < market.full_log { 100 - market.short_discount } else { 100 }
  for_faults = if is_blemished { 100 - market.blemish_discount } else { 100 }
  log.rank < market.grades.all.size
    and log.paid_length == length
    and log.litres * 1_000_000 <= millionths_of_litres < (log.litres + 1) * 1_000_000
    and log.is_short == (length < market.full_log)
    and log.is_blemished == is_blemished
    and is_rounded_down(
      log.price,
      log.litres * market.grades.all[log.rank].price * for_length * for_faults,
      1000 * 100 * 100,
    )
    and is_rounded_down(-log.hauling, -log.litres * market.hauling_per_cubic_metre, 1000)
}

// The amount is `exact / divisor`, rounded down to Rp 1,000.
spec fn is_rounded_down(amount: Int, exact: Int, divisor: Int) -> Bool {
  amount % 1000 == 0 and amount * divisor <= exact < (amount + 1000) * divisor
}

// Returns the log that's sawn at two heights, or none if the buyer wouldn't take it.
pub fn log_between(trunk: Trunk, market: Market, from: Height, to: Height) -> Log? {
  claim never panics
  claim (result is not none)
    == (is_sound(trunk, market, from, to) and trunk.diameter_at(to) >= market.grades.all[0].from)
  claim if result is some(log) {
    log.from == from and log.to == to and is_graded_by_narrow_end(log, trunk, market)
  }

  claim if result is some(log) { is_priced_by_volume(log, trunk, market) }

  // Nobody is led to expect more than the grade's price for the wood. This follows from
  // `is_priced_by_volume`, and stays since it would catch a slip in that formula.
  claim if result is some(log) {
    0 <= log.price * 1000 <= log.litres * market.grades.all[log.rank].price
  }

  if from < stump_height or to > trunk.height { return none }
  paid_length = to - from - market.spare
  if not market.takes_length(paid_length) { return none }
  if trunk.faults.any(fault => fault.kind.spoils_wood and fault.is_within(from, to)) { return none }

  narrow_end = trunk.diameter_at(to)
  rank = try market.grades.rank_of(narrow_end)
  litres = volume(narrow_end, paid_length)
  is_short = paid_length < market.full_log
  is_blemished = trunk.faults.any(fault => fault.is_within(from, to))

  for_length = if is_short { 100 - market.short_discount } else { 100 }
  for_faults = if is_blemished { 100 - market.blemish_discount } else { 100 }
  price = litres * market.grades.all[rank].price * for_length * for_faults / (1000 * 100 * 100)
  hauling = (litres * market.hauling_per_cubic_metre).ceil_div(1000)

  // Nobody deals in less than a thousand rupiah, and it's safer to round against the seller.
  Log {
    from,
    to,
    paid_length,
    narrow_end,
    rank,
    litres,
    is_short,
    is_blemished,
    price: price / 1000 * 1000,
    hauling: hauling.ceil_div(1000) * 1000,
  }
}

// The whole litres in a cylinder that's as wide as the log's narrow end. Timber tables take a
// quarter of pi to be 0.7854.
fn volume(narrow_end: Diameter, length: LogLength) -> Int {
  narrow_end * narrow_end * length * 7854 / 1_000_000
}

// The family never counts on money for the wood that's trimmed off. A log is paid and hauled just
// as the wood below its spare would be, unless the spare makes it narrower or has a blemish.
pub proof fn the_spare_is_never_counted(
  trunk: Trunk,
  market: Market,
  from: Height,
  trimmed_at: Height,
  to: Height,
) {
  claim if to == trimmed_at + market.spare and log_between(trunk, market, from, to) is some(log) {
    log_between(trunk, Market { ..market, spare: 0 }, from, trimmed_at) is some(trimmed)
      and log.litres <= trimmed.litres
      and log.hauling <= trimmed.hauling
      and if log.narrow_end == trimmed.narrow_end and log.is_blemished == trimmed.is_blemished {
        log == Log { ..trimmed, to }
      }
  }

  if to == trimmed_at + market.spare and log_between(trunk, market, from, to) is some(log) {
    wider_holds_more(log.narrow_end, trunk.diameter_at(trimmed_at), log.paid_length)
  }
}

proof fn wider_holds_more(narrow: Diameter, wide: Diameter, length: LogLength) {
  require narrow <= wide
  claim volume(narrow, length) <= volume(wide, length)
}

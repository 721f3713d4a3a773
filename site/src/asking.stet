// What to ask for the trees that are to be felled, and what to make of a buyer's offer.
import ./plan { Plan }

// Buyers expect to bargain, so the opening price is this many percent above the fair one.
pub const room_to_bargain = 10
const round_sum = 50_000

// A trader who buys the trees standing does the felling and the hauling himself.
pub type Sale = standing | as_logs

// `costs` is what the family still has to pay out of the price.
pub data Quote { asking: Int, fair: Int, costs: Int }

pub fn quote(plan: Plan, sale: Sale) -> Quote {
  spec logs_price = plan.fell.sum(found => found.price)
  spec cutting_costs = plan.fell.sum(found => found.costs)
  claim match sale {
    :standing => result.fair == logs_price - cutting_costs and result.costs == 0
    :as_logs => result.fair == logs_price and result.costs == cutting_costs
  }

  // However the wood is sold, the fair price leaves the family with what the plan promised. This
  // follows from the claim above and the plan's own, and stays since it would catch a slip there.
  claim result.fair - result.costs == plan.raised
  claim result.asking % 50_000 == 0
  claim result.asking * 100 >= result.fair * 110
  claim (result.asking - 50_000) * 100 < result.fair * 110

  costs = match sale {
    :standing => 0
    :as_logs => plan.fell.sum(found => found.costs)
  }

  fair = plan.raised + costs
  asking = (fair * (100 + room_to_bargain)).ceil_div(100 * round_sum) * round_sum
  Quote { asking, fair, costs }
}

// Both are 0 for an offer that's fair and covers the sum.
pub data Judgement { below_fair: Int, shortfall: Int }

pub fn Quote.judge(self, offer: Int, need: Int) -> Judgement {
  claim (result.shortfall == 0) == (offer - @costs >= need)
  claim (result.below_fair == 0) == (offer >= @fair)

  // Each amount is just what the buyer would have to add.
  claim if result.shortfall != 0 { offer + result.shortfall - @costs == need }
  claim if result.below_fair != 0 { offer + result.below_fair == @fair }

  Judgement { below_fair: max(@fair - offer, 0), shortfall: max(need - (offer - @costs), 0) }
}

// An offer that's called fair never leaves the family shorter than the plan said.
pub proof fn a_fair_offer_keeps_the_plan(plan: Plan, sale: Sale, offer: Int) {
  claim if quote(plan, sale) returns prices and prices.judge(offer, plan.need) returns judgement {
    (if offer == prices.fair { judgement.shortfall == plan.shortfall })
      and if judgement.below_fair == 0 { judgement.shortfall <= plan.shortfall }
  }
}

import ./helpers { Small, SmallSum, grove_of, three_buyers, valued }

fn survey_of_three() -> Survey {
  plot = three_buyers(0)
  Survey.of(plot.trees, plot.buyers.markets(), plot.horizon)
}

fn names(plan: Plan) -> Text { plan.fell.map(found => found.tree.name).join(" ") }

test "the buyer who gives up least is the best, whoever is picked" {
  picked: Size? = each(none, 2)
  comparison = survey_of_three().compare(4_500_000, picked)
  expect comparison.plans.map(plan => (names(plan), plan.raised, plan.growth)) == [
    ("Kandang Lereng Tegal", 4_823_000, 2_358_000),
    ("Kandang Tegal", 4_508_000, 2_021_000),
    ("Kandang Lereng Tegal Pojok", 4_583_000, 3_250_000),
  ]
  expect comparison.best == 1 and comparison.advised == (picked else 1)
  expect comparison.plans[1].fell.all(found => found.logs.all(log => log.to - log.from is 20 | 30))
}

test "if no buyer covers the sum, the best is the one that comes nearest" {
  comparison = survey_of_three().compare(12_000_000, none)
  expect comparison.plans.map(plan => plan.shortfall) == [2_234_000, 1_863_000, 3_267_000]
  expect comparison.best == 1 and comparison.plan().fell.size == 7
  expect not comparison.plans.any(plan => names(plan).contains("Simbah"))
}

// Each buyer is given as what each tree brings and gives up.
fn survey_of(buyers: [List<(Int, Int)>]) -> Survey {
  Survey {
    groves: buyers.map(trees => grove_of(trees.map(((net, growth)) => valued("", net, growth)))),
  }
}

fn best_for_100(buyers: [List<(Int, Int)>]) -> Size { survey_of(buyers).compare(100, none).best }

test "shortfall comes first, then what's given up, fewer trees, more money and the list's order" {
  expect best_for_100([[(99, 0)], [(100, 90)]]) == 1
  expect best_for_100([[(99, 9)], [(99, 8)]]) == 1
  expect best_for_100([[(200, 9)], [(50, 4), (50, 4)]]) == 1
  expect best_for_100([[(90, 4), (90, 4)], [(100, 8)]]) == 1
  expect best_for_100([[(100, 8)], [(101, 8)]]) == 1
  expect best_for_100([[(100, 9)], [(100, 8)], [(100, 8)]]) == 1
}

// Deals the figures out to three buyers, for up to five trees.
fn dealt(figures: [(Small, Small)]) -> List<List<(Int, Int)>> {
  count = min(figures.size / 3, 5)
  List.filled_by(
    3,
    buyer => List.filled_by(
      count,
      at => (figures[at * 3 + buyer].0 - 2, Int(figures[at * 3 + buyer].1)),
    ),
  )
}

data Deal { buyer: Int, raised: Int, growth: Int, count: Int }

// Every buyer with every set of trees that pay for their cutting.
fn every_deal(buyers: [List<(Int, Int)>]) -> List<Deal> {
  var deals = List<Deal>()
  for buyer, trees in buyers {
    var sets: List<Deal> = [Deal { buyer, raised: 0, growth: 0, count: 0 }]
    for (net, growth) in trees {
      if net <= 0 { continue }
      sets = sets + sets.map(it => Deal {
        buyer,
        raised: it.raised + net,
        growth: it.growth + growth,
        count: it.count + 1,
      })
    }

    deals.append(sets)
  }

  deals
}

fn best_deal(deals: [Deal], need: Int) -> Deal {
  deals.min_by(it => (max(need - it.raised, 0), it.growth, it.count, -it.raised, it.buyer))
    else panic("there's always the empty set")
}

fn deal_of(comparison: Comparison) -> Deal {
  plan = comparison.plan()
  Deal {
    buyer: comparison.advised,
    raised: plan.raised,
    growth: plan.growth,
    count: plan.fell.size,
  }
}

test "the advice matches the best of every buyer and every set" (
  figures: List<(Small, Small)>,
  need: SmallSum,
) {
  buyers = dealt(figures)
  expect deal_of(survey_of(buyers).compare(need, none)) == best_deal(every_deal(buyers), need)
}

fn near_miss_for(need: Rupiah) -> Int? {
  survey_of([[(90, 5), (500, 25)]]).near_miss(need, none)?.plan().raised
}

test "a near miss is within a tenth of the sum, and saves more growth than the money it lacks" {
  expect near_miss_for(90) is none
  expect near_miss_for(91) == 90 and near_miss_for(100) == 90
  expect near_miss_for(101) is none
  expect near_miss_for(504) == 500 and near_miss_for(505) is none
  expect near_miss_for(0) is none and near_miss_for(591) is none
}

test "a near miss never proposes a kept tree, however well that would suit" {
  trees = [valued("a", 90, 5), valued("b", 500, 25), valued("kept", 99, 0, is_kept: true)]
  hint = Survey { groves: [grove_of(trees)] }.near_miss(100, none) else panic("no hint")
  expect names(hint.plan()) == "a"
}

test "a near miss may be with a buyer who can't cover the whole sum, unless another is picked" {
  survey = survey_of([[(100, 50)], [(95, 10)]])
  expect survey.near_miss(100, none)?.advised == 1
  expect survey.near_miss(100, 0) is none and survey.near_miss(100, 1) is none
}

type Buyer = Int where 0 <= it <= 2

test "the hint gains as much as any buyer and set would" (
  figures: List<(Small, Small)>,
  picked: Buyer?,
) {
  buyers = dealt(figures)
  survey = survey_of(buyers)
  deals = every_deal(buyers).filter(deal => picked is none or deal.buyer == picked)
  for need in 10..=40 {
    full = best_deal(deals, need)
    near = deals.filter(deal => full.raised >= need and need - need / 10 <= deal.raised < need)
    most = near.map(deal => full.growth - deal.growth - (need - deal.raised)).max() else 0
    hint = survey.near_miss(need, picked) else {
      expect most <= 0
      continue
    }

    sum = hint.plan().need
    expect deal_of(hint) == best_deal(deals, sum)
    expect 0 < most and most == full.growth - hint.plan().growth - (need - sum)
  }
}

import ./helpers { grove_of, valued }

fn plan_raising(net: Int) -> Plan { grove_of([valued("a", net, 0)]).plan(1) }

test "the asking price is a tenth above the fair one, rounded up to Rp 50,000" {
  expect quote(plan_raising(1_000_000), :standing)
    == Quote { asking: 1_100_000, fair: 1_000_000, costs: 0 }
  expect quote(plan_raising(1_000_000), :as_logs)
    == Quote { asking: 1_150_000, fair: 1_000_010, costs: 10 }
}

test "an offer for logs has to cover the cutting as well as the sum" {
  logs = Quote { asking: 700, fair: 600, costs: 100 }
  expect logs.judge(650, 400) == Judgement { below_fair: 0, shortfall: 0 }
  expect logs.judge(500, 400) == Judgement { below_fair: 100, shortfall: 0 }
  expect logs.judge(499, 400) == Judgement { below_fair: 101, shortfall: 1 }
}

import ./appraisal { Upgrade }
import ./helpers { Small, SmallSum, grove_of, valued }

fn names(trees: [Appraisal]) -> Text { trees.map(found => found.tree.name).join(" ") }

fn three() -> Grove {
  grove_of([valued("a", 100, 50), valued("b", 60, 20), valued("c", 50, 20)])
}

test "two small trees are felled if that gives up less than one large one" {
  plan = three().plan(100)
  expect names(plan.fell) == "b c" and names(plan.stand) == "a"
  expect (plan.raised, plan.growth, plan.shortfall) == (110, 40, 0)
}

test "a sum that's met exactly is covered, and one more rupiah takes another choice" {
  expect names(three().plan(110).fell) == "b c"
  expect names(three().plan(111).fell) == "a b"
}

test "the tree with the best rate isn't always the one to fell" {
  grove = grove_of([valued("large", 1000, 100), valued("small", 30, 20)])
  expect names(grove.plan(30).fell) == "small"
}

test "of two choices that give up the same growth, the one with fewer trees wins" {
  grove = grove_of([valued("b", 70, 20), valued("c", 70, 20), valued("a", 100, 40)])
  expect names(grove.plan(100).fell) == "a"
}

test "nothing is felled for nothing" { expect grove_of([valued("a", 100, 0)]).plan(0).fell == [] }

test "if the trees can't cover the sum, all that pay are felled, and the rest is the shortfall" {
  trees = [valued("a", 100, 5), valued("loss", -3, 0), valued("kept", 900, 0, is_kept: true)]
  plan = grove_of(trees).plan(101)
  expect (names(plan.fell), names(plan.stand), names(plan.keep)) == ("a", "loss", "kept")
  expect plan.shortfall == 1
  expect grove_of([]).plan(7).shortfall == 7
}

test "trees that are close to a better grade are listed soonest first, unless felled or kept" {
  upgrade = Upgrade { years: 3, rank: 1, girth: 100, gain: 5 }
  plan = grove_of([
    Appraisal { ..valued("later", 10, 9), upgrade },
    Appraisal { ..valued("felled", 10, 1), upgrade },
    Appraisal { ..valued("kept", 10, 9, is_kept: true), upgrade },
    Appraisal { ..valued("sooner", 10, 9), upgrade: Upgrade { ..upgrade, years: 1 } },
  ]).plan(10)
  expect names(plan.wait) == "sooner later" and plan.stand == []
}

test "the plan matches the best of every possible set" (
  given: List<(Small, Small, Bool)>,
  need: SmallSum,
) {
  trees = given[..min(given.size, 8)].map(
    ((net, growth, is_kept)) => valued("", net - 2, growth, is_kept)
  )
  var least: (Int, Int)? = none, most = 0
  for set in 0..1 << trees.size {
    var raised = 0, growth = 0, count = 0
    for at, found in trees {
      if (set >> at) & 1 == 0 or found.tree.is_kept { continue }
      raised += found.price - found.costs
      growth += found.growth
      count += 1
    }

    most = max(most, raised)
    if raised >= need { least = min(least else (growth, count), (growth, count)) }
  }

  plan = grove_of(trees).plan(need)
  expect plan.shortfall == max(need - most, 0)
  if least is some(best) { expect (plan.growth, plan.fell.size) == best }
  expect plan.fell.size + plan.wait.size + plan.stand.size + plan.keep.size == trees.size
}

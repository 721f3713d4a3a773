import ./helpers { valued }

fn totals(trees: [Appraisal]) -> List<(Int, Int)> {
  sensible_choices(trees).map(choice => (choice.raised, choice.growth))
}

test "with no trees, the only choice is to fell none" { expect sensible_choices([]) == [Choice {}] }

test "a set is dropped if another raises more and gives up less" {
  trees = [valued("a", 50, 9), valued("b", 60, 4), valued("c", 20, 1)]
  expect totals(trees) == [(0, 0), (20, 1), (60, 4), (80, 5), (110, 13), (130, 14)]
}

test "a tree that's kept, or that doesn't pay for its felling, is in no choice" {
  trees = [
    valued("a", 90, 1, is_kept: true),
    valued("b", 0, 0),
    valued("c", -5, 0),
    valued("d", 7, 3),
  ]
  expect sensible_choices(trees).map(choice => choice.positions) == [[], [3]]
}

test "trees that have stopped growing aren't all lumped into one choice" {
  expect totals([valued("a", 50, 0), valued("b", 60, 0)]) == [(0, 0), (60, 0), (110, 0)]
}

test "forty trees that are alike make only one choice of each size" {
  expect sensible_choices(List.filled(40, valued("a", 50, 9))).size == 41
}

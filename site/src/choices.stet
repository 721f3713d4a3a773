// Finds the sets of trees that are worth felling for some sum. There are too many sets to try, but
// most can be dropped early, since another raises as much and gives up no more. Those that are left
// don't depend on the sum, so changing that needs no new search.
import ./appraisal { Appraisal }

// Some trees, by their positions in rising order, with what they raise and the growth they give up.
pub data Choice { positions: List<Size> = [], raised: Int = 0, growth: Int = 0 }

// Returns the choices from the one that gives up least to the one that raises most.
pub fn sensible_choices(trees: [Appraisal]) -> List<Choice> {
  claim has_the_best(result, trees, trees.size)

  var choices: List<Choice> = [Choice {}]
  for position, found in trees {
    // Whatever could be done with the trees so far, one of the choices does as well.
    invariant has_the_best(choices, trees, position)

    if not found.tree.is_kept and found.net() > 0 { choices = consider(position, choices, trees) }
  }

  choices
}

// Tries each choice so far with one more tree, and without it.
fn consider(position: Size, choices: [Choice], trees: [Appraisal]) -> List<Choice> {
  proved require position < trees.size and may_be_felled(trees[position])
  proved require has_the_best(choices, trees, position)
  claim has_the_best(result, trees, position + 1)

  with_tree = choices.map(choice => choice.adding(position, trees[position]))
  kept = without_beaten(choices + with_tree)

  // A rival that has this tree is matched by adding the tree to the match for the rest of it.
  prove every rival: List<Size> {
    if is_selection(rival, trees, position + 1) { is_matched(rival, kept, trees) }
  } by {
    if rival.last() == position {
      spec rest = rival[..rival.size - 1]
      prove is_selection(rest, trees, position)
    }
  }

  kept
}

fn Choice.adding(self, position: Size, found: Appraisal) -> Choice {
  Choice {
    positions: @positions + [position],
    raised: @raised + found.net(),
    growth: @growth + found.growth,
  }
}

fn without_beaten(take choices: List<Choice>) -> List<Choice> {
  claim every choice in result { (old choices).has(choice) }
  claim every choice in old choices {
    any other in result { is_as_good(other, choice) }
  }

  choices.sort_by(choice => (choice.growth, choice.positions.size, -choice.raised))
  var kept = List<Choice>()
  for at, choice in choices {
    invariant every other in kept { choices[..at].has(other) }
    invariant every done in 0..at {
      any other in kept { is_as_good(other, choices[done]) }
    }

    if kept.last() is some(cheaper) and cheaper.raised >= choice.raised { continue }
    kept.push(choice)
  }

  kept
}

spec fn is_as_good(a: Choice, b: Choice) -> Bool {
  a.raised >= b.raised and gives_up_no_more(a, b.growth, b.positions.size)
}

// Less growth comes first. Where that's the same, fewer trees is better.
pub spec fn gives_up_no_more(choice: Choice, growth: Int, count: Int) -> Bool {
  choice.growth < growth or (choice.growth == growth and choice.positions.size <= count)
}

pub spec fn may_be_felled(found: Appraisal) -> Bool {
  not found.tree.is_kept and found.price > found.costs
}

// The positions are of different trees among the first `count`, which may all be felled.
pub spec fn is_selection(positions: [Size], trees: [Appraisal], count: Int) -> Bool {
  (every at in positions { at < count and at < trees.size and may_be_felled(trees[at]) })
    and every later in 0..positions.size {
      every earlier in 0..later { positions[earlier] < positions[later] }
    }
}

pub spec fn raised_by(positions: [Size], trees: [Appraisal]) -> Int {
  positions.sum(at => if at < trees.size { trees[at].price - trees[at].costs } else { 0 })
}

pub spec fn growth_of(positions: [Size], trees: [Appraisal]) -> Int {
  positions.sum(at => if at < trees.size { trees[at].growth } else { 0 })
}

pub spec fn adds_up(choice: Choice, trees: [Appraisal], count: Int) -> Bool {
  is_selection(choice.positions, trees, count)
    and choice.raised == raised_by(choice.positions, trees)
    and choice.growth == growth_of(choice.positions, trees)
}

// One of the choices raises as much as the rival does, and gives up no more.
pub spec fn is_matched(rival: [Size], choices: [Choice], trees: [Appraisal]) -> Bool {
  any choice in choices {
    choice.raised >= raised_by(rival, trees)
      and gives_up_no_more(choice, growth_of(rival, trees), rival.size)
  }
}

// Each choice adds up, and together they match every selection from the first `count` trees.
pub spec fn has_the_best(choices: [Choice], trees: [Appraisal], count: Int) -> Bool {
  (every choice in choices { adds_up(choice, trees, count) }) and every rival: List<Size> {
    if is_selection(rival, trees, count) { is_matched(rival, choices, trees) }
  }
}

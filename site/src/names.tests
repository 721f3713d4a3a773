// Every way of checking or giving a name goes by how it reads, however it was typed.
import random
import ./buyers { Buyers }
import ./helpers { named }
import ./market { Market }
import ./tree_form { TreeForm }
import ./trees { Trees }

const spaces: List<Text> = [" ", " ", "\t", "\u{a0}", "\u{2009}", "\u{202f}", "\u{3000}"]

const zero_widths: List<Text> = [
  "\u{200b}",
  "\u{200c}",
  "\u{200d}",
  "\u{200e}",
  "\u{2060}",
  "\u{feff}",
  "\u{ad}",
  "\u{fe0f}",
  "\u{fffc}",
]

// No two of these read alike.
const readings: List<Text> = ["jati 1", "jati1", "jati 11", "jati 1 1", "jati l", "ja ti 1"]

// Types the name with any capitals, any spaces in its gaps and at its ends, and unseen characters.
fn respell(reading: Str, seed: u32) -> Text {
  var rng = random.new(seed), typed = ""
  for at, letter in " {reading} ".bytes {
    if rng.below(4) == 0 { typed.add(zero_widths[rng.below(zero_widths.size)]) }
    if letter == ' ' {
      least = if 0 < at <= reading.size { 1 } else { 0 }
      for _ in 0..least + rng.below(3) {
        typed.add(spaces[rng.below(spaces.size)])
        if rng.below(4) == 0 { typed.add(zero_widths[rng.below(zero_widths.size)]) }
      }
    } else {
      plain = "{Char(letter)}"
      typed.add(if rng.below(2) == 0 { plain } else { plain.upper_ascii() })
    }
  }

  typed
}

fn two_buyers(second: Str) -> Buyers {
  var buyers = Buyers.only(Market.example())
  _ = buyers.add_copy(1)
  buyers.rename(2, second)
  buyers
}

test "a tree's name is refused, or numbered by a save or an Undo, just if it reads as another's" (
  seed: u32,
  other_seed: u32,
) {
  for first in readings {
    for second in readings {
      there = Trees.of([named(1, respell(first, seed))])
      tree = named(2, respell(second, other_seed))
      problem = TreeForm { id: 2, name: tree.name }.name_problem(there.all)
      expect problem == if first == second { some(:taken) } else { none }

      var saved = copy there, restored = copy there
      saved.save(tree, tree)
      restored.restore(tree)
      given = if first == second { "{tree.name} (2)" } else { tree.name }
      expect saved.all == there.all + [named(2, given)] and restored == saved
    }
  }
}

test "a buyer's name, or its Undo, is refused just if it reads as another's" (
  seed: u32,
  other_seed: u32,
) {
  for first in readings {
    for second in readings {
      before = two_buyers(respell(first, seed))
      typed = respell(second, other_seed)
      var buyers = copy before
      buyers.rename(1, typed)
      expect (buyers == before) == (first == second)

      buyers = copy before
      removed = buyers.remove(2) else panic("not removed")
      buyers.rename(1, typed)
      expect buyers.restore(removed) == if first == second { :name_taken } else { :back }
    }
  }
}

test "a new buyer's number isn't one that a name reads as, in either language" (seed: u32) {
  var buyers = two_buyers(respell(each("buyer 2", "pembeli 2"), seed))
  id = buyers.add_copy(1) else panic("there's no room")
  expect buyers.find(id)?.name == "Buyer 3"
}

test "Buyer 2 and Pembeli 2 are one name for buyers, and two for trees" {
  expect TreeForm { id: 2, name: "Pembeli 2" }.name_problem([named(1, "Buyer 2")]) is none
  expect two_buyers("Buyer 2").name_problem(1, "Pembeli 2") == :taken
}

test "a name with nothing to read in it is blank" (seed: u32) {
  typed = respell("", seed)
  expect TreeForm { id: 1, name: typed }.name_problem([]) == :blank
  expect two_buyers("Sawmill").name_problem(1, typed) == :blank
}

import test_tabs { BrowserTab, css, role }
import ./helpers { asem, cilik, small_plot, three_buyers, three_trees, with_dear_buyer }
import ./market { Grade }
import ./page { column, open_with, read, sum_field }
import ./tree { Tree }

with test_tabs

const table = ".comparison"

fn figures(tab: BrowserTab) -> List<Text> {
  column(tab, table, 2) + column(tab, table, 3) + column(tab, table, 4)
}

test "the buyers are compared in the list's order, and the advice is for the best" {
  tab = open_with(three_buyers(4_500_000))
  expect read(tab, ".marked *") == ["Buyer 1", "Sawmill", "Best", "Trader"]
  expect figures(tab) == [
    "Kandang, Lereng, and Tegal", "Kandang and Tegal", "Kandang, Lereng, Tegal, and Pojok",
    "Rp 4,823,000", "Rp 4,508,000", "Rp 4,583,000",
    "Rp 2,358,000", "Rp 2,021,000", "Rp 3,250,000",
  ]
  expect read(tab, ".verdict *") == [
    "Fell 2 trees",
    "Kandang and Tegal: Rp 4,508,000 after cutting costs, which covers Rp 4,500,000.",
    "Sell to Sawmill, the best buyer.",
  ]
  expect read(tab, ".opening strong") == ["Rp 5,000,000"] and not tab.is_visible("Short by")
  expect read(tab, ".to-fell td:first-child")
    == ["1.2–3.2 m", "3.2–5.2 m", "5.2–7.2 m", "0.2–2.2 m", "2.2–4.2 m", "4.2–7.2 m"]
}

test "with one buyer there's no comparison, and no buyer is named" {
  tab = open_with(small_plot(150_000))
  expect tab.count(css(".comparison")) == 0 and not tab.screen().contains("Buyer 1")
}

test "each buyer's shortfall is given" {
  tab = open_with(three_buyers(12_000_000))
  expect tab.is_visible("Short by")
  expect column(tab, table, 5) == ["Rp 2,234,000", "Rp 1,863,000", "Rp 3,267,000"]
  expect read(tab, ".verdict *") == [
    "You are Rp 1,863,000 short",
    "All 7 trees that can be sold bring Rp 10,137,000 after cutting costs.",
    "Sell to Sawmill, the best buyer.",
  ]
  expect not tab.has_text(css(".comparison"), "Simbah")
}

test "a pick changes the advice and not the comparison, until the family goes back to the best" {
  tab = open_with(three_buyers(4_500_000))
  (compared, advice) = (figures(tab), read(tab, ".hero, .advice"))
  tab.click("Pick Trader")
  expect read(tab, ".marked *") == ["Buyer 1", "Sawmill", "Best", "Trader", "Your pick"]
  expect figures(tab) == compared and read(tab, ".opening strong") == ["Rp 5,050,000"]
  expect read(tab, ".to-fell h3") == ["Kandang", "Lereng", "Tegal", "Pojok"]
  expect read(tab, ".grove [data-fate=fell] .name") == read(tab, ".to-fell h3")
  expect tab.has_text(css(".to-fell > hgroup"), "No other choice covers your sum from this buyer")

  tab.type(sum_field, "9 juta")
  tab.reload()
  expect read(tab, ".sell-to") == ["Sell to Trader, whom you picked."]
  expect read(tab, ".verdict h2") == ["You are Rp 267,000 short"]
  expect column(tab, table, 5) == ["–", "–", "Rp 267,000"]

  tab.type(sum_field, "4,5 juta")
  tab.click("Back to the best")
  expect read(tab, ".hero, .advice") == advice
}

test "the comparison fits a phone, and is printed without its buttons" {
  var plot = three_buyers(12_000_000)
  plot.buyers.rename(3, "Penggergajian".repeat(4))
  plot.buyers.pick(3)
  tab = open_with(plot)
  for width in [360, 768] {
    tab.resize(width, 740)
    expect not tab.overflows_horizontally(css("html"))
    for box in tab.bounding_boxes(css(".comparison td, .comparison button, .marked *")) {
      expect box.x + box.width < F64(width) - 10.0
    }
  }

  expect tab.is_visible("Pick Sawmill")
  tab.set_printing(true)
  expect tab.is_visible("Best")
    and tab.is_visible("Rp\u{a0}2,234,000")
    and not tab.is_visible("Pick Sawmill")
}

test "the buyers are compared in Indonesian" {
  tab = open_with(three_buyers(5_000_000))
  tab.click("Bahasa Indonesia")
  expect read(tab, ".sell-to") == ["Jual ke Pembeli 1, pembeli terbaik."]
  tab.click("Pilih Trader")
  expect read(tab, ".marked *") == ["Pembeli 1", "Terbaik", "Sawmill", "Trader", "Pilihan Anda"]
}

test "each tree's figures, grades and waiting are the advised buyer's, and say so" {
  var plot = small_plot(150_000)
  _ = plot.buyers.add_copy(1)
  plot.buyers.change_market(2, (edit market) => {
    market.grades.change(1, (edit grade) => grade = Grade {
      name: "OD",
      from: 20,
      price: 4_000_000,
    })

    market.grades.change(2, (edit grade) => grade.from = 35)
  })

  // Cagak's 90 litres bring 233,000 from Buyer 2, and its 98 in 5 years bring 262,000. Aren's log
  // reaches A3 only with Buyer 1, which would then leave 732,000.
  is_first = each(false, true)
  tab = open_with(plot)
  if is_first { tab.click("Pick Buyer 1") }
  (name, grade, worth, gain) = if is_first {
    ("Buyer 1", "A2", "161,000", "101,000")
  } else {
    ("Buyer 2", "OD", "233,000", "29,000")
  }

  whose = "These figures are for {name}. The gain from standing includes a better price elsewhere."
  expect read(tab, ".to-fell .whose, .to-fell header p, .to-fell .log")
    == [whose, "Gives up Rp {gain} of growth", grade]
  expect read(tab, ".waiting h3").has("Aren") == is_first

  tab.click("Trees")
  expect read(tab, ".tree-list tr:nth-child(3) td")[4..6] == ["Rp {worth}", "Rp {gain}"]
  expect read(tab, ".tree-list .whose") == [whose]
  tab.click("Change Cagak")
  expect read(tab, ".preview .log, .preview > p")
    == [grade, "Left standing, it gains about Rp {gain} in 5 years.", whose]
}

test "no buyer is marked as the best until there's a tree to fell" {
  tab = open_with(with_dear_buyer(three_trees, 0))
  expect read(tab, ".marked *") == ["Buyer 1", "Buyer 2"]
  tab.type(sum_field, "1 juta")
  expect read(tab, ".marked *") == ["Buyer 1", "Buyer 2", "Best"]
  expect (column(tab, table, 2)[1], column(tab, table, 3)[1]) == ("Asem", "Rp 3,901,000")

  for _ in three_trees {
    tab.click(css(".to-fell article:first-of-type header button"))
  }

  expect read(tab, ".marked *") == ["Buyer 1", "Buyer 2"]
  expect read(tab, ".sell-to") == ["This is for Buyer 1, and no buyer does better."]
}

test "with every tree kept, the short answer names the pick, and no buyer is marked as the best" {
  var plot = with_dear_buyer(three_trees.map(tree => Tree { ..tree, is_kept: true }), 1_000_000)
  plot.buyers.pick(2)
  tab = open_with(plot)
  expect read(tab, ".verdict *") == [
    "You are Rp 1,000,000 short",
    "Every tree is marked to keep.",
    "This is for Buyer 2, whom you picked.",
  ]
  expect read(tab, ".marked *") == ["Buyer 1", "Buyer 2", "Your pick"]
}

// Asem pays for its cutting only with Buyer 2, and Cilik with neither.
test "whatever is there, kept or picked, the reason for felling nothing and the best mark are true" {
  var trees = List<Tree>()
  for tree in [asem, cilik] {
    if each(none, some(false), some(true)) is some(is_kept) { trees.push(Tree { ..tree, is_kept }) }
  }

  var plot = with_dear_buyer(trees, 0)
  plot.buyers.change_market(1, (edit market) => market.felling_per_tree = 5_000_000)
  tab = open_with(plot)
  tab.click(role(:tab, "Advice"))
  expect read(tab, ".marked *") == ["Buyer 1", "Buyer 2"]

  tab.type(sum_field, "1 juta")
  tab.click("Pick Buyer 1")
  can_sell = trees.has(asem)
  expect read(tab, ".marked .success") == if can_sell { ["Best"] } else { [] }
  reason = if trees.is_empty() {
    "Add each one that you might sell. The more you add, the better the choice."
  } else if trees.any(tree => not tree.is_kept) {
    "None of the trees that you would sell pays for its own cutting."
  } else {
    "Every tree is marked to keep."
  }

  expect read(tab, ".verdict p")[0] == reason
}

import test_tabs { BrowserTab, css, open_tab, role }
import ./buyers { Buyers }
import ./helpers { plot_of, sawo, small_plot, three_buyers }
import ./market { Lengths, Market }
import ./page { add_a_tree, of_grade, open_with, read, sum_field }
import ./plot { Plot }
import ./tree { Tree }

with test_tabs

fn set_price(tab: BrowserTab, grade: Str, price: Str) {
  tab.type(of_grade(grade, "Price per m³"), price)
}

const box = "We have checked all these figures locally"

const discounts = "the discount for a shorter log, and the discount for knots or holes"
const lengths_and_discounts = "the shortest log, the length for full price, {discounts}"

// The shortest log in small_plot isn't the example's.
const rest_of_small_plot = "felling, hauling, the length for full price, {discounts}"

fn made_up_for(names: Str) -> Text {
  "This advice uses the example's made-up figures for {names}. Enter your own before you cut anything. Figures that are right can be ticked off under Prices."
}

fn warning(tab: BrowserTab) -> List<Text> {
  tab.click(role(:tab, "Advice"))
  read(tab, ".example-prices p")
}

// One tree and four local prices, with the rest as in the example.
fn open_sawo() -> BrowserTab {
  tab = open_with(plot_of([sawo], 2_700_000))
  tab.click("Enter local prices")
  for (grade, price) in [("A1", "2jt"), ("A2", "3,5jt"), ("A3", "6jt"), ("A4", "9jt")] {
    set_price(tab, grade, price)
  }

  tab
}

fn click_box(tab: BrowserTab) {
  tab.click(role(:tab, "Prices"))
  tab.click(box)
}

fn set_local_costs(tab: BrowserTab) {
  tab.click(role(:tab, "Prices"))
  tab.type("Felling, per tree", "200,000")
  tab.type("Hauling, per m³", "500,000")
}

test "a family goes from the example to advice on its own tree, at its own price" {
  tab = open_tab("/")
  expect tab.count(css(".grove li")) == 8 and tab.count(css(".example-prices")) == 0
  tab.click("Start with my own trees")
  expect tab.is_focused(sum_field) and tab.value(sum_field) == ""
  expect tab.count(css(".grove li")) == 0 and tab.count(css(".example-trees")) == 0

  tab.type(sum_field, "1 juta")
  add_a_tree(tab, "Measure your first tree")
  tab.click(role(:tab, "Advice"))
  tab.click("Enter local prices")
  set_price(tab, "A3", "6 juta")
  tab.click(role(:tab, "Advice"))
  expect read(tab, ".example-prices p")
    == [made_up_for("A1, A2, A4, felling, hauling, {lengths_and_discounts}")]

  // 254 litres of A3 and 114 of A2 bring 1,524,000 and 364,000, and cost 212,000 to cut.
  expect read(tab, ".verdict p")
    == ["Tree 1: Rp 1,676,000 after cutting costs, which covers Rp 1,000,000."]
}

test "entering one grade's price doesn't hide that the advice rests on made-up ones" {
  tab = open_with(small_plot(1_000_000))
  tab.click("Enter local prices")
  set_price(tab, "A1", "2 juta")
  tab.click(role(:tab, "Advice"))
  expect read(tab, ".to-fell .log") == ["A3", "A2"]
  expect read(tab, ".example-prices p") == [made_up_for("A2, A3, A4, {rest_of_small_plot}")]
}

test "the warning goes with the last made-up price, even one that a new grade has copied" {
  tab = open_with(small_plot(1_000_000))
  set_local_costs(tab)
  tab.type("Full price from", "2.5")
  tab.type("Off for a shorter log", "20")
  tab.type("Off for knots or holes", "40")
  tab.click("Add a larger grade")
  for (grade, price) in [("A1", "1jt"), ("A2", "2jt"), ("A3", "3jt"), ("A4", "4jt")] {
    set_price(tab, grade, price)
  }

  tab.click(role(:tab, "Advice"))
  expect read(tab, ".example-prices p") == [made_up_for("A5")]
  tab.click("Enter local prices")
  set_price(tab, "A5", "5jt")
  tab.click(role(:tab, "Advice"))
  expect read(tab, ".example-prices p") == []
}

test "a made-up price is named even if a smaller grade has it" {
  tab = open_sawo()
  set_local_costs(tab)
  set_price(tab, "A3", "8,000,000")
  expect warning(tab) == [made_up_for("A3, {lengths_and_discounts}")]
}

test "local prices don't hide that the costs, lengths and discounts are made up" {
  tab = open_sawo()
  expect warning(tab) == [made_up_for("felling, hauling, {lengths_and_discounts}")]
  expect read(tab, ".verdict p")
    == ["Sawo: Rp 2,800,000 after cutting costs, which covers Rp 2,700,000."]

  set_local_costs(tab)
  expect warning(tab) == [made_up_for(lengths_and_discounts)]
  expect read(tab, ".verdict h2") == ["You are Rp 101,000 short"]
}

test "each figure that's entered leaves the warning, and the others stay in it" {
  figures = [
    ("Felling, per tree", "felling"),
    ("Hauling, per m³", "hauling"),
    ("Shortest log bought", "the shortest log"),
    ("Full price from", "the length for full price"),
    ("Off for a shorter log", "the discount for a shorter log"),
    ("Off for knots or holes", "the discount for knots or holes"),
  ]
  entered = each(0..6)
  tab = open_sawo()
  tab.type(figures[entered].0, "3")
  [text] = warning(tab) else panic("there's no warning")
  for at, (_, name) in figures { expect text.contains(name) == (at != entered) }
}

test "the warning is shown and printed on every step, as the short answer is" {
  step = each("Trees", "Prices", "Advice")
  tab = open_with(small_plot(1_000_000))
  tab.click(role(:tab, step))
  text = made_up_for("A1, A2, A3, A4, {rest_of_small_plot}")
  expect tab.is_visible("Fell 2 trees") and tab.is_visible(text)
  expect tab.is_visible("Enter local prices") == (step != "Prices")
  tab.set_printing(true)
  expect tab.is_visible("Fell 2 trees") and tab.is_visible(text)
}

test "the warning names the same figures in Indonesian" {
  tab = open_sawo()
  tab.click("Bahasa Indonesia")
  expect read(tab, ".example-prices p") == [
    "Saran ini memakai angka contoh untuk biaya tebang, biaya angkut, gelondong terpendek, panjang untuk harga penuh, potongan kayu pendek, dan potongan kayu cacat. Isi angka setempat sebelum menebang. Angka yang sudah benar bisa dicentang di bagian Harga.",
  ]
  tab.click(role(:tab, "Harga"))
  tab.click("Semua angka ini sudah kami periksa di daerah kami")
  tab.click(role(:tab, "Saran"))
  expect read(tab, ".example-prices p") == []
}

test "a real price that's the same as the example's can be ticked off, and unticked" {
  tab = open_sawo()
  set_local_costs(tab)
  set_price(tab, "A4", "8,000,000")
  expect warning(tab) == [made_up_for("A4, {lengths_and_discounts}")]
  advice = read(tab, ".hero, .advice")

  click_box(tab)
  expect warning(tab) == []
  tab.reload()
  expect warning(tab) == [] and read(tab, ".hero, .advice") == advice
  expect read(tab, ".verdict h2") == ["You are Rp 101,000 short"]

  click_box(tab)
  expect warning(tab) == [made_up_for("A4, {lengths_and_discounts}")]
}

test "the box stays as it is when a figure changes or the example is removed, in every tab" {
  tab = open_tab("/")
  other = open_tab("/")
  other.click("Prices")
  expect not other.is_checked(box)

  is_ticked = each(false, true)
  if is_ticked { click_box(tab) }
  set_local_costs(tab)
  tab.click("Start with my own trees")
  add_a_tree(tab, "Measure your first tree")
  expect other.is_checked(box) == is_ticked and warning(tab).is_empty() == is_ticked
}

test "the shortest log isn't warned of while a list of lengths replaces it" {
  market = Market { ..Market.example(), lengths: Lengths.of([20]) }
  tab = open_with(Plot { ..small_plot(1_000_000), buyers: Buyers.only(market) })
  expect warning(tab) == [made_up_for("A1, A2, A3, A4, {rest_of_small_plot}")]
}

const what_to_do =
  "Enter your own before you cut anything. Figures that are right can be ticked off under Prices."

fn made_up_at(buyer: Str, names: Str) -> Text {
  "For {buyer}, this advice uses the example's made-up figures for {names}."
}

fn open_three_with_sawo() -> BrowserTab {
  var plot = three_buyers(4_500_000)
  plot.trees.put(Tree { ..sawo, id: 9 })
  open_with(plot)
}

test "the warning names each unticked buyer, whichever is picked" {
  tab = open_three_with_sawo()
  sawmill = made_up_at("Sawmill", "felling, hauling, the length for full price, {discounts}")
  expect warning(tab) == [
    made_up_at("Buyer 1", "A1, A2, A3, A4, felling, hauling, {lengths_and_discounts}"),
    sawmill,
    made_up_at("Trader", "felling, hauling, {lengths_and_discounts}"),
    what_to_do,
  ]
  click_box(tab)
  tab.click(role(:tab, "Trader"))
  tab.click(box)
  expect warning(tab) == [sawmill, what_to_do]
  for name in ["Buyer 1", "Sawmill", "Trader"] {
    tab.click("Pick {name}")
    expect warning(tab) == [sawmill, what_to_do]
  }

  tab.click("Enter local prices")
  expect tab.value("Buyer's name") == "Sawmill"
  tab.click(box)
  expect warning(tab) == []
  tab.click(role(:tab, "Prices"))
  tab.click("Add a buyer")
  expect warning(tab) == [sawmill.replace("Sawmill", "Buyer 2"), what_to_do]
}

test "the warning names the buyers in Indonesian" {
  tab = open_three_with_sawo()
  tab.click("Bahasa Indonesia")
  expect tab.has_text(
    css(".example-prices"),
    "Pada Pembeli 1, saran ini memakai angka contoh untuk A1,",
  )
}
